// All of a network's windows. Each method checks and changes them in one go, so two windows can't
// each count on the uplink that the other is about to take.

pub module

part schedule/checks, schedule/spares, schedule/sessions
part schedule/postponing, schedule/restoring, schedule/progress

import net { Host }
import ./network { Network, Router, Session, Site, sessions_of }
import ./plans { Plan, Refusal }
import ./stability { Listing }
import ./stranding {
  Outlook, Stranding, explains, is_available, is_touched, keeps_an_uplink, needs, strandings,
}
import ./surveys { Survey }
import ./traffic { Measurement }
import ./window {
  Answer, CannotPostpone, CannotRestore, CannotSettle, Command, RestoreStep, Stage, Window, rank,
}

// No two windows have the same `serial`, even in different planners.
pub type WindowId { internal index: Size, serial: Int }

WindowId is Equal

pub port type Schedule {
  network: Network,
  call_limit: Int,
  windows: List<Window> = [],
  ids: List<WindowId> = [],  // The one that was given for each window.
  ticks: Int = 0,  // Puts the windows' tags, closes and releases in order, and surveys among them.
}
  claim every method { identical(@network, old @network) }
  claim @ids.size == @windows.size
  claim every method except [add] { @ids == old @ids }

  // No window is dropped or goes back a stage, so none of its steps begins twice.
  claim every method {
    @windows.size >= (old @windows).size
      and every index, before in old @windows { rank(@windows[index].stage) >= rank(before.stage) }
  }

  // A plan only changes by being postponed.
  claim every method except [postpone] {
    every index, before in old @windows {
      index < @windows.size and identical(@windows[index].plan, before.plan)
    }
  }

  // A window moves on only by the method that has the evidence for it. The claims of `note_answer`
  // say which answer each move takes.
  claim every method except [note_answer] { not has_reached(:tagged, old @windows, @windows) }
  claim every method except [poll] {
    not has_reached(:drained(:below_threshold), old @windows, @windows)
  }
  claim every method except [note_answer] {
    every index, window in @windows {
      if is_closed(window) {
        index < (old @windows).size and is_closed((old @windows)[index])
      }
    }
  }
  claim every method except [note_answer] {
    every index, before in old @windows {
      if before.may_be_tagged() { index < @windows.size and @windows[index].may_be_tagged() }
    }
  }

  // The same goes for a restore.
  claim every method except [begin_tag] {
    every index, before in old @windows {
      index < @windows.size and @windows[index].was_up == before.was_up
    }
  }
  claim every method except [begin_restore] {
    every index, before in old @windows {
      index < @windows.size and @windows[index].restore?.to_reopen == before.restore?.to_reopen
    }
  }
  claim every method except [begin_restore, note_listing] {
    every index, before in old @windows {
      index < @windows.size and identical(@windows[index].restore, before.restore)
    }
  }
  claim every method except [note_answer] { not has_begun(:tagged, old @windows, @windows) }
  claim every method except [begin_restore, note_answer] {
    not has_begun(:watching, old @windows, @windows)
  }

  // A window keeps its sessions until each command has been answered or written off.
  claim every method {
    every index, before in old @windows {
      index < @windows.size
        and if before.may_be_tagged() and @windows[index].unanswered != 0 {
          @windows[index].may_be_tagged()
        }
    }
  }
  claim every method except [note_command, note_answer, write_off] {
    every index, before in old @windows {
      index < @windows.size and @windows[index].unanswered == before.unanswered
    }
  }

  claim every window in @windows {
    if window.close_sent_at is some(tick) { tick <= @ticks }
  }

  // A move is never forgotten, so a listing that one has overtaken stays out of date.
  claim @ticks >= 0 and every window in @windows { window.moved_at <= @ticks }
  claim every method {
    every index, before in old @windows {
      index < @windows.size and @windows[index].moved_at >= before.moved_at
    }
  }

  // No two windows have a session tagged at once, so neither can remove the other's tag.
  claim every index, window in @windows {
    every other in @windows[..index] { are_apart(window, other) }
  }

  // However they were planned or postponed, no two windows have booked a session for one time.
  claim every index, window in @windows {
    every other in @windows[..index] { not are_double_booked(window, other) }
  }

  // A survey that's under way can't rely on a window's sessions, unless it ended without closing.
  claim every method {
    @ticks >= old @ticks and every index, before in old @windows {
      if index < @windows.size and @windows[index].close_sent_at is not none {
        every began_at: Int {
          if began_at <= old @ticks and reserves_all_since(before, began_at) {
            reserves_all_since(@windows[index], began_at)
          }
        }
      }
    }
  }

spec fn are_apart(one: Window, other: Window) -> Bool {
  every session: Session {
    not (one.has_reserved(session) and other.has_reserved(session))
  }
}

spec fn are_double_booked(one: Window, other: Window) -> Bool {
  one.stage is :planned and any session: Session {
    one.plan.sheds(session) and has_booked(other, session, one.plan)
  }
}

// Some window has come to `stage` or beyond it, other than by ending.
spec fn has_reached(stage: Stage, before: [Window], after: [Window]) -> Bool {
  any index, window in after {
    window.stage is not :ended(_)
      and rank(window.stage) >= rank(stage)
      and (index >= before.size or rank(before[index].stage) < rank(stage))
  }
}

// Some window's restore has come to `step`.
spec fn has_begun(step: RestoreStep, before: [Window], after: [Window]) -> Bool {
  any index, window in after {
    window.stage == :restoring(step)
      and (index >= before.size or before[index].stage != :restoring(step))
  }
}

spec fn is_closed(window: Window) -> Bool { window.stage is :ended(:closed(_)) }

spec fn changes_only(id: WindowId, before: [Window], after: [Window]) -> Bool {
  after.size == before.size
    and every index, window in after { index == id.index or identical(window, before[index]) }
}

internal fn Schedule.new(take network: Network, call_limit: Int) -> Schedule {
  Schedule { network, call_limit }
}

internal fn Schedule.routers(self) -> List<Router> { @network.routers }
internal fn Schedule.max_calls(self) -> Int { @call_limit }
internal fn Schedule.current_tick(self) -> Int { @ticks }

internal fn Schedule.gave(self, id: WindowId) -> Bool {
  claim result == (id.index < @windows.size and @ids[id.index] == id)

  @ids.get(id.index) == id
}

internal fn Schedule.window(self, id: WindowId) -> Window {
  claim identical(result, @windows[id.index])

  @windows[id.index]
}

internal fn Schedule.host_of(self, id: WindowId) -> Host {
  claim any router in @network.routers {
    router.name == @windows[id.index].plan.router and router.host == result
  }

  @network.host_of(@windows[id.index].plan.router) else panic("a window's router is in the network")
}
