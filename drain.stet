// Takes routers out of service and brings them back, without dropping traffic or stranding a site.

pub module

part commands, steps, restore_steps, stopping

import net { Host }
import runs
import tasks
import ./network
import ./plans
import ./schedule { Schedule }
import ./window { Answer, Command }
import ./stranding
import ./surveys { is_fresh, survey_router, take_survey }
import ./traffic { Reading, measure }

pub type Network = network.Network
pub type InvalidNetwork = network.InvalidNetwork
pub type Router = network.Router
pub type Site = network.Site
pub type Uplink = network.Uplink
pub type Session = network.Session
pub type Stranding = stranding.Stranding
pub type Plan = plans.Plan
pub type Refusal = plans.Refusal
pub type Stage = window.Stage
pub type Drained = window.Drained
pub type Outcome = window.Outcome
pub type CannotPostpone = window.CannotPostpone
pub type CannotSettle = window.CannotSettle
pub type RestoreStep = window.RestoreStep
pub type RestoreFailure = window.RestoreFailure
pub type CannotRestore = window.CannotRestore
pub type WindowId = schedule.WindowId

// These are the package's only ways to a router, so the claims on these functions cover every
// command. `scope` has none of its own, and is listed so that a tool's code in it can have some.
claim never uses Routers.tag except [tag, retag, scope]
claim never uses Routers.close except [tear_down, scope]
claim never uses Routers.open except [reopen, scope]
claim never uses Routers.untag except [untag, scope]
claim never uses Routers.neighbors except [take_survey, scope]

// Only the step that asked the router can say what it answered.
claim never uses Planner.begin_tag except [check_at_start]
claim never uses Planner.poll except [await_drain]
claim never uses Planner.note_listing except [await_stable]
claim never uses Planner.note_answer except [tag, tear_down, retag, reopen, untag]

// Only the engineer can move or stop a window, or say that a router is done with a command that got
// no answer.
claim never uses Planner.postpone except [postpone]
claim never uses Planner.cancel except [cancel]
claim never uses Planner.write_off except [settle]

// Only the engineer can say that the work is over.
claim never uses Planner.begin_restore except [restore]
claim never uses reopen except [restore]
claim never uses retag except [restore]

// The well-known community of RFC 8326.
pub const graceful_shutdown = "65535:0"

pub data Neighbor { name: Text, is_up: Bool }

// How the package reaches the routers. The importer provides it. A provider that waits for a router
// can't be a shared type, so keep whatever it changes behind a shared port. Answer a command with
// `:failed` only if the router has finished with it, and with `:timed_out` if it may yet be carried
// out.
pub port Routers {
  // Lists the router's BGP sessions, whether or not they're up.
  neighbors(router: Host) dials router within 30s -> listed(List<Neighbor>) | failed(Text)

  // Reads the running count of the bytes that each of these neighbors' links has carried.
  counters(router: Host, neighbors: [Text]) dials router within 30s
    -> counted(Map<Text, u64>) | failed(Text)

  // Adds the community to every route that's announced to these neighbors.
  tag(router: Host, neighbors: [Text], community: Str) dials router within 30s
    -> done | failed(Text)

  // Removes the community again. It's no error if a route doesn't have it.
  untag(router: Host, neighbors: [Text], community: Str) dials router within 30s
    -> done | failed(Text)

  // Shuts these sessions down.
  close(router: Host, neighbors: [Text]) dials router within 30s -> done | failed(Text)

  // Undoes a close, without waiting for the sessions to come up. It's no error if one is open.
  open(router: Host, neighbors: [Text]) dials router within 30s -> done | failed(Text)
}

// Holds the windows. A network should have only one, since two can't see each other's windows.
pub shared port Planner = Schedule

// Returns a provider of Planner. A check of the uplinks asks `max_calls` routers at a time.
pub fn new_planner(take network: Network, max_calls: Int = 64) -> Schedule {
  require max_calls >= 1

  Schedule.new(network, max_calls)
}

// Checks the plan against the network as it is now, and stores its steps. They run in the
// background of the `scope` around this call, which returns once every window has ended.
pub fn plan(take wanted: Plan) -> WindowId fails Refusal
    uses Clock, Planner, Routers.close, Routers.counters, Routers.neighbors, Routers.tag,
      Routers.untag, tasks {
  claim before Planner.add(added, survey, _, _) { added == wanted and is_fresh(survey) }
  claim before Planner.add(_, _, _, _) {
    last take_survey(routers, first) returned _
      and Planner.routers returned routers
      and first.is_empty()
  }

  claim if succeeds { Planner.add returned result }
  claim never uses Planner.write_off

  // A refusal is the planner's own, and reaches the caller whole.
  claim if fails refusal {
    refusal is :check_interrupted or any Planner.add failed reason { reason == refusal }
  }

  survey = take_survey(Planner.routers()) else fail Refusal.check_interrupted
  serial = tasks.Notify.new().to_int()  // No other call gets this number.
  id = Planner.add(wanted, survey, Clock.now(), serial)
  steps = window_steps()
  start_round(id, () => run_window(id, steps))
  id
}

// Another planner's id would stand for the wrong window. The panic is outside the planner's
// methods, where it would end the whole program.
fn check_id(id: WindowId) {
  if not Planner.gave(id) { panic("the window's id came from another planner") }
}

pub data Status {
  stage: Stage,
  load: Int?,  // The latest that was measured, in bits per second.
  may_be_tagged: Bool,
  start: Moment,
  deadline: Moment,
}

pub fn status(id: WindowId) -> Status uses Planner {
  claim Planner.gave(id) returned true
  claim last Planner.window(id) returned found
    and identical(result.stage, found.stage)
    and result.load == found.load
    and result.may_be_tagged == found.may_be_tagged()
    and result.start == found.plan.start
    and result.deadline == found.plan.deadline

  check_id(id)
  current = Planner.window(id)
  Status {
    stage: current.stage,
    load: current.load,
    may_be_tagged: current.may_be_tagged(),
    start: current.plan.start,
    deadline: current.plan.deadline,
  }
}

// Moves the start and the deadline of a window that has yet to tag later by `delay`. It asks no
// router, since the uplinks are checked at the new start.
pub fn postpone(id: WindowId, delay: Duration) fails CannotPostpone uses Planner {
  claim before Planner.postpone(postponed, time) {
    postponed == id and time == delay and Planner.gave(id) returned true
  }

  claim Planner.postpone.calls.size == 1
  claim succeeds == (Planner.postpone(id, delay) returned _)
  claim never uses Planner.write_off

  check_id(id)

  // The window's task needn't be woken. It finds the new start when it wakes for the old one.
  Planner.postpone(id, delay)
}

// The window has ended, but its routes may still be tagged, or a command that got no answer may
// still arrive. So its sessions stay reserved.
pub data StillTagged {
  outcome: Outcome,
  // If so, an engineer has to check the router and call `settle`. Otherwise a cancel is enough.
  has_unanswered_command: Bool,
}

StillTagged is Shown {
  fn text(self) -> Text {
    advice = if @has_unanswered_command {
      "a command is unanswered, so check the router and then settle the window"
    } else {
      "no command is unanswered, so cancel the window to untag them"
    }

    "{@outcome}, and the window's routes may still be tagged; {advice}"
  }
}

// Waits until the window, or its latest restore, has ended and untagged its routes. It fails with
// NoAnswer if the caller's own task is canceled first, which leaves the window running.
pub fn wait(id: WindowId) -> Outcome fails StillTagged | NoAnswer uses Planner, tasks {
  claim Planner.gave(id) returned true
  claim if succeeds {
    last Planner.window(id) returned found
      and not found.may_be_tagged()
      and identical(found.stage, :ended(result))
  }

  claim if fails StillTagged { outcome, has_unanswered_command } {
    last Planner.window(id) returned found
      and found.may_be_tagged()
      and identical(found.stage, :ended(outcome))
      and has_unanswered_command == (found.unanswered != 0)
  }

  claim never uses Planner.write_off

  check_id(id)
  loop {
    if not changes.derive(id.index).wait_until(() => not Planner.window(id).is_busy) {
      fail NoAnswer {}
    }

    current = Planner.window(id)
    :ended(outcome) = current.stage else continue  // A restore has only just been accepted.
    if current.may_be_tagged() {
      fail StillTagged { outcome, has_unanswered_command: current.unanswered != 0 }
    }

    return outcome
  }
}

// Stops the window, and returns its outcome once its routes are untagged. That's `:canceled` or
// `:restore_canceled`, unless it had already ended or begun to close. No session is opened or
// closed. It's safe to retry, but while a command is unanswered it keeps failing with StillTagged,
// until `settle` is called.
pub fn cancel(id: WindowId) -> Outcome fails StillTagged | NoAnswer
    uses Planner, Routers.untag, tasks {
  claim before Planner.cancel(canceled) { Planner.gave(canceled) returned true }
  claim Planner.cancel(id) called
  claim if succeeds {
    last wait(id) returned outcome and identical(outcome, result)
  }

  claim never uses Planner.write_off

  check_id(id)

  // A command that's under way is left to finish, since an untag could otherwise overtake it.
  if Planner.cancel(id) { start_round(id, () => as_cleanup(() => untag(id))) }
  changes.derive(id.index).wake_all()
  wait(id)
}

// Gives an engineer's word that the router has finished with an ended window's unanswered commands,
// and then cancels the window. If one arrives after all it can strand a site, so a tool should
// never call this by itself.
pub fn settle(id: WindowId) -> Outcome fails CannotSettle | StillTagged | NoAnswer
    uses Planner, Routers.untag, tasks {
  // The word covers this window alone, and not the untag that's sent for it.
  claim before Planner.write_off(settled) {
    settled == id and Planner.gave(id) returned true and Planner.note_command never called
  }

  claim before cancel(canceled) { canceled == id and Planner.write_off(id) returned _ }
  claim if succeeds {
    last cancel(id) returned outcome and identical(outcome, result)
  }

  check_id(id)
  Planner.write_off(id)
  cancel(id)
}

// Gives an engineer's word that a window's work is over. The sessions that it took down are tagged
// and opened, and untagged once they've stayed up for `stable_for`. That runs in the background of
// the `scope` around this call, and `wait` says how it went.
pub fn restore(id: WindowId, stable_for: Duration = 2m, give_up_after: Duration = 15m)
    fails CannotRestore
    uses Clock, Planner, Routers.neighbors, Routers.open, Routers.tag, Routers.untag, tasks {
  claim before Planner.begin_restore(restored, survey, time) {
    restored == id
      and Planner.gave(id) returned true
      and time == stable_for
      and 0s <= stable_for < give_up_after
      and last survey_router(id) returned taken
      and identical(taken, some(survey))
  }

  claim before run_restore(restored, _) {
    restored == id and Planner.begin_restore(id) returned true
  }

  claim succeeds == (Planner.begin_restore(id) returned true)
  claim never uses Planner.write_off

  check_id(id)
  if stable_for < 0s { fail :negative_stable_time }
  if give_up_after <= stable_for { fail :gives_up_too_soon }

  // This is checked again once the router has answered.
  if Planner.restore_refusal(id) is some(why) { fail why }
  loop {
    survey = survey_router(id) else fail CannotRestore.check_interrupted
    if Planner.begin_restore(id, survey, stable_for) { break }
  }

  start_round(id, () => run_restore(id, give_up_after))
  runs.end_turn() catch runs.Stopped(_) {}  // Its first step begins before the caller goes on.
}
