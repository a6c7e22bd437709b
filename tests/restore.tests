// Bringing a window's sessions back after the work.
import clock { FakeClock }
import drain { FakeRouters, FakeSession, Plan, Planner, Routers, StillTagged, WindowId }
import sim
import tasks
import ./helpers { close, commands, in_either_scope, network, plan_on, sleep }
import ./providers { Slow }

with Routers = FakeRouters.new(network()), Planner = drain.new_planner(network())

// Runs `story` on a window that has closed a's session with Oslo. Calls take no time.
fn after_close<E>(story: fn(WindowId) fails E) {
  sim.set_max_delay(0ms)
  drain.scope(() => story(close(plan_on("a"))))
}

// What a window sends if its drain goes well.
const drained: List<Text> = ["tag", "close", "untag"]

fn why_not_restored(
  id: WindowId,
  stable_for: Duration = 2m,
  give_up_after: Duration = 15m,
) -> Text? {
  before = (drain.status(id), commands())
  drain.restore(id, stable_for, give_up_after) catch why {
    expect (drain.status(id), commands()) == before
    return "{why}"
  }

  none
}

// Restores the window. Expects a tag and an open at once, and an untag after `time`.
fn expect_restore(id: WindowId, stable_for: Duration = 2m, time: Duration = 2m + 30s) {
  sent = commands()
  began = Clock.now()
  drain.restore(id, stable_for)
  sleep(1ms)
  expect commands() == sent + ["tag", "open"] and Routers.is_tagged("a", "oslo")
  expect drain.status(id).stage == :restoring(:watching)

  sleep(time - 2ms)
  expect commands() == sent + ["tag", "open"]
  expect "{drain.wait(id)}" == "restored" and Clock.now() == began + time
  expect commands() == sent + ["tag", "open", "untag"]
  expect Routers.is_up("a", "oslo") and not Routers.is_tagged("a", "oslo")
}

test "a restore tags, opens, and untags once the session has stayed up for two minutes" {
  after_close(id => {
    expect_restore(id)
    expect why_not_restored(id) == "the window has been restored"
    expect "{drain.cancel(id)}" == "restored" and "{drain.settle(id)}" == "restored"
  })

  expect Routers.close.calls.size == 1
}

test "with a `stable_for` of zero, the first listing that shows the session up is enough" {
  after_close(id => expect_restore(id, stable_for: 0s, time: 30s))
}

test "a restore's times have to make sense" {
  after_close(id => {
    expect why_not_restored(id, stable_for: -1s)
      == "the time that sessions have to stay up can't be negative"
    expect why_not_restored(id, give_up_after: each(2m, 1m, -1s))
      == "the time to give up after has to be longer than the time to stay up"
    expect why_not_restored(id, give_up_after: forever) is none and drain.wait(id) == :restored([])
  })
}

test "the night's second window goes ahead only if the first one's restore is over" {
  sim.set_max_delay(0ms)
  restore_at = each(2h, 2h + 59m)
  outcome = drain.scope(() => {
    first = drain.plan(plan_on("a", from: 1h))
    second = drain.plan(plan_on("b", from: 3h))
    sleep(restore_at)
    drain.restore(first)
    "{drain.wait(second)}"
  })

  expect outcome
    == if restore_at == 2h {
      "closed once traffic had drained"
    } else {
      "called off: oslo would lose its last working uplink, oslo-b (other windows have reserved oslo-a)"
    }
}

test "a flap, or a listing that fails, starts the count again" {
  after_close(id => {
    opened_at = Clock.now()
    drain.restore(id)
    sleep(80s)
    if each(true, false) {
      Routers.set("a", "oslo", FakeSession { is_up: false })
      sleep(20s)
      Routers.set("a", "oslo", FakeSession {})
    } else {
      Routers.neighbors.answer_next(each(:failed("busy"), :timed_out, :listed([])))
    }

    expect "{drain.wait(id)}" == "restored" and Clock.now() == opened_at + 4m
  })
}

test "a cancel stops a restore and untags, and leaves the session up" {
  after_close(id => {
    drain.restore(id)
    sleep(1m)
    expect why_not_restored(id) == "the window is being restored"
    expect drain.settle(id) fails :not_ended
    expect "{drain.cancel(id)}" == "restore canceled" and "{drain.wait(id)}" == "restore canceled"
    expect Routers.is_up("a", "oslo") and not Routers.is_tagged("a", "oslo")
  })
}

test "a session that doesn't come up stays tagged and reserved, until another restore" {
  after_close(id => {
    Routers.set("a", "oslo", FakeSession { is_up: false, open_time: forever })
    began = Clock.now()
    drain.restore(id)
    report = "{drain.wait(id)}" catch StillTagged(found) { "{found.outcome}" }
    expect report == "restore failed: oslo didn't stay up" and Clock.now() == began + 15m
    expect drain.wait(id) fails StillTagged { has_unanswered_command: false, .. }

    Routers.set("a", "oslo", FakeSession {})
    expect Routers.is_tagged("a", "oslo") and drain.plan(plan_on("b")) fails :strands(_)

    sent = commands()
    drain.restore(id)
    expect "{drain.wait(id)}" == "restored" and Clock.now() == began + 17m
    expect commands() == sent + ["untag"] and drain.plan(plan_on("b")) succeeds
  })
}

test "a restore leaves alone what was down at the start, and what's up again" {
  Routers.set("a", "lima", FakeSession { is_up: false })
  Routers.set("a", "kiev", FakeSession {})
  drain.scope(() => {
    id = close(Plan { ..plan_on("a"), sessions: ["oslo", "lima", "kiev"] })
    Routers.set("a", "kiev", FakeSession {})
    drain.restore(id)
    expect "{drain.wait(id)}" == "restored, but left lima down"
  })

  expect Routers.tag.calls[1].args.neighbors == ["oslo"]
  expect Routers.open.calls.map(call => call.args.neighbors) == [["oslo"]]
  expect Routers.untag.calls[1].args.neighbors == ["oslo"]
}

test "a session isn't reopened while a later window has it out for work" {
  after_close(first => {
    second = close(plan_on("a"))
    expect why_not_restored(first) == "a later window still has the session with oslo out for work"

    before = commands()
    drain.restore(second)
    expect "{drain.wait(second)}" == "restored, but left oslo down" and commands() == before
    expect_restore(first)
  })
}

test "an open that gets no answer keeps the tags on until it's settled" {
  after_close(id => {
    Routers.open.answer_next(each(:timed_out, :canceled, :malformed, :cut_short(:done)))
    drain.restore(id)
    expect drain.wait(id) fails StillTagged { has_unanswered_command: true, .. }
    expect drain.cancel(id) fails StillTagged { has_unanswered_command: true, .. }
    expect Routers.is_tagged("a", "oslo")
    expect why_not_restored(id)
      == "a command is unanswered, so check the router and settle the window"

    expect "{drain.settle(id)}" == "restore failed: the router didn't answer"
    expect not Routers.is_tagged("a", "oslo")
    expect_restore(id)
  })
}

test "a restore needs its own router, and no other" {
  after_close(id => {
    Routers.unreachable.add("a")
    expect why_not_restored(id) == "a didn't list its sessions"
    expect "{drain.wait(id)}" == "closed once traffic had drained"

    Routers.unreachable.clear()
    Routers.unreachable.extend(["b", "c", "d"])
    asked = Routers.neighbors.calls.size
    expect_restore(id)
    expect Routers.neighbors.calls[asked..].all(call => call.args.router == "a.example.net")
  })
}

test "a window can't be restored before it has ended, or if it never sent a close" {
  drain.scope(() => {
    id = drain.plan(plan_on("a"))
    sleep(1m + 1s)
    expect drain.status(id).stage == :waiting and why_not_restored(id) == "the window hasn't ended"
    expect drain.cancel(id) == :canceled and why_not_restored(id) == "the window never sent a close"
  })
}

fn report(id: WindowId) -> Text {
  "{drain.wait(id)}" catch StillTagged(found) {
    "{found.outcome} ({if found.has_unanswered_command { "unanswered" } else { "still tagged" }})"
  }
}

test "a tag or an open that fails leaves the tags on, until a cancel or another restore" {
  after_close(id => {
    is_tag = each(true, false)
    if is_tag {
      Routers.tag.answer_next(:failed("locked"))
    } else {
      Routers.open.answer_next(:failed("locked"))
    }

    drain.restore(id)
    expect report(id) == "restore failed: locked (still tagged)"
    expect commands() == drained + if is_tag { ["tag"] } else { ["tag", "open"] }
    if each(true, false) {
      expect "{drain.cancel(id)}" == "restore failed: locked" and not Routers.is_tagged("a", "oslo")
    }

    expect_restore(id)
  })
}

test "a restore whose tag gets no answer opens nothing, and only untags when it's canceled" {
  after_close(id => {
    Routers.tag.answer_next(each(:timed_out, :canceled, :malformed, :cut_short(:done)))
    drain.restore(id)
    expect report(id) == "restore failed: the router didn't answer (unanswered)"
    expect commands() == drained + ["tag"]
    expect drain.cancel(id) fails StillTagged { has_unanswered_command: true, .. }
    expect commands() == drained + ["tag", "untag"] and drain.settle(id) succeeds
  })
}

test "a restore whose untag fails has succeeded, but keeps its session until a cancel" {
  after_close(id => {
    Routers.untag.answer_next(:failed("locked"))
    drain.restore(id)
    expect report(id) == "restored (still tagged)"
      and why_not_restored(id) == "the window has been restored"
    expect drain.plan(plan_on("b")) fails :strands(_)
    expect "{drain.cancel(id)}" == "restored" and not Routers.is_tagged("a", "oslo")
  })
}

test "after a close that failed, a restore watches what's still tagged and untags it all" {
  sim.set_max_delay(0ms)
  Routers.set("a", "lima", FakeSession { is_up: false })
  Routers.close.answer_next(:failed("locked"))
  drain.scope(() => {
    id = drain.plan(Plan { ..plan_on("a"), sessions: ["lima", "oslo"] })
    expect report(id) == "closing failed: locked (still tagged)"
    began = Clock.now()
    drain.restore(id)
    expect report(id) == "restored, but left lima down" and Clock.now() == began + 2m
  })

  expect commands() == ["tag", "close", "untag"]
  expect not Routers.is_tagged("a", "oslo") and not Routers.is_tagged("a", "lima")
}

test "a restore with nothing to watch still removes the drain's tags" {
  Routers.set("a", "oslo", FakeSession { is_up: false })
  Routers.untag.answer_next(:failed("locked"))
  drain.scope(() => {
    id = drain.plan(plan_on("a"))
    expect report(id) == "closed once traffic had drained (still tagged)"
    drain.restore(id)
    expect report(id) == "restored, but left oslo down"
  })

  expect commands() == drained + ["untag"] and not Routers.is_tagged("a", "oslo")
}

test "a session that a restore doesn't watch is a spare, and another window's tag stays on it" {
  Routers.set("a", "kiev", FakeSession {})
  drain.scope(() => {
    id = close(Plan { ..plan_on("a"), sessions: ["oslo", "kiev"] })
    Routers.set("a", "oslo", FakeSession {})
    drain.restore(id)
    expect drain.plan(Plan { ..plan_on("a"), sessions: ["kiev"] }) fails :session_reserved("kiev")

    router = each("a", "b")
    other = drain.plan(plan_on(router))
    expect report(id) == "restored" and Routers.is_tagged(router, "oslo")
    expect drain.wait(other) == :closed(:below_threshold)
  })
}

test "a window that's only planned doesn't hold up a restore, and is called off if it's too soon" {
  after_close(id => {
    next = drain.plan(plan_on("a", from: 1m))
    expect_restore(id)
    expect drain.wait(next) == :refused(:session_reserved("oslo"))
  })
}

test "what's left down goes by the latest listing, in the plan's order" {
  for name in ["riga", "lima", "kiev"] { Routers.set("a", name, FakeSession { is_up: false }) }
  drain.scope(() => {
    id = close(Plan { ..plan_on("a"), sessions: ["lima", "oslo", "riga", "kiev"] })
    drain.restore(id)
    sleep(1m)
    Routers.set("a", "riga", FakeSession {})
    expect report(id) == "restored, but left lima and kiev down"
  })
}

test "setting the clock changes neither how long a session is watched, nor when time runs out"
    with Clock = FakeClock.new(), Routers = FakeRouters.new(network()) {
  open_time = each(20s, forever)
  Routers.set("a", "oslo", FakeSession { open_time })
  Clock.jump_after(5m, each(1h, -1h))
  after_close(id => {
    began = Clock.monotonic()
    drain.restore(id)
    _ = report(id)
    expect Clock.monotonic() - began == if open_time == forever { 15m } else { 2m + 30s }
  })
}

// The untag is quick enough for a stop to leave time for it.
fn slow_restore() -> Slow {
  Slow { listing: 10s, tagging: 10s, opening: 10s, untagging: 3s }
}

test "the time that a listing takes doesn't count toward `stable_for`, unless it's between two" {
  sim.set_max_delay(0ms)
  stable_for = each(110s, 111s)
  with Routers = slow_restore() {
    drain.scope(() => {
      id = close(plan_on("a"))
      drain.restore(id, stable_for)
      asked = Routers.neighbors.calls.size

      // Listings are asked 40 seconds apart. The second is the first to show the session up, and
      // the fifth is asked 110 seconds after its answer.
      expect drain.wait(id) == :restored([])
      expect Routers.neighbors.calls.size - asked == if stable_for == 110s { 5 } else { 6 }
    })
  }
}

test "a window can't be restored while its untag is under way" {
  with Routers = slow_restore() {
    drain.scope(() => {
      id = drain.plan(plan_on("a"))
      while drain.status(id).stage is not :ended(_) { sleep(1s) }
      expect drain.restore(id) fails :command_under_way
    })
  }
}

test "a restore whose caller runs out of time during the listing changes nothing" {
  id = drain.scope(() => close(plan_on("a")))
  with Routers = Slow { listing: 20s } {
    drain.scope(() => {
      expect tasks.limit_waits(10s, () => why_not_restored(id))
        == "the check of the sessions was interrupted"
      expect report(id) == "closed once traffic had drained"
      expect why_not_restored(id) is none and report(id) == "restored"
    })
  }
}

test "a cancel waits for a restore's tag, open or listing, and then untags" {
  step: drain.RestoreStep = each(:tagging, :opening, :watching)
  with Routers = slow_restore() {
    drain.scope(() => {
      id = close(plan_on("a"))
      drain.restore(id)
      while drain.status(id).stage != :restoring(step) { sleep(1s) }
      expect tasks.map_index(2, _ => drain.cancel(id)) == [:restore_canceled, :restore_canceled]
    })
  }

  expect commands()
    == drained + if step is :tagging { ["tag", "untag"] } else { ["tag", "open", "untag"] }
  expect not Routers.is_tagged("a", "oslo")
}

test "a tool that's stopped during a restore untags, unless its open may still arrive" {
  id = drain.scope(() => close(plan_on("a")))
  (time, expected, is_tagged) = each(
    (5s, "closed once traffic had drained", false),
    (15s, "interrupted (unanswered)", false),
    (25s, "interrupted (unanswered)", true),
    (35s, "interrupted", false),
    (50s, "interrupted", false),
  )

  with Routers = slow_restore() {
    tasks.limit_waits(
      time,
      () => in_either_scope(() => drain.restore(id) catch :check_interrupted {}),
    )
  }

  expect report(id) == expected and Routers.is_tagged("a", "oslo") == is_tagged
}

// What happens to a's session with Kiev, one thing after another.
type Event = close | restore(u8) | reopen_by_hand | shut_by_hand
type Events = List<Event> where it.size <= 12

data Work { id: WindowId, was_up: Bool, is_over: Bool = false }

test "a session is only reopened by a window that took it down, once no later one has it out" (
  events: Events,
) {
  Routers.set("a", "kiev", FakeSession {})
  drain.scope(() => {
    var works = List<Work>()
    for event in events {
      is_up = Routers.is_up("a", "kiev")
      opens = Routers.open.calls.size
      var should_open = false
      match event {
        :close =>
          works.push(Work { id: close(Plan { ..plan_on("a"), sessions: ["kiev"] }), was_up: is_up })
        :reopen_by_hand => Routers.set("a", "kiev", FakeSession {})
        :shut_by_hand => Routers.set("a", "kiev", FakeSession { is_up: false })
        :restore(choice) => if not works.is_empty() {
          at = Int(choice) % works.size
          is_allowed = not works[at].is_over and works[at + 1..].all(work => work.is_over)
          expect (why_not_restored(works[at].id) is none) == is_allowed
          if not is_allowed { continue }

          works[at].is_over = true
          should_open = works[at].was_up and not is_up
          expect report(works[at].id)
            == if is_up or should_open { "restored" } else { "restored, but left kiev down" }
        }
      }

      expect Routers.open.calls.size == opens + if should_open { 1 } else { 0 }
    }
  })
}
