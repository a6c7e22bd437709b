// Bringing a window's sessions back after the work.
import drain { FakeRouters, FakeSession, Plan, Planner, Routers, StillTagged, WindowId }
import runs
import sim
import tasks
import ./europe { close, network, plan_on, sleep }

with Routers = FakeRouters.new(network()), Planner = drain.new_planner(network())

// Runs `story` on a window that has closed a's session with Oslo. Calls take no time.
fn after_close<E>(story: fn(WindowId) fails E) {
  sim.set_max_delay(0ms)
  runs.scope(() => story(close(plan_on("a"))))
}

// How many tags, opens and untags have been sent.
fn commands() -> (Int, Int, Int) {
  (Routers.tag.calls.size, Routers.open.calls.size, Routers.untag.calls.size)
}

fn refusal(id: WindowId, stable_for: Duration = 2m, give_up_after: Duration = 15m) -> Text? {
  before = (drain.status(id), commands())
  drain.restore(id, stable_for, give_up_after) catch why {
    expect (drain.status(id), commands()) == before
    return "{why}"
  }

  none
}

// Restores the window. Expects a tag and an open at once, and an untag after `time`.
fn expect_restore(id: WindowId, stable_for: Duration = 2m, time: Duration = 2m + 30s) {
  (tags, opens, untags) = commands()
  began = Clock.now()
  drain.restore(id, stable_for)
  sleep(1ms)
  expect commands() == (tags + 1, opens + 1, untags) and Routers.is_tagged("a", "oslo")
  expect drain.status(id).stage == :restoring(:watching)

  sleep(time - 2ms)
  expect commands() == (tags + 1, opens + 1, untags)
  expect "{drain.wait(id)}" == "restored" and Clock.now() == began + time
  expect commands() == (tags + 1, opens + 1, untags + 1)
  expect Routers.is_up("a", "oslo") and not Routers.is_tagged("a", "oslo")
}

test "a restore tags, opens, and untags once the session has stayed up for two minutes" {
  after_close(id => {
    expect_restore(id)
    expect refusal(id) == "the window has been restored"
    expect "{drain.cancel(id)}" == "restored" and "{drain.settle(id)}" == "restored"
  })

  expect Routers.close.calls.size == 1
}

test "with a `stable_for` of zero, the first listing that shows the session up is enough" {
  after_close(id => expect_restore(id, stable_for: 0s, time: 30s))
}

test "a restore's times have to make sense" {
  after_close(id => {
    expect refusal(id, stable_for: -1s)
      == "the time that sessions have to stay up can't be negative"
    expect refusal(id, give_up_after: each(2m, 1m, -1s))
      == "the time to give up after has to be longer than the time to stay up"
    expect refusal(id, give_up_after: forever) is none and drain.wait(id) == :restored([])
  })
}

test "the night's second window goes ahead only if the first one's restore is over" {
  sim.set_max_delay(0ms)
  restore_at = each(2h, 2h + 59m)
  outcome = runs.scope(() => {
    first = drain.plan(plan_on("a", from: 1h))
    second = drain.plan(plan_on("b", from: 3h))
    sleep(restore_at)
    drain.restore(first)
    "{drain.wait(second)}"
  })

  expect outcome
    == if restore_at == 2h {
      "closed once traffic had drained"
    } else {
      "called off: oslo would lose its last working uplink, oslo-b (other windows have reserved oslo-a)"
    }
}

test "a flap, or a listing that fails, starts the count again" {
  after_close(id => {
    opened_at = Clock.now()
    drain.restore(id)
    sleep(80s)
    if each(true, false) {
      Routers.set("a", "oslo", FakeSession { is_up: false })
      sleep(20s)
      Routers.set("a", "oslo", FakeSession {})
    } else {
      Routers.neighbors.answer_next(each(:failed("busy"), :timed_out, :listed([])))
    }

    expect "{drain.wait(id)}" == "restored" and Clock.now() == opened_at + 4m
  })
}

test "a cancel stops a restore and untags, and leaves the session up" {
  after_close(id => {
    drain.restore(id)
    sleep(1m)
    expect refusal(id) == "the window is being restored"
    expect drain.settle(id) fails :not_ended
    expect "{drain.cancel(id)}" == "restore canceled" and "{drain.wait(id)}" == "restore canceled"
    expect Routers.is_up("a", "oslo") and not Routers.is_tagged("a", "oslo")
  })
}

test "a session that doesn't come up stays tagged and reserved, until another restore" {
  after_close(id => {
    Routers.set("a", "oslo", FakeSession { is_up: false, open_time: forever })
    began = Clock.now()
    drain.restore(id)
    report = "{drain.wait(id)}" catch StillTagged(found) { "{found.outcome}" }
    expect report == "restore failed: oslo didn't stay up" and Clock.now() == began + 15m
    expect drain.wait(id) fails StillTagged { has_unanswered_command: false, .. }

    Routers.set("a", "oslo", FakeSession {})
    expect Routers.is_tagged("a", "oslo") and drain.plan(plan_on("b")) fails :strands(_)

    (tags, opens, untags) = commands()
    drain.restore(id)
    expect "{drain.wait(id)}" == "restored" and Clock.now() == began + 17m
    expect commands() == (tags, opens, untags + 1) and drain.plan(plan_on("b")) succeeds
  })
}

test "a restore leaves alone what was down at the start, and what's up again" {
  Routers.set("a", "lima", FakeSession { is_up: false })
  Routers.set("a", "kiev", FakeSession {})
  runs.scope(() => {
    id = close(Plan { ..plan_on("a"), sessions: ["oslo", "lima", "kiev"] })
    Routers.set("a", "kiev", FakeSession {})
    drain.restore(id)
    expect "{drain.wait(id)}" == "restored, but left lima down"
  })

  expect Routers.tag.calls[1].args.neighbors == ["oslo"]
  expect Routers.open.calls.map(call => call.args.neighbors) == [["oslo"]]
  expect Routers.untag.calls[1].args.neighbors == ["oslo"]
}

test "a session isn't reopened while a later window has it out for work" {
  after_close(first => {
    second = close(plan_on("a"))
    expect refusal(first) == "a later window still has the session with oslo out for work"

    before = commands()
    drain.restore(second)
    expect "{drain.wait(second)}" == "restored, but left oslo down" and commands() == before
    expect_restore(first)
  })
}

test "an open that gets no answer keeps the tags on until it's settled" {
  after_close(id => {
    Routers.open.answer_next(each(:timed_out, :canceled, :malformed, :cut_short(:done)))
    drain.restore(id)
    expect drain.wait(id) fails StillTagged { has_unanswered_command: true, .. }
    expect drain.cancel(id) fails StillTagged { has_unanswered_command: true, .. }
    expect Routers.is_tagged("a", "oslo")
    expect refusal(id) == "a command is unanswered, so check the router and settle the window"

    expect "{drain.settle(id)}" == "restore failed: the router didn't answer"
    expect not Routers.is_tagged("a", "oslo")
    expect_restore(id)
  })
}

test "a restore needs its own router, and no other" {
  after_close(id => {
    Routers.unreachable.add("a")
    expect refusal(id) == "a didn't list its sessions"
    expect "{drain.wait(id)}" == "closed once traffic had drained"

    Routers.unreachable.clear()
    Routers.unreachable.extend(["b", "c", "d"])
    asked = Routers.neighbors.calls.size
    expect_restore(id)
    expect Routers.neighbors.calls[asked..].all(call => call.args.router == "a.example.net")
  })
}

test "a window can't be restored before it has ended, or if it never sent a close" {
  runs.scope(() => {
    id = drain.plan(plan_on("a"))
    sleep(1m + 1s)
    expect drain.status(id).stage == :waiting and refusal(id) == "the window hasn't ended"
    expect drain.cancel(id) == :canceled and refusal(id) == "the window never sent a close"
  })
}
