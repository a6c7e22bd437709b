// Canceling a window, at any stage and whatever its router answers.
import drain { FakeRouters, FakeSession, Plan, Planner, Routers, StillTagged }
import tasks
import ./helpers { run, sleep }
import ./norway { both_sites_on, norway }
import ./providers { Slow }

with Routers = FakeRouters.new(norway()), Planner = drain.new_planner(norway())

test "a window that's canceled before its start never touches the router" {
  drain.scope(() => expect drain.cancel(drain.plan(both_sites_on("north"))) == :canceled)
  expect Routers.tag never called and Routers.untag never called
}

test "canceling during the wait untags at once, and frees the uplinks for another window" {
  drain.scope(() => {
    id = drain.plan(both_sites_on("north"))
    sleep(61m + 1s)
    asked_at = Clock.now()
    expect drain.cancel(id) == :canceled and Clock.now() < asked_at + 1s
  })

  expect Routers.close never called
  expect not Routers.is_tagged("north", "oslo") and not Routers.is_tagged("north", "bergen")
  expect run(both_sites_on("south")) == :closed(:below_threshold)
}

test "a cancel at any instant leaves nothing tagged, and says truly whether it was in time" {
  Routers.set("north", "oslo", FakeSession { load: 0 })
  outcome = drain.scope(() => {
    id = drain.plan(Plan {
      ..both_sites_on("north", from: 5ms),
      sessions: ["oslo"],
      poll_every: 5ms,
      quiet_for: 0s,
    })

    sleep(1ms * each(0..30))
    drain.cancel(id)
  })

  expect not Routers.is_tagged("north", "oslo")
  expect outcome
    == if Routers.is_up("north", "oslo") { :canceled } else { :closed(:below_threshold) }
}

test "canceling an old window leaves a newer one's tags alone" {
  drain.scope(() => {
    first = drain.plan(both_sites_on("north", from: 0s))
    sleep(1m)
    expect drain.cancel(first) == :canceled
    second = drain.plan(both_sites_on("north", from: 0s))
    sleep(1m)
    expect drain.cancel(first) == :canceled and Routers.is_tagged("north", "oslo")
    expect drain.wait(second) == :closed(:below_threshold)
  })
}

test "a cancel that can't reach the router says so, and can be tried again" {
  drain.scope(() => {
    id = drain.plan(both_sites_on("north"))
    sleep(61m)
    Routers.unreachable.add("north")
    report = "{drain.cancel(id)}" catch e { "{e}" }
    expect report
      == "canceled, and the window's routes may still be tagged; no command is unanswered, so cancel the window to untag them"

    Routers.unreachable.clear()
    expect tasks.map_index(3, _ => drain.cancel(id)) == [:canceled, :canceled, :canceled]
  })

  expect not Routers.is_tagged("north", "oslo") and Routers.untag.calls.size == 2
}

test "only a plain `:done` confirms an untag, and the sessions stay reserved until then" {
  answer: Routers.untag =
    each(:failed("locked"), :timed_out, :canceled, :malformed, :cut_short(:done))

  Routers.untag.answer_next(answer)
  drain.scope(() => {
    id = drain.plan(both_sites_on("north"))
    sleep(61m)
    expect drain.cancel(id) fails StillTagged { outcome: :canceled, .. }
    expect drain.plan(both_sites_on("north")) fails :session_reserved(_)
    expect (if answer is :failed(_) { drain.cancel(id) } else { drain.settle(id) }) == :canceled
  })

  expect not Routers.is_tagged("north", "oslo")
}

test "canceling one of a router's two windows leaves the other's tag on" {
  drain.scope(() => {
    oslo = drain.plan(Plan { ..both_sites_on("north"), sessions: ["oslo"] })
    bergen = drain.plan(Plan { ..both_sites_on("north"), sessions: ["bergen"] })
    sleep(61m)
    expect drain.cancel(bergen) == :canceled
    expect Routers.is_tagged("north", "oslo") and not Routers.is_tagged("north", "bergen")
    expect drain.wait(oslo) == :closed(:below_threshold)
  })

  expect Routers.is_up("north", "bergen")
}

test "cancels wait for a command that's under way, so that the untag can't overtake it" {
  stage = each(drain.Stage.tagging, :closing(:below_threshold))
  outcomes = with Routers = Slow { tagging: 20s, closing: 20s } {
    drain.scope(() => {
      id = drain.plan(both_sites_on("north", from: 0s))
      while drain.status(id).stage != stage { sleep(1s) }
      tasks.map_index(2, _ => drain.cancel(id))
    })
  }

  expected: drain.Outcome = if stage is :tagging { :canceled } else { :closed(:below_threshold) }
  expect outcomes == [expected, expected] and Routers.untag.calls.size == 1
  expect not Routers.is_tagged("north", "oslo")
  expect Routers.is_up("north", "oslo") == (stage is :tagging)
}

test "a cancel untags after a close that failed" {
  Routers.close.answer_next(:failed("commit rejected"))
  drain.scope(() => {
    id = drain.plan(both_sites_on("north"))
    expect drain.wait(id) fails StillTagged { .. }
    expect "{drain.cancel(id)}" == "closing failed: commit rejected"
  })

  expect not Routers.is_tagged("north", "oslo") and Routers.close.calls.size == 1
}

test "a cancel keeps the spare uplink from others while a close may still arrive" {
  Routers.close.answer_next(:timed_out)
  drain.scope(() => {
    id = drain.plan(both_sites_on("north"))
    sleep(65m)
    expect drain.cancel(id) fails StillTagged { outcome: :close_failed(_), .. }
    expect Routers.is_tagged("north", "oslo")
      and drain.plan(both_sites_on("south")) fails :strands(_)
    expect drain.settle(id) is :close_failed(_)
  })

  expect not Routers.is_tagged("north", "oslo")
}

test "a cancel untags, but doesn't promise that a tag with no answer won't arrive" {
  Routers.tag.answer_next(:timed_out)
  drain.scope(() => {
    id = drain.plan(both_sites_on("north"))
    sleep(65m)
    expect drain.cancel(id) fails StillTagged { outcome: :tag_failed(_), .. }
    expect Routers.untag.calls.size == 2
    expect drain.settle(id) is :tag_failed(_)
  })
}

test "a cancel untags, but keeps the sessions while an earlier untag may still arrive" {
  Routers.untag.answer_next(:timed_out)
  drain.scope(() => {
    id = drain.plan(both_sites_on("north"))
    sleep(65m)
    expect drain.cancel(id) fails StillTagged { outcome: :closed(_), .. }
    expect not Routers.is_tagged("north", "oslo")
    expect drain.plan(both_sites_on("north")) fails :session_reserved(_)
    expect drain.settle(id) is :closed(_)
  })
}

test "a cancel succeeds if the router answered every command, even by failing it" {
  if each(true, false) {
    Routers.close.answer_next(:failed("commit rejected"))
  } else {
    Routers.untag.answer_next(:failed("locked"))
  }

  drain.scope(() => {
    id = drain.plan(both_sites_on("north"))
    sleep(65m)
    expect drain.status(id).may_be_tagged and drain.cancel(id) succeeds
  })

  expect not Routers.is_tagged("north", "oslo")
}
