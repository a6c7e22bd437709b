// A window from its plan to its close. The files in tests/ each take one topic further.
import sim
import ./tests/helpers { in_either_scope, run, sleep }
import ./tests/norway { both_sites_on, north, norway, south }
import ./tests/providers { Slow }

with Routers = FakeRouters.new(norway()), Planner = new_planner(norway())

test "a window tags at its start, waits for traffic to drain, and then closes" {
  sim.set_max_delay(0ms)  // Slow answers would raise the measured load.
  in_either_scope(() => {
    (start, deadline) = (Clock.now() + 1h, Clock.now() + 2h)
    id = plan(both_sites_on("north"))
    sleep(1h - 1s)
    expect status(id).stage == :planned and Routers.tag never called

    sleep(1m)
    expect status(id)
      == Status { stage: :waiting, load: 2_000_000_000, may_be_tagged: true, start, deadline }
    expect Routers.is_tagged("north", "oslo") and Routers.is_up("north", "oslo")

    sleep(3m + 30s)
    expect status(id) == Status {
      stage: :ended(:closed(:below_threshold)),
      load: 0,
      may_be_tagged: false,
      start,
      deadline,
    }
  })

  for site in ["oslo", "bergen"] {
    expect not Routers.is_up("north", site) and not Routers.is_tagged("north", site)
    expect Routers.is_up("south", site) and not Routers.is_tagged("south", site)
  }

  expect Routers.tag.calls.map(call => call.args.community) == ["65535:0"]
  expect Routers.close.calls.size == 1
}

test "only the plan's sessions are tagged, measured and closed" {
  expect run(Plan { ..both_sites_on("north"), sessions: ["oslo"] }) == :closed(:below_threshold)
  expect Routers.tag.calls[0].args.neighbors == ["oslo"]
  expect Routers.is_up("north", "bergen") and not Routers.is_up("north", "oslo")
}

test "every command goes to the plan's router, and the untag removes what the tag added" {
  router = each(north, south)
  expect run(both_sites_on(router.name)) == :closed(:below_threshold)
  expect Routers.tag.calls.map(call => (call.args.router, call.args.community))
    == [(router.host, "65535:0")]
  expect Routers.untag.calls.map(call => (call.args.router, call.args.community))
    == [(router.host, "65535:0")]
  expect Routers.close.calls.map(call => call.args.router) == [router.host]
  expect Routers.counters.calls.all(call => call.args.router == router.host)
}

test "traffic that won't drain is cut at the deadline, and no sooner" {
  Routers.set("north", "oslo", FakeSession { residual_load: 1000 })
  wanted = Plan { ..both_sites_on("north"), poll_every: each(7s, 5h) }
  expect run(wanted) == :closed(:deadline_passed)
  expect wanted.deadline <= Clock.now() < wanted.deadline + 1s
}

test "a reading spans the whole of a slow call, since the router may have counted at any point" {
  reading = with Routers = Slow { reading: 20s } {
    scope(() => {
      id = plan(both_sites_on("north"))
      _ = cancel(id)
      read_counters(id, ["oslo"])
    })
  }

  expect reading is some(slow) and slow.answered - slow.asked >= 20s
}

test "a plan that would strand a site is refused, and touches nothing" {
  Routers.set("south", "bergen", FakeSession { is_up: false })
  refusal = "{run(both_sites_on("north"))}" catch e { "{e}" }
  expect refusal == "bergen would lose its last working uplink, bergen-north"
  expect Routers.tag never called
}

test "windows that take one site's uplinks in turn don't block a plan for another site" {
  plans = [
    Plan { ..both_sites_on("north", 1h, 2h), sessions: ["oslo"] },
    Plan { ..both_sites_on("south", 3h, 4h), sessions: ["oslo"] },
    Plan { ..both_sites_on("north", 1h, 4h), sessions: ["bergen"] },
  ]
  first = each(0..3)
  scope(() => {
    for offset in 0..3 { expect plan(plans[(first + offset) % 3]) succeeds }
  })

  expect not Routers.is_up("north", "bergen") and Routers.stranded_sites().is_empty()
}

test "a site that's waiting for repairs and has its next window planned doesn't block others" {
  scope(() => {
    _ = plan(Plan { ..both_sites_on("south", 3h, 4h), sessions: ["oslo"] })
    Routers.set("north", "oslo", FakeSession { is_up: false })
    expect plan(Plan { ..both_sites_on("north", 3h, 4h), sessions: ["bergen"] }) succeeds
  })

  expect not Routers.is_up("north", "bergen") and Routers.is_up("south", "oslo")
}

test "a window is called off if the other router goes silent, before or during the wait" {
  scope(() => {
    id = plan(both_sites_on("north"))
    sleep(each(30m, 61m))
    Routers.unreachable.add("south")
    expect wait(id) is :refused(:strands([_, _]))
  })

  expect Routers.close never called and not Routers.is_tagged("north", "oslo")
}

test "a close is only called off for a site that it touches, though others are on its routers" {
  site = each("oslo", "bergen")
  scope(() => {
    id = plan(Plan { ..both_sites_on("north"), sessions: ["oslo"] })
    sleep(61m)
    for router in ["north", "south"] { Routers.set(router, site, FakeSession { is_up: false }) }
    expect "{wait(id)}"
      == if site == "oslo" {
        "called off: oslo has no working uplink"
      } else {
        "closed once traffic had drained"
      }
  })
}

test "nothing is closed if tagging fails, and what it may have tagged is untagged" {
  Routers.tag.answer_next(:failed("commit rejected"))
  expect run(both_sites_on("north")) == :tag_failed("commit rejected")
  expect Routers.close never called and Routers.untag.calls.size == 1
}

test "a tag that gets no answer isn't sent again, and is reported" {
  Routers.tag.answer_next(
    each(:timed_out, :malformed, :cut_short(:done), :cut_short(:failed("late")))
  )
  expect run(both_sites_on("north")) fails StillTagged { outcome: :tag_failed(_), .. }
  expect Routers.tag.calls.size == 1 and Routers.close never called
}

test "a close that fails isn't sent again, and leaves the sessions drained and reserved" {
  Routers.close.answer_next(
    each(:failed("commit rejected"), :timed_out, :canceled, :malformed, :cut_short(:done))
  )
  expect run(both_sites_on("north")) fails StillTagged { outcome: :close_failed(_), .. }
  expect Routers.close.calls.size == 1 and Routers.is_tagged("north", "oslo")
  expect run(both_sites_on("south")) fails :strands(_)
}

test "a deadline that passes during a check of the uplinks refuses the plan, or calls it off" {
  with Routers = Slow { listing: 20s } {
    expect run(both_sites_on("north", from: 0s, until: 10s)) fails :deadline_passed
    expect run(both_sites_on("north", until: 1h + 10s)) == :refused(:deadline_passed)
  }

  expect Routers.tag never called
}

test "a window outlives a later plan's refusal, even if that leaves the scope" {
  expect in_either_scope(() => {
    _ = plan(both_sites_on("north"))
    _ = plan(both_sites_on("south"))
  }) fails :strands(_)

  expect not Routers.is_up("north", "oslo") and not Routers.is_tagged("north", "oslo")
}
