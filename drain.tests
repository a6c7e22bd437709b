import clock { FakeClock }
import sim
import ./tests/helpers { router_named, run, sleep }
import ./tests/norway { both_sites_on, north, norway, south }
import ./tests/providers { LazyCounters, Slow, counted }

with Routers = FakeRouters.new(norway()), Planner = new_planner(norway())

fn counter(neighbor: Str) -> u64? {
  :counted(bytes) = Routers.counters(north.host, [copy neighbor]) else return none
  try bytes.get(neighbor)
}

test "a survey counts nothing as up on a router that didn't answer" {
  Routers.set("north", "bergen", FakeSession { is_up: false })
  Routers.unreachable.add("south")
  survey = try take_survey(Planner.routers())
  expect survey.answered.keys() == ["north"] and survey.listed.size == 2
  expect survey.up.keys() == [Session { router: "north", neighbor: "oslo" }]
}

test "a neighbor that's listed twice is only up if both entries say so" {
  first = each(true, false)
  second = each(true, false)
  for _ in 0..2 {
    Routers.neighbors.answer_next(:listed([first, second].map(is_up => Neighbor {
      name: "oslo",
      is_up,
    })))
  }

  expect take_survey(Planner.routers())?.up.size == if first and second { 2 } else { 0 }
}

type CallCounter { under_way: Int = 0, most: Int = 0 }

fn CallCounter.add(edit self, change: Int) {
  @under_way += change
  @most = max(@most, @under_way)
}

fn CallCounter.peak(self) -> Int { @most }

shared port Calls = CallCounter { add, peak }

// Counts the listings that are under way. Each takes `delay`, and is answered even if it's cut off
// by then. A router has one session, which is named for its host.
type CountedListings { delay: Duration }

CountedListings is Routers {
  forward counters, tag, untag, close, open

  fn neighbors(self, router: Host) -> Routers.neighbors {
    Calls.add(1)
    _ = tasks.sleep(@delay)
    Calls.add(-1)
    :listed([Neighbor { name: "behind {router}", is_up: true }])
  }
}

fn many_routers(count: Size) -> Network {
  Network.new(List.filled_by(count, i => router_named("r{i}")), [])
}

test "a survey asks every router, `max_calls` at a time" with Calls = CallCounter {} {
  max_calls = each(1, 3, 7, 8)
  survey = with Routers = CountedListings { delay: 10s },
      Planner = new_planner(many_routers(7), max_calls) {
    try take_survey(Planner.routers())
  }

  expect Calls.peak() == min(max_calls, 7)
  expect survey.up.keys()
    == List.filled_by(7, i => Session { router: "r{i}", neighbor: "behind r{i}.example.net" })
}

test "a survey asks 64 routers at a time by default" with Calls = CallCounter {} {
  with Routers = CountedListings { delay: 10s }, Planner = new_planner(many_routers(100)) {
    expect take_survey(Planner.routers())?.answered.size == 100
  }

  expect Calls.peak() == 64
}

test "a survey believes a router that answers within 30 seconds, and no later one"
    with Calls = CallCounter {} {
  delay = each(29s, 31s)
  survey = with Routers = CountedListings { delay } { try take_survey(Planner.routers()) }
  expect survey.up.size == if delay < 30s { 2 } else { 0 }
}

test "a fake session's traffic falls once it has been tagged for its drain time" {
  Routers.set("north", "oslo", FakeSession { load: 800, drain_time: 10s, residual_load: 8 })
  _ = tasks.sleep(5s)
  expect Routers.tag(north.host, ["oslo"], graceful_shutdown) == :done
  _ = tasks.sleep(30s)
  expect counter("oslo") == 15 * 100 + 20

  expect Routers.untag(north.host, ["oslo"], graceful_shutdown) == :done
  _ = tasks.sleep(1s)
  expect Routers.close(north.host, ["oslo"]) == :done
  _ = tasks.sleep(1h)
  expect counter("oslo") == 16 * 100 + 20
}

test "another community doesn't drain a fake session, and removing one leaves its tag on" {
  Routers.set("north", "oslo", FakeSession { load: 800, drain_time: 0s })
  expect Routers.tag(north.host, ["oslo"], "65535:666") == :done
  _ = tasks.sleep(10s)
  expect not Routers.is_tagged("north", "oslo") and counter("oslo") == 10 * 100

  expect Routers.tag(north.host, ["oslo"], graceful_shutdown) == :done
  expect Routers.untag(north.host, ["oslo"], "65535:666") == :done
  expect Routers.is_tagged("north", "oslo")
}

test "a fake session comes up 20 seconds after it's opened, or when the test says, or never" {
  expect FakeSession {}.open_time == 20s
  open_time = each(20s, 5m, forever)
  Routers.set("north", "oslo", FakeSession { is_up: false, load: 800, open_time })
  expect Routers.open(north.host, ["oslo"]) == :done
  sleep(min(open_time, 24h) - 1s)
  expect not Routers.is_up("north", "oslo")

  sleep(1s)
  expect Routers.is_up("north", "oslo") == (open_time != forever)
  sleep(10s)
  expect counter("oslo") == if open_time == forever { 0 } else { 10 * 100 }
}

test "a fake session that's opened with the tag on draws no traffic until it's untagged" {
  Routers.set("north", "oslo", FakeSession { is_up: false, load: 800 })
  expect Routers.tag(north.host, ["oslo"], graceful_shutdown) == :done
  expect Routers.open(north.host, ["oslo"]) == :done
  sleep(1m)
  expect Routers.is_up("north", "oslo") and counter("oslo") == 0

  expect Routers.untag(north.host, ["oslo"], graceful_shutdown) == :done
  sleep(1s)
  expect counter("oslo") == 100
}

test "a fake session that's closed or set down after an open stays down" {
  expect Routers.close(north.host, ["oslo"]) == :done
  expect Routers.open(north.host, ["oslo"]) == :done
  sleep(each(10s, 30s))
  if each(true, false) {
    expect Routers.close(north.host, ["oslo"]) == :done
  } else {
    Routers.set("north", "oslo", FakeSession { is_up: false })
  }

  sleep(1h)
  expect not Routers.is_up("north", "oslo")
}

test "the fake reports a site whose uplinks are all down or tagged" {
  expect Routers.close(north.host, ["oslo"]) == :done
  expect Routers.stranded_sites().is_empty()
  expect Routers.tag(south.host, ["oslo", "bergen"], graceful_shutdown) == :done
  expect Routers.stranded_sites() == ["oslo"]
}

test "a window tags at its start, waits for traffic to drain, and then closes" {
  sim.set_max_delay(0ms)  // Slow answers would raise the measured load.
  runs.scope(() => {
    (start, deadline) = (Clock.now() + 1h, Clock.now() + 2h)
    id = plan(both_sites_on("north"))
    sleep(1h - 1s)
    expect status(id).stage == :planned and Routers.tag never called

    sleep(1m)
    expect status(id)
      == Status { stage: :waiting, load: 2_000_000_000, may_be_tagged: true, start, deadline }
    expect Routers.is_tagged("north", "oslo") and Routers.is_up("north", "oslo")

    sleep(3m + 30s)
    expect status(id) == Status {
      stage: :ended(:closed(:below_threshold)),
      load: 0,
      may_be_tagged: false,
      start,
      deadline,
    }
  })

  for site in ["oslo", "bergen"] {
    expect not Routers.is_up("north", site) and not Routers.is_tagged("north", site)
    expect Routers.is_up("south", site) and not Routers.is_tagged("south", site)
  }

  expect Routers.tag.calls.map(call => call.args.community) == ["65535:0"]
  expect Routers.close.calls.size == 1
}

test "only the plan's sessions are tagged, measured and closed" {
  expect run(Plan { ..both_sites_on("north"), sessions: ["oslo"] }) == :closed(:below_threshold)
  expect Routers.tag.calls[0].args.neighbors == ["oslo"]
  expect Routers.is_up("north", "bergen") and not Routers.is_up("north", "oslo")
}

test "every command goes to the plan's router, and the untag removes what the tag added" {
  router = each(north, south)
  expect run(both_sites_on(router.name)) == :closed(:below_threshold)
  expect Routers.tag.calls.map(call => (call.args.router, call.args.community))
    == [(router.host, "65535:0")]
  expect Routers.untag.calls.map(call => (call.args.router, call.args.community))
    == [(router.host, "65535:0")]
  expect Routers.close.calls.map(call => call.args.router) == [router.host]
  expect Routers.counters.calls.all(call => call.args.router == router.host)
}

test "traffic that won't drain is cut at the deadline, and no sooner" {
  Routers.set("north", "oslo", FakeSession { residual_load: 1000 })
  wanted = Plan { ..both_sites_on("north"), poll_every: each(7s, 5h) }
  expect run(wanted) == :closed(:deadline_passed)
  expect wanted.deadline <= Clock.now() < wanted.deadline + 1s
}

test "counters that can't be read don't pass for a drained link" {
  answer: Routers.counters = each(:failed("busy"), :counted(Map()))
  for _ in 0..120 { Routers.counters.answer_next(answer) }
  expect run(both_sites_on("north")) == :closed(:deadline_passed)
}

test "a poll that fails isn't bridged by the reading before it" {
  missed: Routers.counters =
    each(:failed("busy"), :timed_out, :malformed, :cut_short(:failed("late")), :counted(Map()))

  // The counter never moves, but only the last two polls are in a row.
  for answer in [counted(7), missed, counted(7), missed, counted(7), counted(7)] {
    Routers.counters.answer_next(answer)
  }

  wanted = Plan { ..both_sites_on("north"), sessions: ["oslo"], quiet_for: 0s }
  expect run(wanted) == :closed(:below_threshold) and Routers.counters.calls.size == 6
}

test "the load is taken since the poll before, and not since the first" {
  // Since the first poll the average is below the threshold, and between any two it isn't.
  for bytes in [9000, 0, 4000, 8000, 12_000, 12_000] {
    Routers.counters.answer_next(counted(bytes))
  }

  wanted = Plan { ..both_sites_on("north"), sessions: ["oslo"], quiet_for: 0s }
  expect run(wanted) == :closed(:below_threshold) and Routers.counters.calls.size == 6
}

test "a reading spans the whole of a slow call, since the router may have counted at any point" {
  reading = with Routers = Slow { reading: 20s } {
    runs.scope(() => {
      id = plan(both_sites_on("north"))
      _ = cancel(id)
      read_counters(id, ["oslo"])
    })
  }

  expect reading is some(slow) and slow.answered - slow.asked >= 20s
}

test "a slow call only counts toward `quiet_for` if it's between two quiet polls" {
  sim.set_max_delay(0ms)
  Routers.set("north", "oslo", FakeSession { load: 0 })

  // Polls are asked 50 seconds apart, so the third is asked 80 seconds after the first's answer.
  quiet_for = each(80s, 81s)
  wanted = Plan { ..both_sites_on("north"), sessions: ["oslo"], quiet_for }
  outcome = with Routers = Slow { reading: 20s } { run(wanted) }
  expect outcome == :closed(:below_threshold)
  expect Routers.counters.calls.size == if quiet_for == 80s { 3 } else { 4 }
}

test "setting the clock doesn't change how long a link has to be quiet"
    with Clock = FakeClock.new(), Routers = FakeRouters.new(norway()) {
  sim.set_max_delay(0ms)
  Clock.jump_after(2m + 45s, each(10m, -10m))
  began = Clock.monotonic()
  expect run(both_sites_on("north", from: 0s)) == :closed(:below_threshold)
  expect Clock.monotonic() - began == 4m
}

test "the close at the deadline doesn't wait for one more reading" {
  wanted = Plan { ..both_sites_on("north"), poll_every: 5h }
  outcome = with Routers = Slow { reading: 20s } { run(wanted) }
  expect outcome == :closed(:deadline_passed) and Clock.now() < wanted.deadline + 1s
}

test "a window that the machine slept through is called off"
    with Clock = FakeClock.new(), Routers = FakeRouters.new(norway()) {
  Clock.jump_after(10m, 3h)
  expect run(both_sites_on("north")) == :refused(:deadline_passed) and Routers.tag never called
}

test "a window doesn't start early because the clock was set back"
    with Clock = FakeClock.new(), Routers = FakeRouters.new(norway()) {
  Clock.jump_after(30m, -50m)
  runs.scope(() => {
    id = plan(both_sites_on("north"))
    sleep(109m)
    expect Routers.tag never called
    sleep(90s)
    expect Routers.is_tagged("north", "oslo") and wait(id) == :closed(:below_threshold)
  })
}

test "a clock that's set forward between two polls doesn't delay the close until the next"
    with Clock = FakeClock.new(), Routers = FakeRouters.new(norway()) {
  Clock.jump_after(61m, 50m)
  wanted = Plan { ..both_sites_on("north"), poll_every: 5h }
  expect run(wanted) == :closed(:deadline_passed)
  expect wanted.deadline <= Clock.now() <= wanted.deadline + 1m
}

test "a clock that's set back doesn't bring two polls so close that a busy link looks idle"
    with Clock = FakeClock.new(), Routers = FakeRouters.new(norway()) {
  // The deadline is ten seconds after the second poll, and the clock is set back during those.
  Clock.jump_after(70m + 5s, -5m)
  wanted = Plan {
    ..both_sites_on("north", until: 70m + 10s),
    sessions: ["oslo"],
    poll_every: 10m,
    quiet_for: 0s,
  }

  outcome = with Routers = LazyCounters { refresh_every: 5m, since: Clock.monotonic() } {
    run(wanted)
  }

  expect outcome == :closed(:deadline_passed) and Clock.now() >= wanted.deadline
}

test "a plan that would strand a site is refused, and touches nothing" {
  Routers.set("south", "bergen", FakeSession { is_up: false })
  refusal = "{run(both_sites_on("north"))}" catch e { "{e}" }
  expect refusal == "bergen would lose its last working uplink, bergen-north"
  expect Routers.tag never called
}

test "windows that take one site's uplinks in turn don't block a plan for another site" {
  plans = [
    Plan { ..both_sites_on("north", 1h, 2h), sessions: ["oslo"] },
    Plan { ..both_sites_on("south", 3h, 4h), sessions: ["oslo"] },
    Plan { ..both_sites_on("north", 1h, 4h), sessions: ["bergen"] },
  ]
  first = each(0..3)
  runs.scope(() => {
    for offset in 0..3 { expect plan(plans[(first + offset) % 3]) succeeds }
  })

  expect not Routers.is_up("north", "bergen") and Routers.stranded_sites().is_empty()
}

test "a site that's waiting for repairs and has its next window planned doesn't block others" {
  runs.scope(() => {
    _ = plan(Plan { ..both_sites_on("south", 3h, 4h), sessions: ["oslo"] })
    Routers.set("north", "oslo", FakeSession { is_up: false })
    expect plan(Plan { ..both_sites_on("north", 3h, 4h), sessions: ["bergen"] }) succeeds
  })

  expect not Routers.is_up("north", "bergen") and Routers.is_up("south", "oslo")
}

test "a window is called off if the other router goes silent, before or during the wait" {
  runs.scope(() => {
    id = plan(both_sites_on("north"))
    sleep(each(30m, 61m))
    Routers.unreachable.add("south")
    expect wait(id) is :refused(:strands([_, _]))
  })

  expect Routers.close never called and not Routers.is_tagged("north", "oslo")
}

test "a close is only called off for a site that it touches, though others are on its routers" {
  site = each("oslo", "bergen")
  runs.scope(() => {
    id = plan(Plan { ..both_sites_on("north"), sessions: ["oslo"] })
    sleep(61m)
    for router in ["north", "south"] { Routers.set(router, site, FakeSession { is_up: false }) }
    expect "{wait(id)}"
      == if site == "oslo" {
        "called off: oslo has no working uplink"
      } else {
        "closed once traffic had drained"
      }
  })
}

test "nothing is closed if tagging fails, and what it may have tagged is untagged" {
  Routers.tag.answer_next(:failed("commit rejected"))
  expect run(both_sites_on("north")) == :tag_failed("commit rejected")
  expect Routers.close never called and Routers.untag.calls.size == 1
}

test "a tag that gets no answer isn't sent again, and is reported" {
  Routers.tag.answer_next(
    each(:timed_out, :malformed, :cut_short(:done), :cut_short(:failed("late")))
  )
  expect run(both_sites_on("north")) fails StillTagged { outcome: :tag_failed(_), .. }
  expect Routers.tag.calls.size == 1 and Routers.close never called
}

test "a close that fails isn't sent again, and leaves the sessions drained and reserved" {
  Routers.close.answer_next(
    each(:failed("commit rejected"), :timed_out, :canceled, :malformed, :cut_short(:done))
  )
  expect run(both_sites_on("north")) fails StillTagged { outcome: :close_failed(_), .. }
  expect Routers.close.calls.size == 1 and Routers.is_tagged("north", "oslo")
  expect run(both_sites_on("south")) fails :strands(_)
}

test "a window that's canceled before its start never touches the router" {
  runs.scope(() => expect cancel(plan(both_sites_on("north"))) == :canceled)
  expect Routers.tag never called and Routers.untag never called
}

test "canceling during the wait untags at once, and frees the uplinks for another window" {
  runs.scope(() => {
    id = plan(both_sites_on("north"))
    sleep(61m + 1s)
    asked_at = Clock.now()
    expect cancel(id) == :canceled and Clock.now() < asked_at + 1s
  })

  expect Routers.close never called
  expect not Routers.is_tagged("north", "oslo") and not Routers.is_tagged("north", "bergen")
  expect run(both_sites_on("south")) == :closed(:below_threshold)
}

test "a cancel at any instant leaves nothing tagged, and says truly whether it was in time" {
  Routers.set("north", "oslo", FakeSession { load: 0 })
  outcome = runs.scope(() => {
    id = plan(Plan {
      ..both_sites_on("north", from: 5ms),
      sessions: ["oslo"],
      poll_every: 5ms,
      quiet_for: 0s,
    })

    sleep(1ms * each(0..30))
    cancel(id)
  })

  expect not Routers.is_tagged("north", "oslo")
  expect outcome
    == if Routers.is_up("north", "oslo") { :canceled } else { :closed(:below_threshold) }
}

test "canceling an old window leaves a newer one's tags alone" {
  runs.scope(() => {
    first = plan(both_sites_on("north", from: 0s))
    sleep(1m)
    expect cancel(first) == :canceled
    second = plan(both_sites_on("north", from: 0s))
    sleep(1m)
    expect cancel(first) == :canceled and Routers.is_tagged("north", "oslo")
    expect wait(second) == :closed(:below_threshold)
  })
}

test "a cancel that can't reach the router says so, and can be tried again" {
  runs.scope(() => {
    id = plan(both_sites_on("north"))
    sleep(61m)
    Routers.unreachable.add("north")
    report = "{cancel(id)}" catch e { "{e}" }
    expect report
      == "canceled, and the window's routes may still be tagged; no command is unanswered, so cancel the window to untag them"

    Routers.unreachable.clear()
    expect tasks.map_index(3, _ => cancel(id)) == [:canceled, :canceled, :canceled]
  })

  expect not Routers.is_tagged("north", "oslo") and Routers.untag.calls.size == 2
}

test "only a plain `:done` confirms an untag, and the sessions stay reserved until then" {
  answer: Routers.untag =
    each(:failed("locked"), :timed_out, :canceled, :malformed, :cut_short(:done))

  Routers.untag.answer_next(answer)
  runs.scope(() => {
    id = plan(both_sites_on("north"))
    sleep(61m)
    expect cancel(id) fails StillTagged { outcome: :canceled, .. }
    expect plan(both_sites_on("north")) fails :session_reserved(_)
    expect (if answer is :failed(_) { cancel(id) } else { settle(id) }) == :canceled
  })

  expect not Routers.is_tagged("north", "oslo")
}

test "canceling one of a router's two windows leaves the other's tag on" {
  runs.scope(() => {
    oslo = plan(Plan { ..both_sites_on("north"), sessions: ["oslo"] })
    bergen = plan(Plan { ..both_sites_on("north"), sessions: ["bergen"] })
    sleep(61m)
    expect cancel(bergen) == :canceled
    expect Routers.is_tagged("north", "oslo") and not Routers.is_tagged("north", "bergen")
    expect wait(oslo) == :closed(:below_threshold)
  })

  expect Routers.is_up("north", "bergen")
}

test "cancels wait for a command that's under way, so that the untag can't overtake it" {
  stage = each(Stage.tagging, :closing(:below_threshold))
  outcomes = with Routers = Slow { tagging: 20s, closing: 20s } {
    runs.scope(() => {
      id = plan(both_sites_on("north", from: 0s))
      while status(id).stage != stage { sleep(1s) }
      tasks.map_index(2, _ => cancel(id))
    })
  }

  expected: Outcome = if stage is :tagging { :canceled } else { :closed(:below_threshold) }
  expect outcomes == [expected, expected] and Routers.untag.calls.size == 1
  expect not Routers.is_tagged("north", "oslo")
  expect Routers.is_up("north", "oslo") == (stage is :tagging)
}

test "a cancel untags after a close that failed" {
  Routers.close.answer_next(:failed("commit rejected"))
  runs.scope(() => {
    id = plan(both_sites_on("north"))
    expect wait(id) fails StillTagged { .. }
    expect "{cancel(id)}" == "closing failed: commit rejected"
  })

  expect not Routers.is_tagged("north", "oslo") and Routers.close.calls.size == 1
}

test "a cancel keeps the spare uplink from others while a close may still arrive" {
  Routers.close.answer_next(:timed_out)
  runs.scope(() => {
    id = plan(both_sites_on("north"))
    sleep(65m)
    expect cancel(id) fails StillTagged { outcome: :close_failed(_), .. }
    expect Routers.is_tagged("north", "oslo") and plan(both_sites_on("south")) fails :strands(_)
    expect settle(id) is :close_failed(_)
  })

  expect not Routers.is_tagged("north", "oslo")
}

test "a cancel untags, but doesn't promise that a tag with no answer won't arrive" {
  Routers.tag.answer_next(:timed_out)
  runs.scope(() => {
    id = plan(both_sites_on("north"))
    sleep(65m)
    expect cancel(id) fails StillTagged { outcome: :tag_failed(_), .. }
    expect Routers.untag.calls.size == 2
    expect settle(id) is :tag_failed(_)
  })
}

test "a cancel untags, but keeps the sessions while an earlier untag may still arrive" {
  Routers.untag.answer_next(:timed_out)
  runs.scope(() => {
    id = plan(both_sites_on("north"))
    sleep(65m)
    expect cancel(id) fails StillTagged { outcome: :closed(_), .. }
    expect not Routers.is_tagged("north", "oslo")
    expect plan(both_sites_on("north")) fails :session_reserved(_)
    expect settle(id) is :closed(_)
  })
}

test "a cancel succeeds if the router answered every command, even by failing it" {
  if each(true, false) {
    Routers.close.answer_next(:failed("commit rejected"))
  } else {
    Routers.untag.answer_next(:failed("locked"))
  }

  runs.scope(() => {
    id = plan(both_sites_on("north"))
    sleep(65m)
    expect status(id).may_be_tagged and cancel(id) succeeds
  })

  expect not Routers.is_tagged("north", "oslo")
}

test "a tool that's stopped untags its windows, and closes nothing" {
  id = tasks.limit_waits(each(30m, 61m), () => runs.scope(() => plan(both_sites_on("north"))))
  expect wait(id) == :interrupted
  expect not Routers.is_tagged("north", "oslo") and Routers.close never called
}

test "a tool that's stopped during a check of the uplinks doesn't blame the network" {
  // The checks begin at the start, and once the traffic has drained.
  id = with Routers = Slow { listing: 20s } {
    tasks.limit_waits(
      each(1h + 10s, 1h + 4m + 30s),
      () => runs.scope(() => plan(both_sites_on("north"))),
    )
  }

  expect wait(id) == :interrupted
  expect not Routers.is_tagged("north", "oslo") and Routers.close never called
}

test "a `plan` that's stopped during its check doesn't blame the network, or store a window" {
  // No site needs west, so the survey would pass without it.
  west = router_named("west")
  inventory = Network.new([north, south, west], norway().sites)
  report = with Routers = Slow { listing: 20s, only: each(south, north, west).name },
      Planner = new_planner(inventory) {
    runs.scope(() => tasks.limit_waits(10s, () => {
      _ = plan(both_sites_on("north")) catch e { return "{e}" }
      "stored"
    }))
  }

  expect report == "the check of the uplinks was interrupted" and Routers.tag never called
}

test "a tag that's cut off by a stop is reported as an interruption, and may still be on" {
  Routers.tag.answer_next(:canceled)
  expect run(both_sites_on("north")) fails StillTagged { outcome: :interrupted, .. }
}

test "a deadline that passes during a check of the uplinks refuses the plan, or calls it off" {
  with Routers = Slow { listing: 20s } {
    expect run(both_sites_on("north", from: 0s, until: 10s)) fails :deadline_passed
    expect run(both_sites_on("north", until: 1h + 10s)) == :refused(:deadline_passed)
  }

  expect Routers.tag never called
}

test "a window that has reached its start isn't lost if the clock is then set back"
    with Clock = FakeClock.new(), Routers = FakeRouters.new(norway()) {
  Clock.jump_after(1h + 10s, -5m)
  outcome = with Routers = Slow { listing: 20s } { run(both_sites_on("north")) }
  expect outcome == :closed(:below_threshold)
}

test "a caller that gives up waiting leaves the window running" {
  runs.scope(() => {
    id = plan(both_sites_on("north"))
    expect tasks.limit_waits(1m, () => wait(id)) fails NoAnswer {}
    expect wait(id) == :closed(:below_threshold)
  })
}

test "a window outlives a later plan's refusal, even if that leaves the scope" {
  expect runs.scope(() => {
    _ = plan(both_sites_on("north"))
    _ = plan(both_sites_on("south"))
  }) fails :strands(_)

  expect not Routers.is_up("north", "oslo") and not Routers.is_tagged("north", "oslo")
}

type BrokenCounters {}

BrokenCounters is Routers {
  forward neighbors, tag, untag, close, open

  fn counters(self, _router: Host, _neighbors: [Text]) -> Routers.counters { panic("a bug") }
}

test "a provider's panic ends only its window, which can still be untagged" {
  sim.allow_panics(1)
  with Routers = BrokenCounters {} {
    runs.scope(() => {
      id = plan(both_sites_on("north"))
      expect wait(id) fails StillTagged { outcome: :interrupted, .. }
      expect cancel(id) == :interrupted
    })
  }

  expect not Routers.is_tagged("north", "oslo")
}

test "a window that another planner canceled isn't reported as closed" {
  sim.allow_panics(1)
  canceled = runs.scope(() => {
    id = plan(both_sites_on("north"))
    expect cancel(id) == :canceled
    id
  })

  // A tool needs a new planner whenever its inventory changes.
  with Planner = new_planner(norway()) {
    expect run(both_sites_on("south")) == :closed(:below_threshold)
    expect tasks.isolated(() => wait(canceled)) fails tasks.StopReport { reason: :panic, .. }
  }
}

type Request = status | postpone | wait | cancel | settle | restore

test "no call takes another planner's id, or disturbs this planner's windows" {
  sim.allow_panics(1)

  // The two planners begin as copies, and may even be given the same plans.
  planner = new_planner(norway())
  plans = [both_sites_on("north", 1h, 2h), both_sites_on("north", 3h, 4h)]
  ids = with Planner = copy planner {
    runs.scope(() => plans.map(wanted => {
      id = plan(wanted)
      _ = cancel(id)
      id
    }))
  }

  other = ids[each(0..2)]
  request = each(Request.all)
  with Planner = copy planner {
    runs.scope(() => {
      own = plans[..each(0..=2)].map(wanted => plan(wanted))
      expect tasks.isolated(() => match request {
        :status => _ = status(other)
        :postpone => postpone(other, 1m)
        :wait => _ = wait(other)
        :cancel => _ = cancel(other)
        :settle => _ = settle(other)
        :restore => restore(other)
      }) fails tasks.StopReport { reason: :panic, .. }

      expect not own.has(other) and own.all(id => status(id).stage == :planned)
    })
  }
}
