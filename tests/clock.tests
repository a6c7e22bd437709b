// A clock that is set, or a machine that sleeps, during a window.
import clock { FakeClock }
import drain { FakeRouters, Plan, Planner, Routers }
import sim
import ./helpers { run, sleep }
import ./norway { both_sites_on, norway }
import ./providers { LazyCounters, Slow }

with Routers = FakeRouters.new(norway()), Planner = drain.new_planner(norway())

test "setting the clock doesn't change how long a link has to be quiet"
    with Clock = FakeClock.new(), Routers = FakeRouters.new(norway()) {
  sim.set_max_delay(0ms)
  Clock.jump_after(2m + 45s, each(10m, -10m))
  began = Clock.monotonic()
  expect run(both_sites_on("north", from: 0s)) == :closed(:below_threshold)
  expect Clock.monotonic() - began == 4m
}

test "a window that the machine slept through is called off"
    with Clock = FakeClock.new(), Routers = FakeRouters.new(norway()) {
  Clock.jump_after(10m, 3h)
  expect run(both_sites_on("north")) == :refused(:deadline_passed) and Routers.tag never called
}

test "a window doesn't start early because the clock was set back"
    with Clock = FakeClock.new(), Routers = FakeRouters.new(norway()) {
  Clock.jump_after(30m, -50m)
  drain.scope(() => {
    id = drain.plan(both_sites_on("north"))
    sleep(109m)
    expect Routers.tag never called
    sleep(90s)
    expect Routers.is_tagged("north", "oslo") and drain.wait(id) == :closed(:below_threshold)
  })
}

test "a clock that's set forward between two polls doesn't delay the close until the next"
    with Clock = FakeClock.new(), Routers = FakeRouters.new(norway()) {
  Clock.jump_after(61m, 50m)
  wanted = Plan { ..both_sites_on("north"), poll_every: 5h }
  expect run(wanted) == :closed(:deadline_passed)
  expect wanted.deadline <= Clock.now() <= wanted.deadline + 1m
}

test "a clock that's set back doesn't bring two polls so close that a busy link looks idle"
    with Clock = FakeClock.new(), Routers = FakeRouters.new(norway()) {
  // The deadline is ten seconds after the second poll, and the clock is set back during those.
  Clock.jump_after(70m + 5s, -5m)
  wanted = Plan {
    ..both_sites_on("north", until: 70m + 10s),
    sessions: ["oslo"],
    poll_every: 10m,
    quiet_for: 0s,
  }

  outcome = with Routers = LazyCounters { refresh_every: 5m, since: Clock.monotonic() } {
    run(wanted)
  }

  expect outcome == :closed(:deadline_passed) and Clock.now() >= wanted.deadline
}

test "a window that has reached its start isn't lost if the clock is then set back"
    with Clock = FakeClock.new(), Routers = FakeRouters.new(norway()) {
  Clock.jump_after(1h + 10s, -5m)
  outcome = with Routers = Slow { listing: 20s } { run(both_sites_on("north")) }
  expect outcome == :closed(:below_threshold)
}
