// Which readings of the counters give a load, and how the time that they take is counted.
import drain { FakeRouters, FakeSession, Plan, Planner, Routers }
import sim
import ./helpers { run }
import ./norway { both_sites_on, norway }
import ./providers { Slow, counted }

with Routers = FakeRouters.new(norway()), Planner = drain.new_planner(norway())

test "counters that can't be read don't pass for a drained link" {
  answer: Routers.counters = each(:failed("busy"), :counted(Map()))
  for _ in 0..120 { Routers.counters.answer_next(answer) }
  expect run(both_sites_on("north")) == :closed(:deadline_passed)
}

test "a poll that fails isn't bridged by the reading before it" {
  missed: Routers.counters =
    each(:failed("busy"), :timed_out, :malformed, :cut_short(:failed("late")), :counted(Map()))

  // The counter never moves, but only the last two polls are in a row.
  for answer in [counted(7), missed, counted(7), missed, counted(7), counted(7)] {
    Routers.counters.answer_next(answer)
  }

  wanted = Plan { ..both_sites_on("north"), sessions: ["oslo"], quiet_for: 0s }
  expect run(wanted) == :closed(:below_threshold) and Routers.counters.calls.size == 6
}

test "the load is taken since the poll before, and not since the first" {
  // Since the first poll the average is below the threshold, and between any two it isn't.
  for bytes in [9000, 0, 4000, 8000, 12_000, 12_000] {
    Routers.counters.answer_next(counted(bytes))
  }

  wanted = Plan { ..both_sites_on("north"), sessions: ["oslo"], quiet_for: 0s }
  expect run(wanted) == :closed(:below_threshold) and Routers.counters.calls.size == 6
}

test "a slow call only counts toward `quiet_for` if it's between two quiet polls" {
  sim.set_max_delay(0ms)
  Routers.set("north", "oslo", FakeSession { load: 0 })

  // Polls are asked 50 seconds apart, so the third is asked 80 seconds after the first's answer.
  quiet_for = each(80s, 81s)
  wanted = Plan { ..both_sites_on("north"), sessions: ["oslo"], quiet_for }
  outcome = with Routers = Slow { reading: 20s } { run(wanted) }
  expect outcome == :closed(:below_threshold)
  expect Routers.counters.calls.size == if quiet_for == 80s { 3 } else { 4 }
}

test "the close at the deadline doesn't wait for one more reading" {
  wanted = Plan { ..both_sites_on("north"), poll_every: 5h }
  outcome = with Routers = Slow { reading: 20s } { run(wanted) }
  expect outcome == :closed(:deadline_passed) and Clock.now() < wanted.deadline + 1s
}
