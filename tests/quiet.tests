// How long a link has to be quiet before its sessions are closed.
import drain { FakeRouters, Plan, Planner, Routers }
import sim
import tasks
import ./helpers { network, plan_on, run, sleep }
import ./providers { LazyCounters, counted }

with Routers = FakeRouters.new(network()), Planner = drain.new_planner(network())

// Runs a window that starts now, and returns its outcome and how long after the tag it closed.
fn timed_run(take wanted: Plan) -> (Text, Duration) {
  sim.set_max_delay(0ms)
  start = Clock.now()
  outcome = run(wanted)
  ("{outcome}", Clock.now() - start)
}

const drained = "closed once traffic had drained"

test "a link that goes quiet two minutes after the tag is closed once `quiet_for` has been measured" {
  expect timed_run(plan_on("a")) == (drained, 4m)
}

test "with a `quiet_for` of zero, one quiet poll is enough" {
  expect timed_run(Plan { ..plan_on("a"), quiet_for: 0s }) == (drained, 2m + 30s)
}

test "one poll is enough if it measured all of `quiet_for`" {
  expect timed_run(Plan { ..plan_on("a"), poll_every: 5m }) == (drained, 10m)
}

test "a negative `quiet_for` is refused" {
  expect timed_run(Plan { ..plan_on("a"), quiet_for: -1s }) fails :negative_quiet_time
}

test "a poll that fails starts the count again" {
  (ending, _) = tasks.all(
    () => timed_run(plan_on("a")),
    () => {
      sleep(3m - 1s)
      Routers.counters.answer_next(:failed("busy"))
    },
  )

  expect ending == (drained, 5m + 30s)
}

test "the deadline ends the wait, however much of the count is left" {
  wanted = Plan { ..plan_on("a"), deadline: Clock.now() + 200s, quiet_for: each(2m, forever) }
  expect timed_run(wanted) == ("closed at the deadline", 200s)
}

test "a window that starts a second before its deadline closes then, with no load measured" {
  sim.set_max_delay(0ms)
  midnight = Clock.now()
  id = drain.scope(() => drain.plan(plan_on("a", from: -29m - 59s)))
  expect "{drain.wait(id)}" == "closed at the deadline" and Clock.now() == midnight + 1s
  expect drain.status(id).load is none
}

test "a full link whose counter only moves once a minute is closed at the deadline" {
  with Routers = LazyCounters { refresh_every: 1m, since: Clock.monotonic() } {
    expect timed_run(plan_on("a")) == ("closed at the deadline", 30m)
  }
}

// What one poll finds, compared with the poll before it.
type Poll = idle | just_below | at_threshold | cleared | failed
type Repeats = Int where 1 <= it <= 6
type Script = List<(Poll, Repeats)> where 1 <= it.size <= 8
type Interval = Int where 1 <= it <= 60
type QuietSeconds = Int where 0 <= it <= 150

test "a window closes at the first poll that ends `quiet_for` of quiet ones, or else at the deadline" (
  script: Script,
  interval: Interval,
  quiet_seconds: QuietSeconds,
) {
  polls = script.flat_map(((poll, repeats)) => List.filled(repeats, poll))
  poll_every = 1s * interval
  quiet_for = 1s * quiet_seconds

  // A poll is quiet if it and the one before it were both answered, and it found little enough.
  is_quiet = List.filled_by(
    polls.size,
    at => at > 0 and polls[at - 1] != :failed and polls[at] is :idle | :just_below,
  )

  // This is the fewest quiet polls that will do.
  needed = max(1, quiet_seconds.ceil_div(interval))
  closing = List
    .filled_by(polls.size, at => at)
    .find_where(at => is_quiet[..=at].last_items(needed).count(each => each) == needed)

  var bytes = 100
  for poll in polls[..if closing is some(last) { last + 1 } else { polls.size }] {
    bytes += match poll {
      :idle | :failed => 0
      :just_below => 125_000 * interval - 1
      :at_threshold => 125_000 * interval
      :cleared => -1
    }

    Routers.counters.answer_next(if poll is :failed { :failed("busy") } else { counted(bytes) })
  }

  length = poll_every * polls.size
  wanted = Plan { ..plan_on("a"), deadline: Clock.now() + length, poll_every, quiet_for }
  expect timed_run(wanted) == match closing {
    some(last) => (drained, poll_every * last)
    none => ("closed at the deadline", length)
  }
}
