// Putting a window off when the night runs late.
import clock { FakeClock }
import drain { FakeRouters, FakeSession, Network, Plan, Planner, Routers, WindowId }
import sim
import tasks
import ./helpers { commands, network, plan_on, site_on, sleep }
import ./providers { StaleListings }

type Day { midnight: Moment }

fn Day.at(self, time: Duration) -> Moment { @midnight + time }

shared port Today = Day { at }

with Routers = FakeRouters.new(network()),
  Planner = drain.new_planner(network()),
  Today = Day { midnight: Clock.now() }

// Plans Oslo's window on a for 01:00 and on b for 03:00, and runs `story`. Calls take no time.
fn night<E>(story: fn(WindowId, WindowId) fails E, poll_every: Duration = 30s) {
  sim.set_max_delay(0ms)
  drain.scope(() => {
    a = drain.plan(plan_on("a", from: 1h))
    b = drain.plan(Plan { ..plan_on("b", from: 3h), poll_every })
    story(a, b)
  })
}

fn sleep_until(time: Duration) { sleep(Today.at(time) - Clock.now()) }

fn times(id: WindowId) -> (Duration, Duration) {
  status = drain.status(id)
  (status.start - Today.at(0s), status.deadline - Today.at(0s))
}

fn call_count() -> Int {
  Routers.neighbors.calls.size + Routers.counters.calls.size + commands().size
}

// Returns the commands that b is sent at `time`.
fn sent_to_b_at(time: Duration) -> List<Text> {
  sleep_until(time - 1ms)
  count = commands(to: "b").size
  sleep(2ms)
  copy commands(to: "b")[count..]
}

fn why_not_postponed(id: WindowId, delay: Duration) -> Text? {
  before = (drain.status(id), call_count())
  drain.postpone(id, delay) catch why {
    expect (drain.status(id), call_count()) == before
    return "{why}"
  }

  none
}

// The work on a overruns, so b's window is postponed by an hour.
fn postpone_at_ten_to_three(a: WindowId, b: WindowId) {
  sleep_until(2h + 50m)
  expect not Routers.is_up("a", "oslo")
  calls = call_count()
  drain.postpone(b, 1h)
  expect drain.status(b).stage == :planned
  expect times(b) == (4h, 4h + 30m) and times(a) == (1h, 1h + 30m)

  // No router is asked at the old start, either.
  sleep_until(3h + 30m)
  expect call_count() == calls
}

test "a postponed window drains at its new times, and whoever is waiting goes on waiting" {
  night((a, b) => {
    (outcome, _) = tasks.all(
      () => "{drain.wait(b)}",
      () => {
        postpone_at_ten_to_three(a, b)
        drain.restore(a)
        expect sent_to_b_at(4h) == ["tag"] and sent_to_b_at(4h + 4m) == ["close", "untag"]
      },
    )

    expect outcome == "closed once traffic had drained"
  })

  expect commands(to: "b") == ["tag", "close", "untag"]
}

test "a postponed window is called off at its new start if the spare still isn't back" {
  night((a, b) => {
    postpone_at_ten_to_three(a, b)
    sleep_until(3h + 59m)
    expect drain.status(b).stage == :planned
    expect "{drain.wait(b)}"
      == "called off: oslo would lose its last working uplink, oslo-b (other windows have reserved oslo-a)"
    expect Clock.now() == Today.at(4h)
  })

  expect commands(to: "b").is_empty()
}

test "a window can be postponed twice while its spare is being restored" {
  Routers.set("b", "oslo", FakeSession { drain_time: forever })
  night((a, b) => {
    sleep_until(2h + 59m)
    drain.restore(a)
    drain.postpone(b, 10m)
    drain.postpone(b, 5m)
    expect sent_to_b_at(3h + 15m) == ["tag"]
    expect "{drain.wait(b)}" == "closed at the deadline" and Clock.now() == Today.at(3h + 45m)
  })
}

test "new plans are checked against a window's new times, and not its old ones" {
  night((_, b) => {
    sleep_until(30m)
    drain.postpone(b, 1h)
    expect drain.plan(plan_on("a", from: 2h + 30m)) succeeds
    report = "{drain.wait(drain.plan(plan_on("a", from: 3h + 30m)))}" catch why { "{why}" }
    expect report
      == "oslo would lose its last working uplink, oslo-a (other windows have reserved oslo-b)"
  })
}

test "a delay can be up to 365 days, and a cancel doesn't wait for it" {
  night((_, b) => {
    sleep_until(30m)
    for delay in [0s, -1s] {
      expect why_not_postponed(b, delay) == "the delay has to be more than zero"
    }

    expect why_not_postponed(b, 24h * 366) == "the delay can't be more than 365 days"
    expect times(b) == (3h, 3h + 30m)

    drain.postpone(b, 24h * 365)
    expect "{drain.cancel(b)}" == "canceled" and Clock.now() == Today.at(30m)
    expect why_not_postponed(b, 1h) == "the window has ended"
  })

  expect commands(to: "b").is_empty()
}

test "a window that has closed, is being restored or has been restored can't be postponed" {
  night((a, _) => {
    sleep_until(2h)
    expect drain.status(a).stage is :ended(:closed(_))
      and why_not_postponed(a, 1h) == "the window has ended"
    drain.restore(a)
    expect why_not_postponed(a, 1h) == "the window is being restored"
    expect "{drain.wait(a)}" == "restored" and why_not_postponed(a, 1h) == "the window has ended"
    expect times(a) == (1h, 1h + 30m)
  })
}

test "a postponed window's restore still goes by the plan's `poll_every`" {
  night((a, b) => {
    postpone_at_ten_to_three(a, b)
    drain.restore(a)
    sleep_until(5h)
    drain.restore(b)
    expect sent_to_b_at(5h + 2m + 20s) == ["untag"] and "{drain.wait(b)}" == "restored"
  }, poll_every: 10s)
}

test "a window that has tagged can't be postponed, and drains at the times that it had" {
  night((a, _) => {
    sleep_until(1h + 1m)
    expect why_not_postponed(a, each(1s, 1h)) == "the window has already begun to tag its routes"
    expect "{drain.wait(a)}" == "closed once traffic had drained"
    expect Clock.now() == Today.at(1h + 4m) and Routers.tag.calls.size == 1
  })
}

test "a window can only be postponed onto the next one's times once that has made room" {
  night((a, b) => {
    expect why_not_postponed(a, 2h)
      == "oslo would lose its last working uplink, oslo-a (other windows have reserved oslo-b)"
    drain.postpone(b, 2h)
    drain.postpone(a, 2h)
    expect times(a) == (3h, 3h + 30m) and times(b) == (5h, 5h + 30m)
  })
}

test "a postponement that's refused names every site that it would strand" {
  inventory = Network.new(network().routers, network().sites + [site_on("bergen", ["a", "b"])])
  with Routers = FakeRouters.new(inventory), Planner = drain.new_planner(inventory) {
    drain.scope(() => {
      a = drain.plan(Plan { ..plan_on("a", from: 1h), sessions: ["oslo", "bergen"] })
      _ = drain.plan(Plan { ..plan_on("b", from: 3h), sessions: ["oslo", "bergen"] })
      expect why_not_postponed(a, 2h)
        == "oslo would lose its last working uplink, oslo-a (other windows have reserved oslo-b); bergen would lose its last working uplink, bergen-a (other windows have reserved bergen-b)"
    })
  }
}

test "an outage at this site or another doesn't keep a window from being postponed" {
  night((_, b) => {
    Routers.unreachable.extend(["a", "b", "c", "d"])
    expect why_not_postponed(b, 1h) is none
  })
}

test "a window that's postponed during the check at its start is checked again" {
  sim.set_max_delay(0ms)

  // The first check takes 40 seconds, and asks a after 20. So it ends after the old deadline, or
  // after the new start, and may have found the spare down.
  (length, delay, tagged_at) = each((35s, 1h, 4h), (30m, 10s, 3h + 40s))
  is_up = each(true, false)
  (outcome, _) = tasks.all(
    () => with Routers = StaleListings { from: Today.at(0s), until: Today.at(3h + 29s) } {
      drain.scope(() => {
        wanted = plan_on("b", from: 3h)
        id = drain.plan(Plan { ..wanted, deadline: wanted.start + length })
        sleep_until(3h + 30s)
        drain.postpone(id, delay)
        drain.wait(id)
      })
    },
    () => {
      sleep_until(2h)
      Routers.set("a", "oslo", FakeSession { is_up })
      sleep_until(3h + 30s)
      Routers.set("a", "oslo", FakeSession {})
      expect sent_to_b_at(tagged_at) == ["tag"]
    },
  )

  expect outcome == :closed(if length == 35s { :deadline_passed } else { :below_threshold })
}

test "a window whose old deadline the machine slept through can still be postponed"
    with Clock = FakeClock.new(), Routers = FakeRouters.new(network()) {
  Clock.jump_after(10s, 2h)
  drain.scope(() => {
    id = drain.plan(plan_on("a", from: 1h))
    sleep(20s)
    drain.postpone(id, 2h)
    expect "{drain.wait(id)}" == "closed once traffic had drained"
  })
}

test "a delay counts from the window's start, even if that was in the past" {
  sim.set_max_delay(0ms)
  with Routers = StaleListings { from: Today.at(0s), until: Today.at(29s) } {
    drain.scope(() => {
      id = drain.plan(plan_on("b", from: -10m))
      drain.postpone(id, 5m)
      expect times(id) == (-5m, 25m) and sent_to_b_at(40s) == ["tag"]
    })
  }
}
