// What a survey makes of the routers' answers, and how many it asks at a time.
import net { Host }
import tasks
import ./drain { FakeRouters, FakeSession, Neighbor, Network, Planner, Routers }
import ./tests/helpers { router_named }
import ./tests/norway { norway }

with Routers = FakeRouters.new(norway()), Planner = drain.new_planner(norway())

test "a survey counts nothing as up on a router that didn't answer" {
  Routers.set("north", "bergen", FakeSession { is_up: false })
  Routers.unreachable.add("south")
  survey = try take_survey(Planner.routers())
  expect survey.answered.keys() == ["north"] and survey.listed.size == 2
  expect survey.up.keys() == [Session { router: "north", neighbor: "oslo" }]
}

test "a neighbor that's listed twice is only up if both entries say so" {
  first = each(true, false)
  second = each(true, false)
  for _ in 0..2 {
    Routers.neighbors.answer_next(:listed([first, second].map(is_up => Neighbor {
      name: "oslo",
      is_up,
    })))
  }

  expect take_survey(Planner.routers())?.up.size == if first and second { 2 } else { 0 }
}

type CallCounter { under_way: Int = 0, most: Int = 0 }

fn CallCounter.add(edit self, change: Int) {
  @under_way += change
  @most = max(@most, @under_way)
}

fn CallCounter.peak(self) -> Int { @most }

shared port Calls = CallCounter { add, peak }

// Counts the listings that are under way. Each takes `delay`, and is answered even if it's cut off
// by then. A router has one session, which is named for its host.
type CountedListings { delay: Duration }

CountedListings is Routers {
  forward counters, tag, untag, close, open

  fn neighbors(self, router: Host) -> Routers.neighbors {
    Calls.add(1)
    _ = tasks.sleep(@delay)
    Calls.add(-1)
    :listed([Neighbor { name: "behind {router}", is_up: true }])
  }
}

fn many_routers(count: Size) -> Network {
  Network.new(List.filled_by(count, i => router_named("r{i}")), [])
}

test "a survey asks every router, `max_calls` at a time" with Calls = CallCounter {} {
  max_calls = each(1, 3, 7, 8)
  survey = with Routers = CountedListings { delay: 10s },
      Planner = drain.new_planner(many_routers(7), max_calls) {
    try take_survey(Planner.routers())
  }

  expect Calls.peak() == min(max_calls, 7)
  expect survey.up.keys()
    == List.filled_by(7, i => Session { router: "r{i}", neighbor: "behind r{i}.example.net" })
}

test "a survey asks 64 routers at a time by default" with Calls = CallCounter {} {
  with Routers = CountedListings { delay: 10s }, Planner = drain.new_planner(many_routers(100)) {
    expect take_survey(Planner.routers())?.answered.size == 100
  }

  expect Calls.peak() == 64
}

test "a survey believes a router that answers within 30 seconds, and no later one"
    with Calls = CallCounter {} {
  delay = each(29s, 31s)
  survey = with Routers = CountedListings { delay } { try take_survey(Planner.routers()) }
  expect survey.up.size == if delay < 30s { 2 } else { 0 }
}
