// Windows that a stop or a panic cuts short, and callers that stop waiting.
import drain { FakeRouters, Network, Planner, Routers, StillTagged }
import net { Host }
import sim
import tasks
import ./helpers { in_either_scope, router_named, run }
import ./norway { both_sites_on, north, norway, south }
import ./providers { Slow }

with Routers = FakeRouters.new(norway()), Planner = drain.new_planner(norway())

test "a tool that's stopped untags its windows, and closes nothing" {
  id = tasks.limit_waits(
    each(30m, 61m),
    () => in_either_scope(() => drain.plan(both_sites_on("north"))),
  )
  expect drain.wait(id) == :interrupted
  expect not Routers.is_tagged("north", "oslo") and Routers.close never called
}

test "a tool that's stopped during a check of the uplinks doesn't blame the network" {
  // The checks begin at the start, and once the traffic has drained.
  id = with Routers = Slow { listing: 20s } {
    tasks.limit_waits(
      each(1h + 10s, 1h + 4m + 30s),
      () => in_either_scope(() => drain.plan(both_sites_on("north"))),
    )
  }

  expect drain.wait(id) == :interrupted
  expect not Routers.is_tagged("north", "oslo") and Routers.close never called
}

test "a `plan` that's stopped during its check doesn't blame the network, or store a window" {
  // No site needs west, so the survey would pass without it.
  west = router_named("west")
  inventory = Network.new([north, south, west], norway().sites)
  report = with Routers = Slow { listing: 20s, only: each(south, north, west).name },
      Planner = drain.new_planner(inventory) {
    drain.scope(() => tasks.limit_waits(10s, () => {
      _ = drain.plan(both_sites_on("north")) catch e { return "{e}" }
      "stored"
    }))
  }

  expect report == "the check of the uplinks was interrupted" and Routers.tag never called
}

test "a tag that's cut off by a stop is reported as an interruption, and may still be on" {
  Routers.tag.answer_next(:canceled)
  expect run(both_sites_on("north")) fails StillTagged { outcome: :interrupted, .. }
}

test "a caller that gives up waiting leaves the window running" {
  drain.scope(() => {
    id = drain.plan(both_sites_on("north"))
    expect tasks.limit_waits(1m, () => drain.wait(id)) fails NoAnswer {}
    expect drain.wait(id) == :closed(:below_threshold)
  })
}

type BrokenCounters {}

BrokenCounters is Routers {
  forward neighbors, tag, untag, close, open

  fn counters(self, _router: Host, _neighbors: [Text]) -> Routers.counters { panic("a bug") }
}

test "a provider's panic ends only its window, which can still be untagged" {
  sim.allow_panics(1)
  with Routers = BrokenCounters {} {
    in_either_scope(() => {
      id = drain.plan(both_sites_on("north"))
      expect drain.wait(id) fails StillTagged { outcome: :interrupted, .. }
      expect drain.cancel(id) == :interrupted
    })
  }

  expect not Routers.is_tagged("north", "oslo")
}
