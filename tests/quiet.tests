// How long a link has to be quiet before its sessions are closed.
import drain { FakeRouters, Plan, Planner, Routers }
import net { Host }
import runs
import sim
import ./europe { network, plan_on }

with Routers = FakeRouters.new(network()), Planner = drain.new_planner(network())

// Runs a window that starts now, and returns its outcome and how long after the tag it closed.
fn run(take wanted: Plan) -> (Text, Duration) {
  sim.set_max_delay(0ms)
  start = Clock.now()
  outcome = runs.scope(() => drain.wait(drain.plan(wanted)))
  ("{outcome}", Clock.now() - start)
}

fn counted(bytes: Int) -> Routers.counters { :counted(Map.of_pairs([("oslo", u64(bytes))])) }

// A link that carries 1 Gb/s throughout, on a router that refreshes its counter once a minute.
type LazyCounters { since: MonotonicTime }

LazyCounters is Routers {
  forward neighbors, tag, untag, close

  fn counters(self, _router: Host, _neighbors: [Text]) -> Routers.counters {
    counted((Clock.monotonic() - @since).seconds() / 60 * 7_500_000_000)
  }
}

test "a full link whose counter only moves once a minute is closed at the deadline" {
  with Routers = LazyCounters { since: Clock.monotonic() } {
    expect run(plan_on("a")) == ("closed at the deadline", 30m)
  }
}
