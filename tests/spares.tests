// What a window knows of its sites' other uplinks when it tags or closes.
import drain { FakeRouters, FakeSession, Plan, Planner, Routers }
import net { Host }
import runs
import tasks
import ./europe { network, plan_on, sleep }

with Routers = FakeRouters.new(network(others: 256)),
  Planner = drain.new_planner(network(others: 256))

// The routers that no site uses take 25 seconds to list their sessions.
type SlowOthers {}

SlowOthers is Routers {
  forward counters, tag, untag, close

  fn neighbors(self, router: Host) -> Routers.neighbors {
    if router.starts_with("other") { _ = tasks.sleep(25s) }
    Routers.neighbors(router)
  }
}

// Runs one window to its end, among those routers.
fn run(take wanted: Plan) -> Text {
  with Routers = SlowOthers {} { runs.scope(() => "{drain.wait(drain.plan(wanted))}") }
}

test "a spare that fails while other routers are being asked calls off the start" {
  (outcome, _) = tasks.all(
    () => run(plan_on("a", from: 5m)),
    () => {
      sleep(5m + 10s)
      Routers.set("b", "oslo", FakeSession { is_up: false })
    },
  )

  expect outcome == "called off: oslo would lose its last working uplink, oslo-a"
  expect Routers.tag never called
}

test "no close follows a spare's failure ten seconds after the last poll" {
  (_, closes) = tasks.all(
    () => run(Plan { ..plan_on("a"), poll_every: 5m }),
    () => {
      while not Routers.is_tagged("a", "oslo") { sleep(1s) }
      sleep(10m + 10s)
      Routers.set("b", "oslo", FakeSession { is_up: false })
      Routers.close.calls.size
    },
  )

  expect Routers.close.calls.size == closes
}
