// What a window knows of its sites' other uplinks when it tags or closes.
import drain { FakeRouters, FakeSession, Network, Plan, Planner, Routers, Session, Site, Uplink }
import net { Host }
import sim
import tasks
import ./helpers { network, plan_on, router_named, run, sleep }
import ./providers { Slow }

with Routers = FakeRouters.new(network(others: 256)),
  Planner = drain.new_planner(network(others: 256))

// Runs one window to its end. The routers that no site uses take 25 seconds to list their sessions.
fn run_among_others(take wanted: Plan) -> Text {
  with Routers = Slow { listing: 25s, only: "other" } { "{run(wanted)}" }
}

test "a spare that fails while other routers are being asked calls off the start" {
  (outcome, _) = tasks.all(
    () => run_among_others(plan_on("a", from: 5m)),
    () => {
      sleep(5m + 10s)
      Routers.set("b", "oslo", FakeSession { is_up: false })
    },
  )

  expect outcome == "called off: oslo would lose its last working uplink, oslo-a"
  expect Routers.tag never called
}

test "no close follows a spare's failure ten seconds after the last poll" {
  (_, closes) = tasks.all(
    () => run_among_others(Plan { ..plan_on("a"), poll_every: 5m }),
    () => {
      while not Routers.is_tagged("a", "oslo") { sleep(1s) }
      sleep(10m + 10s)
      Routers.set("b", "oslo", FakeSession { is_up: false })
      Routers.close.calls.size
    },
  )

  expect Routers.close.calls.size == closes
}

test "the close doesn't wait for routers that the touched sites don't use" {
  sim.set_max_delay(0ms)

  // The check at the start takes 100 seconds.
  wanted = plan_on("a", from: 5m)
  expect run_among_others(wanted) == "closed once traffic had drained"
  expect Clock.now() == wanted.start + 100s + 4m
}

test "an outage at another site calls off a start, but not a close" {
  is_before_start = each(true, false)
  (outcome, _) = tasks.all(
    () => run_among_others(plan_on("a", from: 5m)),
    () => {
      sleep(if is_before_start { 4m } else { 5m + 100s + 1m })
      expect Routers.is_tagged("a", "oslo") == not is_before_start
      Routers.unreachable.extend(["c", "d"])
    },
  )

  expect outcome
    == if is_before_start {
      "called off: rome has no working uplink"
    } else {
      "closed once traffic had drained"
    }
}

type Call = list(Text) | command
type Logbook { calls: List<(Call, MonotonicTime)> = [] }

fn Logbook.note(edit self, take call: Call, time: MonotonicTime) { @calls.push((call, time)) }
fn Logbook.read(self) -> List<(Call, MonotonicTime)> { @calls }

shared port Calls = Logbook { note, read }

// Notes when each listing, tag and close is asked for. Each router takes its own time to list.
type Logged { delays: Map<Text, Duration> }

Logged is Routers {
  forward counters, untag, open

  fn neighbors(self, router: Host) -> Routers.neighbors {
    name = router.cut('.').0
    Calls.note(:list(name), Clock.monotonic())
    _ = tasks.sleep(@delays[name])
    Routers.neighbors(router)
  }

  fn tag(self, router: Host, neighbors: [Text], community: Str) -> Routers.tag {
    Calls.note(:command, Clock.monotonic())
    Routers.tag(router, neighbors, community)
  }

  fn close(self, router: Host, neighbors: [Text]) -> Routers.close {
    Calls.note(:command, Clock.monotonic())
    Routers.close(router, neighbors)
  }
}

type RouterName = a | b | c | d | e | f
type Seconds = u8 where it < 30
type MaxCalls = Int where 1 <= it <= 4

// A site with a main uplink, and a spare that needs two routers.
data Layout { main: RouterName, spare: RouterName, far_end: RouterName, is_shed: Bool }

type Layouts = List<Layout> where it.size <= 4

fn site_with(name: Str, layout: Layout) -> Site {
  main = Session { router: layout.main.name, neighbor: "{name}-main" }
  spare = Session { router: layout.spare.name, neighbor: "{name}-spare" }
  far_end = Session { router: layout.far_end.name, neighbor: "{name}-far" }
  Site {
    name,
    uplinks: [
      Uplink { name: "main", sessions: [main] },
      Uplink { name: "spare", sessions: [spare, far_end] },
    ],
  }
}

test "a touched site's answers only wait for the touched sites' routers" (
  layouts: Layouts,
  seconds: [Seconds; 6],
  max_calls: MaxCalls,
) with Calls = Logbook {} {
  sim.set_max_delay(0ms)
  routers = RouterName.all.map(each => router_named(each.name))
  delays = Map.of(RouterName.all, each => (copy each.name, 1s * Int(seconds[Int(each)])))

  // The plan sheds a session that's no uplink, and the chosen main uplinks on its own router.
  own = layouts.first()?.main else RouterName.a
  var sites = List<Site>(), sessions: List<Text> = ["peer"], nearby = Set<Text>()
  for index, layout in layouts {
    sites.push(site_with("s{index}", layout))
    if layout.main != own or not layout.is_shed { continue }
    sessions.push("s{index}-main")
    for router in [layout.main, layout.spare, layout.far_end] { _ = nearby.add(router.name) }
  }

  inventory = Network.new(routers, sites)
  planned_by = Clock.monotonic() + 5m
  with Routers = FakeRouters.new(inventory), Planner = drain.new_planner(inventory, max_calls) {
    Routers.set(own.name, "peer", FakeSession {})
    with Routers = Logged { delays } {
      expect run(Plan { ..plan_on(own.name, from: 10m), sessions }) == :closed(:below_threshold)
    }
  }

  // This is the age that README.md allows.
  slowest = nearby.map(name => delays[name]).max() else 0s
  oldest = slowest * nearby.size.ceil_div(max_calls)
  var asked = Map<Text, MonotonicTime>(), checks = List<List<Text>>()
  for (call, time) in Calls.read() {
    match call {
      :list(name) => if time > planned_by { asked[name] = time }
      :command => {
        expect nearby.all(name => asked.get(name) is some(at) and time - at <= oldest)
        checks.push(asked.keys().sorted())
        asked.clear()
      }
    }
  }

  // The start asks every router, and the close only those of the touched sites.
  expect checks == [delays.keys(), nearby.keys().sorted()]
}
