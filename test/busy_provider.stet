// Runs a window and its restore on a provider that does more than answer. It has to be a program,
// since a test's providers aren't held to the package's claims.
import drain { Neighbor, Network, Plan, Planner, Router, Routers, Session, Site, Uplink }
import exec
import io
import net { Host }
import tasks
import web

type Link { is_closed: Bool = false }

fn Link.set_closed(edit self, is_closed: Bool) { @is_closed = is_closed }
fn Link.is_up(self) -> Bool { not @is_closed }

shared port North = Link { set_closed, is_up }

// Each operation logs the date. When online, it also does all that a real one might.
type BusyRouters { is_online: Bool }

fn BusyRouters.call(self, router: Host, operation: Str) {
  Log.line("{Clock.now()} {operation} on {router}")
  if not @is_online { return }

  // Nothing listens on this port, so each connection is turned away at once.
  began = Clock.monotonic()
  _ = tasks.sleep(1ms * Random.below(3))
  _ = tasks.map(
    ["first", "second"],
    part => web.send("http://127.0.0.1:1/restconf/{operation}/{part}"),
  )
  _ = tasks.limit_waits(1s, () => Net.connect("127.0.0.1", 1))
  _ = io.read("package.stet") catch _ {}
  _ = exec.output("true") catch _ {}
  Log.line("that took {Clock.monotonic() - began}")
}

BusyRouters is Routers {
  fn neighbors(self, router: Host) -> Routers.neighbors {
    @call(router, "neighbors")
    :listed([Neighbor { name: "oslo", is_up: router != "north.example" or North.is_up() }])
  }

  fn counters(self, router: Host, neighbors: [Text]) -> Routers.counters {
    @call(router, "counters")
    :counted(Map.of(neighbors, neighbor => (neighbor, u64(0))))
  }

  fn tag(self, router: Host, _neighbors: [Text], _community: Str) -> Routers.tag {
    @call(router, "tag")
    :done
  }

  fn untag(self, router: Host, _neighbors: [Text], _community: Str) -> Routers.untag {
    @call(router, "untag")
    :done
  }

  fn close(self, router: Host, _neighbors: [Text]) -> Routers.close {
    @call(router, "close")
    North.set_closed(true)
    :done
  }

  fn open(self, router: Host, _neighbors: [Text]) -> Routers.open {
    @call(router, "open")
    North.set_closed(false)
    :done
  }
}

fn network() -> Network {
  routers: List<Router> = [
    Router { name: "north", host: "north.example" },
    Router { name: "south", host: "south.example" },
  ]
  uplinks = routers.map(router => Uplink {
    name: "oslo-{router.name}",
    sessions: [Session { router: router.name, neighbor: "oslo" }],
  })

  Network.new(routers, [Site { name: "oslo", uplinks }])
}

// Makes each of the package's calls, since each has claims of its own.
fn drain_and_restore() -> Text {
  start = Clock.now()
  id = drain.plan(Plan {
    router: "north",
    sessions: ["oslo"],
    start,
    deadline: start + 1m,
    threshold: 1,
    poll_every: 50ms,
    quiet_for: 0s,
  })

  drained = drain.wait(id)
  drain.restore(id, stable_for: 0s)
  restored = drain.wait(id)
  _ = (drain.status(id), drain.cancel(id), drain.settle(id))
  drain.postpone(id, 1m) catch :already_ended {}
  "{drained}, then {restored}"
}

fn main() -> u8 {
  for is_online in [false, true] {
    report = with North = Link {},
        Routers = BusyRouters { is_online },
        Planner = drain.new_planner(network()) {
      drain.scope(drain_and_restore)
    }

    Console.print(report)
    if report != "closed once traffic had drained, then restored" { return 1 }
  }

  0
}
