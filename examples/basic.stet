// Drains one of Oslo's two uplinks on pretend routers, is refused the other, and then brings the
// first back. It takes about three seconds.
import drain { Neighbor, Network, Plan, Planner, Router, Routers, Session, Site, Uplink }
import net { Host }

// The state of the pretend routers. A tagged session's traffic falls to a tenth at each poll.
type PretendLinks { closed: List<Host> = [], bytes: u64 = 0, next_bytes: u64 = 100_000_000 }

fn PretendLinks.is_up(self, router: Host) -> Bool { not @closed.has(router) }
fn PretendLinks.close(edit self, router: Host) { @closed.push(router) }
fn PretendLinks.open(edit self, router: Host) { @closed.retain(host => host != router) }

fn PretendLinks.count(edit self) -> u64 {
  @bytes += @next_bytes
  @next_bytes /= 10
  @bytes
}

shared port Links = PretendLinks { is_up, close, open, count }

// A real tool would speak RESTCONF, NETCONF or gNMI here. These routers print their commands.
type PretendRouters {}

PretendRouters is Routers {
  fn neighbors(self, router: Host) -> Routers.neighbors {
    :listed([Neighbor { name: "192.0.2.1", is_up: Links.is_up(router) }])
  }

  fn counters(self, _router: Host, neighbors: [Text]) -> Routers.counters {
    bytes = Links.count()
    :counted(Map.of(neighbors, neighbor => (neighbor, bytes)))
  }

  fn tag(self, router: Host, neighbors: [Text], community: Str) -> Routers.tag {
    Console.print("{router}: add {community} to the routes for {neighbors.join(", ")}")
    :done
  }

  fn untag(self, router: Host, neighbors: [Text], community: Str) -> Routers.untag {
    Console.print("{router}: remove {community} from the routes for {neighbors.join(", ")}")
    :done
  }

  fn close(self, router: Host, neighbors: [Text]) -> Routers.close {
    Links.close(router)
    Console.print("{router}: shut down {neighbors.join(", ")}")
    :done
  }

  fn open(self, router: Host, neighbors: [Text]) -> Routers.open {
    Links.open(router)
    Console.print("{router}: bring up {neighbors.join(", ")}")
    :done
  }
}

fn uplink_on(router: Str) -> Uplink {
  Uplink { name: "oslo-{router}", sessions: [Session { router, neighbor: "192.0.2.1" }] }
}

fn plan_on(router: Str) -> Plan {
  start = Clock.now() + 1s
  Plan {
    router,
    sessions: ["192.0.2.1"],
    start,
    deadline: start + 10s,
    threshold: 1_000_000,
    poll_every: 250ms,
    quiet_for: 500ms,
  }
}

fn main() {
  network = Network.new(
    [
      Router { name: "north", host: "north.example" },
      Router { name: "south", host: "south.example" },
    ],
    [Site { name: "oslo", uplinks: [uplink_on("north"), uplink_on("south")] }],
  )

  with Links = PretendLinks {}, Routers = PretendRouters {}, Planner = drain.new_planner(network) {
    drain.scope(() => {
      window = drain.plan(plan_on("north"))
      _ = drain.plan(plan_on("south")) catch refusal {
        Console.print("south is refused: {refusal}")
      }

      Console.print("north is {drain.wait(window)}")
      drain.restore(window, stable_for: 500ms)
      Console.print("north is {drain.wait(window)}")
    })
  }
}
