// Plans a window on each of the first 100 of 1,000 routers, in a network of 10,000 sites, and runs
// them all at once. The routers form a ring, and each site is on two that are next to each other,
// so every second plan has to be refused. The rest are then restored, again all at once, and
// planned anew for the next day, and postponed.
import drain { Neighbor, Network, Plan, Planner, Router, Routers, Session, Site, Uplink }
import net { Host }

const router_count = 1000
const sites_per_router = 10
const window_count = 100

shared type QuietRouters { sessions: Map<Text, List<Neighbor>> }

QuietRouters is Routers {
  fn neighbors(self, router: Host) -> Routers.neighbors {
    :listed(@sessions.get(router) else panic("{router} is in the ring"))
  }

  fn counters(self, _router: Host, neighbors: [Text]) -> Routers.counters {
    :counted(Map.of(neighbors, neighbor => (neighbor, u64(0))))
  }

  fn tag(self, _router: Host, _neighbors: [Text], _community: Str) -> Routers.tag { :done }
  fn untag(self, _router: Host, _neighbors: [Text], _community: Str) -> Routers.untag { :done }

  fn close(edit self, router: Host, neighbors: [Text]) -> Routers.close {
    @set_up(router, neighbors, false)
    :done
  }

  fn open(edit self, router: Host, neighbors: [Text]) -> Routers.open {
    @set_up(router, neighbors, true)
    :done
  }
}

fn QuietRouters.set_up(edit self, router: Host, neighbors: [Text], is_up: Bool) {
  edit sessions = @sessions.get(router) else panic("{router} is in the ring")
  for edit session in sessions {
    if neighbors.has(session.name) { session.is_up = is_up }
  }
}

fn site(number: Int) -> Site {
  first = number / sites_per_router
  uplinks = [first, (first + 1) % router_count].map(router => Uplink {
    name: "s{number}-r{router}",
    sessions: [Session { router: "r{router}", neighbor: "s{number}" }],
  })

  Site { name: "s{number}", uplinks }
}

// Plans the windows for a day later, postpones each by a minute and cancels them. Returns how many
// had moved.
fn postpone_tomorrow(plans: [Plan]) -> Int {
  windows = plans.filter_map(plan => {
    later = Plan { ..plan, start: plan.start + 24h, deadline: plan.deadline + 24h }
    some((later.start, drain.plan(later))) catch :strands(_) { none }
  })

  for (_, id) in windows { drain.postpone(id, 1m) }
  for (_, id) in windows { _ = drain.cancel(id) }
  windows.count(((start, id)) => drain.status(id).start == start + 1m)
}

fn main() -> u8 {
  routers = List.filled_by(router_count, i => Router { name: "r{i}", host: "r{i}.example.net" })
  sites = List.filled_by(router_count * sites_per_router, site)
  var sessions = Map<Text, List<Neighbor>>()
  for end in sites.flat_map(each => each.uplinks).flat_map(uplink => uplink.sessions) {
    sessions.get_or_insert("{end.router}.example.net", [])
      .push(Neighbor { name: end.neighbor, is_up: true })
  }

  start = Clock.now() + 1s
  plans = List.filled_by(window_count, i => Plan {
    router: "r{i}",
    sessions: (sessions.get("r{i}.example.net") else panic("it's in the ring")).map(
      each => each.name
    ),
    start,
    deadline: start + 10m,
    threshold: 1,
    poll_every: 100ms,
    quiet_for: 200ms,
  })

  (closed, restored, postponed) = with Routers = QuietRouters { sessions },
      Planner = drain.new_planner(Network.new(routers, sites)) {
    drain.scope(() => {
      ids = plans.filter_map(plan => drain.plan(plan) catch :strands(_) { none })
      drains = ids.map(id => drain.wait(id))
      for id in ids { drain.restore(id, stable_for: 200ms) }
      restores = ids.map(id => drain.wait(id))
      (
        drains.count(outcome => outcome == :closed(:below_threshold)),
        restores.count(outcome => outcome == :restored([])),
        postpone_tomorrow(plans),
      )
    })
  }

  Console.print(
    "of {window_count} windows, {closed} closed, {restored} were restored and {postponed} postponed"
  )
  if closed == window_count / 2 and restored == closed and postponed == closed { 0 } else { 1 }
}
