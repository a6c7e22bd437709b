// A network and a plan that several files of tests share.
import drain { Network, Plan, Router, Session, Site, Uplink }
import tasks

// Oslo is on routers a and b, and Rome is on c and d. No site uses the `others`.
pub fn network(others: Size = 0) -> Network {
  names = ["a", "b", "c", "d"].map(name => copy name) + List.filled_by(others, i => "other{i}")
  routers = names.map(name => Router { name, host: "{name}.example.net" })
  Network.new(routers, [site_on("oslo", ["a", "b"]), site_on("rome", ["c", "d"])])
}

pub fn site_on(name: Str, routers: [Str]) -> Site {
  uplinks = routers.map(router => Uplink {
    name: "{name}-{router}",
    sessions: [Session { router, neighbor: name }],
  })

  Site { name, uplinks }
}

// Sheds the router's session with Oslo, starting `from` now.
pub fn plan_on(router: Str, from: Duration = 0s) -> Plan {
  start = Clock.now() + from
  Plan { router, sessions: ["oslo"], start, deadline: start + 30m, threshold: 1_000_000 }
}

pub fn sleep(time: Duration) { expect tasks.sleep(time) is :woke }

// Runs a window until it has closed its sessions and untagged them.
pub fn close(take wanted: Plan) -> drain.WindowId {
  id = drain.plan(wanted)
  expect "{drain.wait(id)}" == "closed once traffic had drained"
  id
}

// Plans a window, and returns the reason if it's refused.
pub fn refusal_of(take wanted: Plan) -> Text? {
  _ = drain.plan(wanted) catch why { return "{why}" }
  none
}
