// The network, the plan and the small steps that the files of tests share.
import drain { Network, Plan, Router, Routers, Session, Site, Uplink }
import runs
import tasks

// Oslo is on routers a and b, and Rome is on c and d. No site uses the `others`.
pub fn network(others: Size = 0) -> Network {
  routers =
    ["a", "b", "c", "d"].map(router_named) + List.filled_by(others, i => router_named("other{i}"))
  Network.new(routers, [site_on("oslo", ["a", "b"]), site_on("rome", ["c", "d"])])
}

pub fn router_named(name: Str) -> Router { Router { name, host: "{name}.example.net" } }

pub fn site_on(name: Str, routers: [Str]) -> Site {
  uplinks = routers.map(router => Uplink {
    name: "{name}-{router}",
    sessions: [Session { router, neighbor: name }],
  })

  Site { name, uplinks }
}

// Sheds the router's session with Oslo, starting `from` now.
pub fn plan_on(router: Str, from: Duration = 0s) -> Plan {
  start = Clock.now() + from
  Plan { router, sessions: ["oslo"], start, deadline: start + 30m, threshold: 1_000_000 }
}

pub fn sleep(time: Duration) { expect tasks.sleep(time) is :woke }

// Has the test run twice, since windows also have to work in a plain `runs.scope`.
pub fn in_either_scope<R: Owned, E>(tool: scope fn() -> R fails E) -> R fails E {
  if each(true, false) { drain.scope(tool) } else { runs.scope(tool) }
}

// Runs one window to its end, in a scope of its own.
pub fn run(take wanted: Plan) -> drain.Outcome { drain.scope(() => drain.wait(drain.plan(wanted))) }

// Runs a window until it has closed its sessions and untagged them.
pub fn close(take wanted: Plan) -> drain.WindowId {
  id = drain.plan(wanted)
  expect "{drain.wait(id)}" == "closed once traffic had drained"
  id
}

// Plans a window, and returns the reason if it's refused.
pub fn refusal_of(take wanted: Plan) -> Text? {
  _ = drain.plan(wanted) catch why { return "{why}" }
  none
}

// Returns the commands that have been sent, in order, `to` one router or else to any.
pub fn commands(to: Str? = none) -> List<Text> {
  sent = Routers.tag.calls.map(call => (call.start_index, call.args.router, "tag"))
    + Routers.close.calls.map(call => (call.start_index, call.args.router, "close"))
    + Routers.open.calls.map(call => (call.start_index, call.args.router, "open"))
    + Routers.untag.calls.map(call => (call.start_index, call.args.router, "untag"))
  sent
    .filter(call => to is none or call.1.cut('.').0 == to)
    .sorted_by(call => call.0)
    .map(call => copy call.2)
}
