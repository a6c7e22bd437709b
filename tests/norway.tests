// A network in which each router serves two sites, so that one plan can touch both.
import drain { Network, Plan, Router }
import ./helpers { plan_on, site_on }

pub const north = Router { name: "north", host: "north.example.net" }
pub const south = Router { name: "south", host: "south.example.net" }

// Oslo and Bergen each have one uplink on north, and one on south.
pub fn norway() -> Network {
  Network.new([north, south], ["oslo", "bergen"].map(site => site_on(site, ["north", "south"])))
}

// Sheds the router's sessions with both sites, `from` now `until` the deadline.
pub fn both_sites_on(router: Str, from: Duration = 1h, until: Duration = 2h) -> Plan {
  Plan {
    ..plan_on(router, from),
    sessions: ["oslo", "bergen"],
    deadline: Clock.now() + until,
    threshold: 1000,
  }
}
