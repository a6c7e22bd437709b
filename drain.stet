// Takes routers out of service without dropping traffic, and without stranding a site.

pub module

part steps

import net { Host }
import tasks
import ./network
import ./plans
import ./schedule { Schedule, Survey }
import ./window
import ./stranding

pub type Network = network.Network
pub type InvalidNetwork = network.InvalidNetwork
pub type Router = network.Router
pub type Site = network.Site
pub type Uplink = network.Uplink
pub type Session = network.Session
pub type Stranding = stranding.Stranding
pub type Plan = plans.Plan
pub type Refusal = plans.Refusal
pub type Stage = window.Stage
pub type Drained = window.Drained
pub type Outcome = window.Outcome
pub type WindowId = schedule.WindowId

// The well-known community of RFC 8326.
pub const graceful_shutdown = "65535:0"

pub data Neighbor { name: Text, is_up: Bool }

// How the package reaches the routers. The importer provides it, from a shared type. Answer a
// command with `:failed` only if the router has finished with it, and with `:timed_out` if it may
// yet be carried out.
pub port Routers {
  // Lists the router's BGP sessions, whether or not they're up.
  neighbors(router: Host) dials router within 30s -> listed(List<Neighbor>) | failed(Text)

  // Reads the running count of the bytes that each of these neighbors' links has carried.
  counters(router: Host, neighbors: [Text]) dials router within 30s
    -> counted(Map<Text, u64>) | failed(Text)

  // Adds the community to every route that's announced to these neighbors.
  tag(router: Host, neighbors: [Text], community: Str) dials router within 30s
    -> done | failed(Text)

  // Removes the community again. It's no error if a route doesn't have it.
  untag(router: Host, neighbors: [Text], community: Str) dials router within 30s
    -> done | failed(Text)

  // Shuts these sessions down.
  close(router: Host, neighbors: [Text]) dials router within 30s -> done | failed(Text)
}

// Holds the windows. A network should have only one, since two can't see each other's windows.
pub shared port Planner = Schedule

// Returns a provider of Planner. A check of the uplinks asks `max_calls` routers at a time.
pub fn new_planner(take network: Network, max_calls: Int = 64) -> Schedule {
  require max_calls >= 1

  Schedule.new(network, max_calls)
}
