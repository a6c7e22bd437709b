// The operator's inventory: its routers, its sites, and the sessions that each uplink needs.
import addr
import net { Host }

pub data Router { name: Text, host: Host }

// A BGP session, as one of its ends sees it. `neighbor` is spelled as that router lists it.
pub data Session { router: Text, neighbor: Text }

// An uplink works while all of its sessions are up. If both of its ends are your own routers, list
// both, since maintenance on either one takes it down.
pub data Uplink { name: Text, sessions: List<Session> }

pub data Site { name: Text, uplinks: List<Uplink> }

pub type Network { pub readonly routers: List<Router>, pub readonly sites: List<Site> }
  // A router's name stands for one host.
  claim every i, router in @routers {
    every other in @routers[..i] { other.name != router.name }
  }

  // Every uplink can go down, so none can make its site look safe forever.
  claim every site in @sites {
    every uplink in site.uplinks { not uplink.sessions.is_empty() }
  }

pub type InvalidNetwork =
  | duplicate_router(Text)
  | unknown_router(Text)
  | uplink_without_sessions(Text)

InvalidNetwork is Shown {
  fn text(self) -> Text {
    match self {
      :duplicate_router(name) => "router {name} has the name or the host of another"
      :unknown_router(name) => "an uplink is on {name}, which isn't one of the routers"
      :uplink_without_sessions(name) => "uplink {name} has no sessions"
    }
  }
}

pub fn Network.new(take routers: List<Router>, take sites: List<Site>) -> Network
    fails InvalidNetwork {
  // No site is left out of the checks.
  claim if succeeds {
    identical(result.routers, routers) and identical(result.sites, sites)
  }

  // With two names for one router, a plan could shed an uplink under the name that no site uses.
  var names = Set<Text>(), hosts = Set<Text>()
  for router in routers {
    if not names.add(router.name) or not hosts.add(normalized(router.host)) {
      fail :duplicate_router(router.name)
    }
  }

  for site in sites {
    for uplink in site.uplinks {
      // Nothing could take such an uplink down, so its site would always look safe.
      if uplink.sessions.is_empty() { fail :uplink_without_sessions(uplink.name) }
      for session in uplink.sessions {
        if not names.has(session.router) { fail :unknown_router(session.router) }
      }
    }
  }

  Network { routers, sites }
}

// Gives every spelling of one DNS name, or of one IP address, the same text.
fn normalized(host: Str) -> Text {
  name = host.lower_ascii().trim_suffix(".")
  (address, zone) = addr.parse_with_zone(name) else return name
  "{address.unmapped()}%{zone else ""}"
}

internal fn Network.host_of(self, router: Str) -> Host? {
  claim (result is not none) == any each in @routers { each.name == router }
  claim every each in @routers {
    if each.name == router { result == each.host }
  }

  @routers.first_where(each => each.name == router)?.host
}

internal spec fn Site.is_on(self, router: Str) -> Bool {
  any uplink in @uplinks {
    any session in uplink.sessions { session.router == router }
  }
}

internal fn Site.router_names(self) -> List<Text> {
  claim every name: Text { result.has(name) == @is_on(name) }

  @uplinks.flat_map(uplink => uplink.sessions.map(session => session.router))
}

internal spec fn Site.needs(self, session: Session) -> Bool {
  any uplink in @uplinks { uplink.sessions.has(session) }
}

internal fn sessions_of(sites: [Site]) -> List<Session> {
  claim every session: Session {
    result.has(session) == any site in sites { site.needs(session) }
  }

  sites.flat_map(site => site.sessions())
}

fn Site.sessions(self) -> List<Session> {
  claim every session: Session { result.has(session) == @needs(session) }

  @uplinks.flat_map(uplink => uplink.sessions)
}
