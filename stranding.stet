// Finds the sites that would be left without a working uplink.
import ./network { Session, Site, Uplink }

pub data Stranding {
  site: Text,
  last_uplinks: List<Text>,      // What the plan would take. It's empty if the site has none now.
  reserved_uplinks: List<Text>,  // What other windows have taken, or are due to take.
}

Stranding is Shown {
  fn text(self) -> Text {
    loss = match @last_uplinks {
      [] => "{@site} has no working uplink"
      [last] => "{@site} would lose its last working uplink, {last}"
      else => "{@site} would lose its last working uplinks, {@last_uplinks.join(" and ")}"
    }

    if @reserved_uplinks.is_empty() { return loss }
    "{loss} (other windows have reserved {@reserved_uplinks.join(" and ")})"
  }
}

// The sessions that are up, those that other windows have reserved, and those that a plan sheds.
internal data Outlook { up: Set<Session>, reserved: Set<Session>, shed: Set<Session> }

internal spec fn keeps_an_uplink(site: Site, outlook: Outlook) -> Bool {
  any uplink in site.uplinks {
    every session in uplink.sessions {
      outlook.up.has(session)
        and not outlook.reserved.has(session)
        and not outlook.shed.has(session)
    }
  }
}

// It names the site, and just those uplinks that the site has left.
internal spec fn explains(stranding: Stranding, site: Site, outlook: Outlook) -> Bool {
  stranding.site == site.name and not keeps_an_uplink(site, outlook) and every name: Text {
    stranding.last_uplinks.has(name) == any uplink in site.uplinks {
      uplink.name == name and every session in uplink.sessions {
        outlook.up.has(session) and not outlook.reserved.has(session)
      }
    }
  }
}

internal fn strandings(sites: [Site], outlook: Outlook) -> List<Stranding> {
  claim result.is_empty() == every site in sites { keeps_an_uplink(site, outlook) }

  // Every stranded site is named, and no other is.
  claim result.map(stranding => stranding.site)
    == sites.filter(site => not keeps_an_uplink(site, outlook)).map(site => site.name)

  claim every site in sites {
    keeps_an_uplink(site, outlook) or any stranding in result { stranding.site == site.name }
  }

  claim every stranding in result {
    any site in sites { explains(stranding, site, outlook) }
  }

  var found = List<Stranding>()
  for site in sites {
    if stranding_of(site, outlook) is some(stranding) { found.push(stranding) }
  }

  found
}

fn stranding_of(site: Site, outlook: Outlook) -> Stranding? {
  claim (result is none) == keeps_an_uplink(site, outlook)
  claim if result is some(stranding) { explains(stranding, site, outlook) }

  if site.uplinks.any(uplink => is_working(uplink, outlook) and not needs(uplink, outlook.shed)) {
    return none
  }

  Stranding {
    site: site.name,
    last_uplinks: site.uplinks.filter(uplink => is_working(uplink, outlook)).map(each => each.name),
    reserved_uplinks: site.uplinks
      .filter(uplink => needs(uplink, outlook.reserved))
      .map(each => each.name),
  }
}

fn is_working(uplink: Uplink, outlook: Outlook) -> Bool {
  uplink.sessions.all(session => outlook.up.has(session)) and not needs(uplink, outlook.reserved)
}

fn needs(uplink: Uplink, sessions: Set<Session>) -> Bool {
  uplink.sessions.any(session => sessions.has(session))
}
