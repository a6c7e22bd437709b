// Finds the sites that would be left without a working uplink.
import ./network { Session, Site, Uplink }

pub data Stranding {
  site: Text,
  last_uplinks: List<Text>,      // What the plan would take. It's empty if the site has none now.
  reserved_uplinks: List<Text>,  // What other windows have booked, reserved or handed over.
}

Stranding is Shown {
  fn text(self) -> Text {
    loss = match @last_uplinks {
      [] => "{@site} has no working uplink"
      [last] => "{@site} would lose its last working uplink, {last}"
      else => "{@site} would lose its last working uplinks, {@last_uplinks.join(" and ")}"
    }

    if @reserved_uplinks.is_empty() { return loss }
    "{loss} (other windows have reserved {@reserved_uplinks.join(" and ")})"
  }
}

// schedule/sessions.stet says what it means for a session to be booked, reserved or handed over.
internal data Outlook {
  up: Set<Session>,
  booked: Set<Session>,  // By other windows, at some time during the plan.
  // By other windows. One set holds both, which saves a lookup for each site.
  reserved_or_handed_over: Set<Session>,
  shed: Set<Session>,  // By the plan.
}

internal spec fn is_touched(site: Site, outlook: Outlook) -> Bool {
  any uplink in site.uplinks {
    any session in uplink.sessions { outlook.shed.has(session) }
  }
}

// What's only booked is no concern of a plan that leaves the site alone.
internal spec fn is_available(session: Session, site: Site, outlook: Outlook) -> Bool {
  outlook.up.has(session)
    and not outlook.reserved_or_handed_over.has(session)
    and not (outlook.booked.has(session) and is_touched(site, outlook))
}

internal spec fn keeps_an_uplink(site: Site, outlook: Outlook) -> Bool {
  any uplink in site.uplinks {
    every session in uplink.sessions {
      is_available(session, site, outlook) and not outlook.shed.has(session)
    }
  }
}

// It names the site, and just those uplinks that the site has left.
internal spec fn explains(stranding: Stranding, site: Site, outlook: Outlook) -> Bool {
  stranding.site == site.name and not keeps_an_uplink(site, outlook) and every name: Text {
    stranding.last_uplinks.has(name) == any uplink in site.uplinks {
      uplink.name == name
        and every session in uplink.sessions { is_available(session, site, outlook) }
    }
  }
}

internal fn strandings(sites: [Site], outlook: Outlook) -> List<Stranding> {
  claim result.is_empty() == every site in sites { keeps_an_uplink(site, outlook) }

  // Every stranded site is named, and no other is.
  claim result.map(stranding => stranding.site)
    == sites.filter(site => not keeps_an_uplink(site, outlook)).map(site => site.name)

  claim every site in sites {
    keeps_an_uplink(site, outlook) or any stranding in result { stranding.site == site.name }
  }

  claim every stranding in result {
    any site in sites { explains(stranding, site, outlook) }
  }

  var found = List<Stranding>()
  for site in sites {
    if stranding_of(site, outlook) is some(stranding) { found.push(stranding) }
  }

  found
}

fn stranding_of(site: Site, outlook: Outlook) -> Stranding? {
  claim (result is none) == keeps_an_uplink(site, outlook)
  claim if result is some(stranding) { explains(stranding, site, outlook) }

  if site.uplinks.any(
    uplink => is_working(uplink, site, outlook) and not needs(uplink, outlook.shed)
  ) {
    return none
  }

  Stranding {
    site: site.name,
    last_uplinks: site.uplinks
      .filter(uplink => is_working(uplink, site, outlook))
      .map(each => each.name),
    reserved_uplinks: site.uplinks
      .filter(uplink => is_used_by_others(uplink, site, outlook))
      .map(each => each.name),
  }
}

fn is_working(uplink: Uplink, site: Site, outlook: Outlook) -> Bool {
  uplink.sessions.all(session => outlook.up.has(session))
    and not is_used_by_others(uplink, site, outlook)
}

fn is_used_by_others(uplink: Uplink, site: Site, outlook: Outlook) -> Bool {
  needs(uplink, outlook.reserved_or_handed_over)
    or (needs(uplink, outlook.booked) and site.uplinks.any(each => needs(each, outlook.shed)))
}

internal fn needs(uplink: Uplink, sessions: Set<Session>) -> Bool {
  uplink.sessions.any(session => sessions.has(session))
}
