// What the checks are claimed to do: which uplinks count as spares, and what a plan needs.
part of schedule

// The site has an uplink that's up, that the plan leaves alone, and that no window has reserved or
// handed over.
spec fn is_safe(site: Site, plan: Plan, survey: Survey, windows: [Window]) -> Bool {
  any uplink in site.uplinks {
    every session in uplink.sessions {
      survey.up.has(session)
        and not plan.sheds(session)
        and not is_handed_over(session, windows)
        and every other in windows { not has_reserved_during(other, session, survey) }
    }
  }
}

spec fn has_spare(site: Site, plan: Plan, survey: Survey, phase: Phase, windows: [Window]) -> Bool {
  any uplink in site.uplinks {
    every session in uplink.sessions {
      survey.up.has(session)
        and not plan.sheds(session)
        and not is_reserved_during(session, survey, windows)
        and not is_handed_over(session, windows)
        and not (phase is :planning
          and touches(plan, site)
          and is_booked(session, plan, windows, none))
    }
  }
}

// What a plan needs both to be accepted and to start.
spec fn Schedule.allows(self, plan: Plan, survey: Survey, phase: Phase, now: Moment) -> Bool {
  plan.is_sound(now)
    and (any router in @network.routers { router.name == plan.router })
    and survey.answered.has(plan.router)
    and (every session: Session {
      if plan.sheds(session) {
        survey.listed.has(session)
          and not is_reserved_during(session, survey, @windows)
          and not (phase is :planning and is_booked(session, plan, @windows, none))
      }
    })
    and every site in @network.sites { has_spare(site, plan, survey, phase, @windows) }
}

spec fn lists_all_needed(survey: Survey, router: Str, sites: [Site]) -> Bool {
  every site in sites {
    every uplink in site.uplinks {
      every session in uplink.sessions { session.router != router or survey.listed.has(session) }
    }
  }
}

// Each of the sites that has no spare is named, and no other is.
spec fn Schedule.is_explained_by(
  self,
  found: [Stranding],
  sites: [Site],
  plan: Plan,
  survey: Survey,
  phase: Phase,
) -> Bool {
  (every site in sites {
    has_spare(site, plan, survey, phase, @windows)
      or any stranding in found { stranding.site == site.name }
  })
    and every stranding in found {
      any site in sites {
        site.name == stranding.site
          and not has_spare(site, plan, survey, phase, @windows)
          and @has_left(site, stranding.last_uplinks, plan, survey, phase)
      }
    }
}

// These are the site's uplinks that are up, and that no other window has.
spec fn Schedule.has_left(
  self,
  site: Site,
  names: [Text],
  plan: Plan,
  survey: Survey,
  phase: Phase,
) -> Bool {
  every name: Text {
    names.has(name) == any uplink in site.uplinks {
      uplink.name == name
        and every session in uplink.sessions { @is_left(session, site, plan, survey, phase) }
    }
  }
}

spec fn Schedule.is_left(
  self,
  session: Session,
  site: Site,
  plan: Plan,
  survey: Survey,
  phase: Phase,
) -> Bool {
  survey.up.has(session)
    and not is_reserved_during(session, survey, @windows)
    and not is_handed_over(session, @windows)
    and not (phase is :planning
      and touches(plan, site)
      and is_booked(session, plan, @windows, none))
}

spec fn touches(plan: Plan, site: Site) -> Bool {
  any uplink in site.uplinks {
    any session in uplink.sessions { plan.sheds(session) }
  }
}

spec fn is_nearby(router: Str, plan: Plan, sites: [Site]) -> Bool {
  any site in sites { touches(plan, site) and site.is_on(router) }
}
