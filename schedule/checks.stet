// The three checks of a window's uplinks: when it's planned, at its start, and before its close.
part of schedule

// Planning also leaves room for the planned windows that overlap. Those at other times should have
// their sessions back by then, and the checks of a running window find out whether they do.
type Phase = planning | running

internal fn Schedule.add(
  edit self,
  take plan: Plan,
  survey: Survey,
  now: Moment,
  serial: Int,
) -> WindowId fails Refusal {
  claim if succeeds {
    every site in @network.sites { is_safe(site, plan, survey, old @windows) }
  }

  claim succeeds
    == ((old self).allows(plan, survey, :planning, now)
      and lists_all_needed(survey, plan.router, @network.sites))

  // Any other reason comes first.
  claim if fails :unlisted_session(_, _) { @allows(plan, survey, :planning, now) }
  claim if succeeds {
    result.index == (old @windows).size and identical(@windows, old @windows + [Window.new(plan)])
  }

  claim if succeeds { result.serial == serial and @ids == old @ids + [result] }
  claim if fails { identical(self, old self) }
  claim if fails :strands(found) {
    @is_explained_by(found, @network.sites, plan, survey, :planning)
  }

  // A plan isn't refused for the sake of a site that's working, and that it leaves alone.
  claim if fails :strands(found) {
    every stranding in found {
      any site in @network.sites {
        site.name == stranding.site
          and (touches(plan, site) or not is_safe(site, plan, survey, @windows))
      }
    }
  }

  if @refusal(plan, survey, :planning, now) is some(refusal) { fail refusal }
  if @first_unlisted(plan.router, survey) is some(refusal) { fail refusal }
  id = WindowId { index: @windows.size, serial }
  @windows.push(Window.new(plan))
  @ids.push(id)
  id
}

// Returns the first reason why the plan can't be accepted, or can't start.
fn Schedule.refusal(self, plan: Plan, survey: Survey, phase: Phase, now: Moment) -> Refusal? {
  claim (result is none) == @allows(plan, survey, phase, now)
  claim if result is some(:strands(found)) {
    @is_explained_by(found, @network.sites, plan, survey, phase)
  }

  if plan.mistake(now) is some(mistake) { return mistake }
  if @network.host_of(plan.router) is none { return :unknown_router(plan.router) }
  if not survey.answered.has(plan.router) { return :router_unreachable(plan.router) }
  var in_use = @reserved_during(survey)
  if phase is :planning { in_use.add_all(@booked_during(plan)) }
  for session in plan.shed() {
    // A router may accept another spelling of a neighbor, which no uplink would match.
    if not survey.listed.has(session) { return :unknown_session(session.neighbor) }

    // If two windows shared a session, one could remove the other's tag.
    if in_use.has(session) { return :session_reserved(session.neighbor) }
  }

  stranded = @stranded_by(plan, @network.sites, survey, phase)
  if stranded.is_empty() { none } else { :strands(stranded) }
}

fn Schedule.stranded_by(
  self,
  plan: Plan,
  sites: [Site],
  survey: Survey,
  phase: Phase,
) -> List<Stranding> {
  spec is_free = every session: Session {
    if plan.sheds(session) { not is_reserved_during(session, survey, @windows) }
  }

  claim result.is_empty() == every site in sites { has_spare(site, plan, survey, phase, @windows) }
  claim if is_free { @is_explained_by(result, sites, plan, survey, phase) }

  shed = Set.of(plan.shed())
  reserved = @reserved_during(survey).difference(shed)  // A running window's own don't count.
  outlook = Outlook {
    up: survey.up,
    booked: if phase is :planning { @booked_during(plan) } else { Set() },
    reserved_or_handed_over: reserved.union(@handed_over()),
    shed,
  }

  prove every site in sites { is_touched(site, outlook) == touches(plan, site) }
  prove every site in sites {
    keeps_an_uplink(site, outlook) == has_spare(site, plan, survey, phase, @windows)
  }

  prove if is_free {
    every site in sites {
      every session: Session {
        is_available(session, site, outlook) == @is_left(session, site, plan, survey, phase)
      }
    }
  }

  prove if is_free {
    every site in sites {
      every stranding: Stranding {
        if explains(stranding, site, outlook) {
          @has_left(site, stranding.last_uplinks, plan, survey, phase)
        }
      }
    }
  }

  strandings(sites, outlook)
}

// An uplink that the network misspells matches no plan, so its site would go unchecked at the
// close.
fn Schedule.first_unlisted(self, router: Str, survey: Survey) -> Refusal? {
  claim (result is none) == lists_all_needed(survey, router, @network.sites)
  claim result is none | some(:unlisted_session(_, _))

  for site in @network.sites {
    for uplink in site.uplinks {
      missing =
        uplink.sessions.first_where(end => end.router == router and not survey.listed.has(end))
      if missing is some(session) { return :unlisted_session(session, uplink.name) }
    }
  }

  none
}

// Checks the plan again, since the network may have changed, and reserves its sessions. The survey
// was asked for at `woke_at`, and isn't used if the window has been postponed beyond that.
internal fn Schedule.begin_tag(
  edit self,
  id: WindowId,
  survey: Survey,
  woke_at: Moment,
  now: Moment,
) -> Bool {
  spec before = (old @windows)[id.index]

  claim if result {
    every site in @network.sites { is_safe(site, before.plan, survey, old @windows) }
  }

  claim if result {
    before.stage is :planned and @windows[id.index].stage is :tagging
  }

  claim if result {
    every neighbor: Text {
      @windows[id.index].was_up.has(neighbor) == survey.shows_up(before.plan, neighbor)
    }
  }

  claim if result { @windows[id.index].moved_at > old @ticks }
  claim if result {
    before.plan.start <= woke_at and max(woke_at, now) < before.plan.deadline
  }

  claim result
    == (before.stage is :planned
      and before.plan.start <= woke_at
      and (old self).allows(before.plan, survey, :running, max(woke_at, now)))

  // Nothing calls a window off before its start, and only the deadline that it has now counts.
  claim if woke_at < before.plan.start { identical(self, old self) }
  claim if before.stage is :planned
      and @windows[id.index].stage is :ended(:refused(:deadline_passed)) {
    max(woke_at, now) >= before.plan.deadline
  }

  claim changes_only(id, old @windows, @windows)

  if woke_at < @windows[id.index].plan.start { return false }

  // The start has come, even if the clock was set back during the survey.
  time = max(woke_at, now)
  refusal = @refusal(@windows[id.index].plan, survey, :running, time)
  @ticks += 1
  edit window = @windows[id.index]
  if window.stage is :planned and refusal is some(why) { window.end(:refused(why)) }
  window.begin_tag(time, survey.up_among(window.plan), @ticks)
}

// Checks the uplinks once more, since one may have failed during the wait. The close can only harm
// the sites that the plan touches, and the survey covers no others.
internal fn Schedule.begin_teardown(edit self, id: WindowId, survey: Survey) -> Bool {
  spec before = (old @windows)[id.index]

  claim result
    == (before.stage is :drained(_) and every site in @network.sites {
      if touches(before.plan, site) { is_safe(site, before.plan, survey, old @windows) }
    })

  claim if result { @windows[id.index].stage is :closing(_) }
  claim if result { @windows[id.index].moved_at > old @ticks }
  claim if result {
    every other in old @windows {
      if other.close_sent_at is some(earlier) {
        @windows[id.index].close_sent_at is some(own) and earlier < own
      }
    }
  }

  claim changes_only(id, old @windows, @windows)

  plan = @windows[id.index].plan
  stranded = @stranded_by(plan, @touched_sites(plan), survey, :running)
  @ticks += 1
  edit window = @windows[id.index]
  if window.stage is :drained(_) and not stranded.is_empty() {
    window.end(:refused(:strands(stranded)))
  }

  window.begin_teardown(@ticks)
}

// A router is nearby if it's used by a site that the plan touches.
internal type Distance = nearby | distant

internal fn Schedule.routers_at(self, distance: Distance, id: WindowId) -> List<Router> {
  claim every router: Router {
    result.has(router)
      == (@network.routers.has(router)
        and is_nearby(router.name, @windows[id.index].plan, @network.sites)
          == (distance is :nearby))
  }

  nearby = @nearby_names(@windows[id.index].plan)
  @network.routers.filter(router => nearby.has(router.name) == (distance is :nearby))
}

fn Schedule.nearby_names(self, plan: Plan) -> Set<Text> {
  claim every name: Text { result.has(name) == is_nearby(name, plan, @network.sites) }

  var names = Set<Text>()
  for site in @touched_sites(plan) { names.extend(site.router_names()) }
  names
}

fn Schedule.touched_sites(self, plan: Plan) -> List<Site> {
  claim every site: Site {
    result.has(site) == (@network.sites.has(site) and touches(plan, site))
  }

  shed = Set.of(plan.shed())
  @network.sites.filter(site => site.uplinks.any(uplink => needs(uplink, shed)))
}
