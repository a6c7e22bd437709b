// Whether the other windows, and the router's listing, let one be restored.
part of schedule

// The survey only has to cover the plan's router. Returns false if it has to be taken again.
internal fn Schedule.begin_restore(
  edit self,
  id: WindowId,
  survey: Survey,
  stable_for: Duration,
) -> Bool fails CannotRestore {
  spec before = (old @windows)[id.index]
  spec is_otherwise_allowed =
    (old self).allows_restore(id) and survey.answered.has(before.plan.router)

  // A router that says nothing of the plan's sessions can't cost the window its restore.
  claim succeeds == (is_otherwise_allowed and survey.lists_any(before.plan))
  claim if fails :no_sessions_listed(_) { is_otherwise_allowed }
  claim if succeeds {
    result == not (old self).has_moved_near(before.plan, survey.began_at)
  }

  claim if succeeds and result {
    @windows[id.index].restore is some(begun)
      and begun.watch.stable_for == stable_for
      and every neighbor: Text {
        begun.to_reopen.has(neighbor)
          == (before.was_up.has(neighbor) and survey.shows_down(before.plan, neighbor))
      }
  } else {
    identical(self, old self)
  }

  claim changes_only(id, old @windows, @windows)

  if @restore_refusal(id) is some(why) { fail why }
  plan = @windows[id.index].plan
  if not survey.answered.has(plan.router) { fail :router_unreachable(plan.router) }
  if not plan.sheds_any(survey.listed) { fail :no_sessions_listed(plan.router) }
  if @is_overtaken(survey, plan) { return false }
  up = Set.of(survey.up_among(plan))
  down = Set.of(survey.down_among(plan))
  @windows[id.index].begin_restore(up, down, stable_for)
  true
}

// Returns what keeps the window from being restored, whatever its router lists.
internal fn Schedule.restore_refusal(self, id: WindowId) -> CannotRestore? {
  claim (result is none) == @allows_restore(id)

  window = @windows[id.index]
  if window.restore_refusal() is some(why) { return why }
  for index, other in @windows {
    if index != id.index and objection(other, window) is some(why) { return why }
  }

  none
}

spec fn Schedule.allows_restore(self, id: WindowId) -> Bool {
  window = @windows[id.index]
  window.is_restorable()
    and every index, other in @windows { index == id.index or is_clear_of(other, window) }
}

// Returns why the `other` window stands in the way of this one's restore.
fn objection(other: Window, window: Window) -> CannotRestore? {
  claim (result is none) == is_clear_of(other, window)

  if window.plan.first_shed(other.plan.router, other.reserved) is some(shared) {
    return :session_reserved(shared)
  }

  is_later = (try other.close_sent_at) > (try window.close_sent_at)
  if not is_later or other.restore is not none { return none }
  :closed_since(try window.plan.first_shed(other.plan.router, other.plan.sessions))
}

spec fn is_clear_of(other: Window, window: Window) -> Bool {
  every session: Session {
    if window.plan.sheds(session) {
      not other.has_reserved(session) and not has_closed_since(other, window, session)
    }
  }
}

// The `other` window sent a close for the session after this one did, and has had no restore.
// Unlike a handover, that includes a close that failed, since it may have been half done.
spec fn has_closed_since(other: Window, window: Window, session: Session) -> Bool {
  other.plan.sheds(session)
    and other.close_sent_at is some(later)
    and window.close_sent_at is some(earlier)
    and later > earlier
    and other.restore is none
}

// A session that the survey shows as down may have come up since, and become a site's last uplink.
fn Schedule.is_overtaken(self, survey: Survey, plan: Plan) -> Bool {
  claim result == @has_moved_near(plan, survey.began_at)

  nearby = @nearby_sessions(plan)
  @windows.any(window => window.moved_at > survey.began_at and window.plan.sheds_any(nearby))
}

fn Schedule.nearby_sessions(self, plan: Plan) -> Set<Session> {
  claim every session: Session {
    result.has(session) == is_near(session, plan, @network.sites)
  }

  var sessions = Set.of(plan.shed())
  sessions.extend(sessions_of(@touched_sites(plan)))
  sessions
}

spec fn is_near(session: Session, plan: Plan, sites: [Site]) -> Bool {
  plan.sheds(session) or any site in sites { touches(plan, site) and site.needs(session) }
}

// A window has tagged, closed or given up sessions of the plan, or of a site that it touches.
spec fn Schedule.has_moved_near(self, plan: Plan, since: Int) -> Bool {
  any window in @windows {
    window.moved_at > since and any session: Session {
      window.plan.sheds(session) and is_near(session, plan, @network.sites)
    }
  }
}
