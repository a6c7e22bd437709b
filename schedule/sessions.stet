// The three ways in which a window can have a session. Each keeps it from being another's spare.
//
// - Booked: the window is only planned. That stands in the way of plans at overlapping times.
// - Reserved: the window may have its tag on it. That lasts until an untag is confirmed.
// - Handed over: the window says that it's closed, so the engineer's work can take the session down
//   at any time. That lasts until a restore is accepted, and the session can still be planned.
//
// The refusals that a user reads call all three "reserved".
part of schedule

// Returns what's booked at some time during `plan`, by any window but the one at `besides`.
fn Schedule.booked_during(self, plan: Plan, besides: Size? = none) -> Set<Session> {
  claim every session: Session {
    result.has(session) == is_booked(session, plan, @windows, besides)
  }

  var sessions = Set<Session>()
  for index, window in @windows {
    if index != besides and window.stage is :planned and window.plan.overlaps(plan) {
      sessions.extend(window.plan.shed())
    }
  }

  sessions
}

spec fn is_booked(session: Session, plan: Plan, windows: [Window], besides: Size?) -> Bool {
  any index, window in windows { index != besides and has_booked(window, session, plan) }
}

spec fn has_booked(window: Window, session: Session, plan: Plan) -> Bool {
  window.plan.sheds(session)
    and window.stage is :planned
    and not (window.plan.deadline < plan.start or plan.deadline < window.plan.start)
}

// Returns what's reserved now, and what a window closed and released during the survey, which may
// have seen those sessions just before they went down.
fn Schedule.reserved_during(self, survey: Survey) -> Set<Session> {
  claim every session: Session {
    result.has(session) == is_reserved_during(session, survey, @windows)
  }

  var sessions = Set<Session>()
  for window in @windows {
    has_just_closed = window.released_at is some(at) and at > survey.began_at
    sessions.extend(if has_just_closed { window.plan.shed() } else { window.reserved_sessions() })
  }

  sessions
}

spec fn is_reserved_during(session: Session, survey: Survey, windows: [Window]) -> Bool {
  any window in windows { has_reserved_during(window, session, survey) }
}

spec fn has_reserved_during(window: Window, session: Session, survey: Survey) -> Bool {
  window.has_reserved(session)
    or (window.plan.sheds(session) and reserves_all_since(window, survey.began_at))
}

// A survey that began at `tick` has to count all of the window's sessions as reserved.
spec fn reserves_all_since(window: Window, tick: Int) -> Bool {
  if window.released_at is some(at) { at > tick } else { window.may_be_tagged() }
}

fn Schedule.handed_over(self) -> Set<Session> {
  claim every session: Session { result.has(session) == is_handed_over(session, @windows) }

  var sessions = Set<Session>()
  for window in @windows {
    if window.stage is :ended(:closed(_)) { sessions.extend(window.plan.shed()) }
  }

  sessions
}

spec fn is_handed_over(session: Session, windows: [Window]) -> Bool {
  any window in windows { is_closed(window) and window.plan.sheds(session) }
}
