// The ways in which a window can have a session.
part of schedule

// Returns the sessions that started windows have.
fn Schedule.taken(self, survey: Survey) -> Set<Session> {
  claim every session: Session { result.has(session) == is_taken(session, survey, @windows) }

  var sessions = Set<Session>()
  for window in @windows {
    has_just_closed = window.released_at is some(at) and at > survey.began_at
    sessions.extend(if has_just_closed { window.plan.shed() } else { window.reserved_sessions() })
  }

  sessions
}

spec fn is_taken(session: Session, survey: Survey, windows: [Window]) -> Bool {
  any window in windows { has_taken(window, session, survey) }
}

spec fn has_taken(window: Window, session: Session, survey: Survey) -> Bool {
  window.has_reserved(session) or (window.plan.sheds(session) and is_held(window, survey.began_at))
}

// A window that closed its sessions and gave them up during the survey still counts, since the
// survey may have seen them just before they went down.
spec fn is_held(window: Window, survey_began_at: Int) -> Bool {
  if window.released_at is some(at) { at > survey_began_at } else { window.may_be_tagged }
}

// Returns the sessions of the windows that say that they're closed. They're no spare, but unlike
// those that are taken, they can be planned again.
fn Schedule.worked_on(self) -> Set<Session> {
  claim every session: Session { result.has(session) == is_worked_on(session, @windows) }

  var sessions = Set<Session>()
  for window in @windows {
    if window.stage is :ended(:closed(_)) { sessions.extend(window.plan.shed()) }
  }

  sessions
}

// A window says that work can begin on the session, so it may go down at any time.
spec fn is_worked_on(session: Session, windows: [Window]) -> Bool {
  any window in windows { is_closed(window) and window.plan.sheds(session) }
}

// Returns the sessions of the planned windows that overlap `plan`, apart from the one at `besides`.
fn Schedule.due(self, plan: Plan, besides: Size? = none) -> Set<Session> {
  claim every session: Session {
    result.has(session) == is_due(session, plan, @windows, besides)
  }

  var sessions = Set<Session>()
  for index, window in @windows {
    if index != besides and window.stage is :planned and window.plan.overlaps(plan) {
      sessions.extend(window.plan.shed())
    }
  }

  sessions
}

spec fn is_due(session: Session, plan: Plan, windows: [Window], besides: Size?) -> Bool {
  any index, window in windows { index != besides and is_due_to(window, session, plan) }
}

spec fn is_due_to(window: Window, session: Session, plan: Plan) -> Bool {
  window.plan.sheds(session)
    and window.stage is :planned
    and not (window.plan.deadline < plan.start or plan.deadline < window.plan.start)
}
