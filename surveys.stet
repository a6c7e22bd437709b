// Asks routers to list their sessions, and sums up what they said.
import tasks
import ./drain { Planner, Routers, is_host_of }
import ./network { Router, Session }
import ./plans { Plan }
import ./schedule { WindowId }

// What the routers said of their sessions. A router that didn't answer has none that are up.
internal data Survey {
  began_at: Int,  // The schedule's tick, before any router was asked.
  answered: Set<Text>,
  listed: Set<Session>,
  up: Set<Session>,
}

// Returns those of the plan's sessions that are up, in the plan's order.
internal fn Survey.up_among(self, plan: Plan) -> List<Text> {
  claim every neighbor: Text { result.has(neighbor) == @shows_up(plan, neighbor) }

  plan.sessions.filter(neighbor => @up.has(Session { router: plan.router, neighbor }))
}

// Returns those that are listed, but aren't up.
internal fn Survey.down_among(self, plan: Plan) -> List<Text> {
  claim every neighbor: Text { result.has(neighbor) == @shows_down(plan, neighbor) }

  plan.sessions.filter(neighbor => {
    session = Session { router: plan.router, neighbor }
    @listed.has(session) and not @up.has(session)
  })
}

internal spec fn Survey.shows_up(self, plan: Plan, neighbor: Text) -> Bool {
  plan.sessions.has(neighbor) and @up.has(Session { router: plan.router, neighbor })
}

internal spec fn Survey.shows_down(self, plan: Plan, neighbor: Text) -> Bool {
  session = Session { router: plan.router, neighbor }
  plan.sessions.has(neighbor) and @listed.has(session) and not @up.has(session)
}

internal spec fn Survey.lists_any(self, plan: Plan) -> Bool {
  any session: Session { plan.sheds(session) and @listed.has(session) }
}

// Asks the routers in `first` for their sessions, and once they're done, the `routers`. Returns
// none if the task was stopped, since healthy routers would then count as down.
internal fn take_survey(routers: [Router], first: [Router] = []) -> Survey? {
  // Each router is judged by its own answer, given during this survey.
  claim if result is some(taken) {
    last survey_from returned survey and identical(survey, taken)
  }

  claim before survey_from(listed, answers, _) {
    listed == first + routers and every index, router in listed {
      any Routers.neighbors(host) returned answer {
        host == router.host and identical(answer, answers[index])
      }
    }
  }

  // The answers of `routers` wait for no other router.
  claim never uses Routers.neighbors except [list_sessions]
  claim before list_sessions(_) { survey_from never called }
  claim before survey_from(_, answers, _) {
    last list_sessions(asked) returned latest
      and asked == routers
      and identical(answers[first.size..], latest)
  }

  // Counted any later, a release during the survey would be missed.
  claim before Routers.neighbors(_) { Planner.current_tick called }
  claim Planner.current_tick.calls.size == 1
  claim if result is some(taken) { Planner.current_tick returned taken.began_at }

  began_at = Planner.current_tick()
  first_answers = list_sessions(first)
  last_answers = list_sessions(routers)
  if tasks.is_canceled() { return none }
  survey_from(first + routers, first_answers + last_answers, began_at)
}

internal spec fn is_fresh(survey: Survey) -> Bool {
  last take_survey returned taken and identical(taken, some(survey))
}

// Asks the plan's router for its sessions, and no other.
internal fn survey_router(id: WindowId) -> Survey? {
  claim take_survey.calls.size == 1
  claim last take_survey returned taken and identical(taken, result)
  claim before take_survey(routers, first) {
    first.is_empty()
      and routers is [router]
      and is_host_of(id, router.host)
      and last Planner.window(id) returned found
      and found.plan.router == router.name
  }

  take_survey([Router { name: Planner.window(id).plan.router, host: Planner.host_of(id) }])
}

fn list_sessions(routers: [Router]) -> List<Routers.neighbors> {
  claim before Routers.neighbors(host) { routers.any(router => router.host == host) }
  claim result.size == routers.size and every index, router in routers {
    any Routers.neighbors(host) returned answer {
      host == router.host and identical(answer, result[index])
    }
  }

  tasks.map(routers, max_tasks: Planner.max_calls(), router => Routers.neighbors(router.host))
}

fn survey_from(routers: [Router], answers: [Routers.neighbors], began_at: Int) -> Survey {
  proved require answers.size == routers.size
  claim result.began_at == began_at
  claim every session in result.up {
    any index, router in routers {
      router.name == session.router and lists_as_up(answers[index], session.neighbor)
    }
  }

  // A restore tags what's listed and isn't up, so that has to be the router's word too.
  claim every session in result.listed {
    result.up.has(session) or is_listed_down(session, routers, answers)
  }

  var survey = Survey { began_at, answered: Set(), listed: Set(), up: Set() }
  for index, router in routers {
    :listed(neighbors) = answers[index] else continue
    survey.answered.add(router.name)

    // If a neighbor is listed twice, there's no telling which entry an uplink needs.
    var down = Set<Text>()
    for neighbor in neighbors {
      if not neighbor.is_up { down.add(neighbor.name) }
    }

    prove every neighbor in neighbors { neighbor.is_up or down.has(neighbor.name) }
    prove every name in down { lists_as_down(answers[index], name) }

    for neighbor in neighbors {
      session = Session { router: router.name, neighbor: neighbor.name }
      survey.listed.add(session)
      if not down.has(neighbor.name) { survey.up.add(session) }
    }
  }

  survey
}

spec fn lists_as_up(answer: Routers.neighbors, name: Str) -> Bool {
  answer is :listed(neighbors)
    and any neighbor in neighbors { neighbor.name == name }
    and every neighbor in neighbors {
      if neighbor.name == name { neighbor.is_up }
    }
}

spec fn is_listed_down(session: Session, routers: [Router], answers: [Routers.neighbors]) -> Bool {
  any index, router in routers {
    router.name == session.router
      and index < answers.size
      and lists_as_down(answers[index], session.neighbor)
  }
}

spec fn lists_as_down(answer: Routers.neighbors, name: Str) -> Bool {
  answer is :listed(neighbors)
    and any neighbor in neighbors { neighbor.name == name and not neighbor.is_up }
}
