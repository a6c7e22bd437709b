// Everything that talks to the routers.
part of drain

// Asks every router for its sessions.
fn take_survey() -> Survey {
  routers = Planner.routers()
  began_at = Planner.release_count()
  answers =
    tasks.map(routers, max_tasks: Planner.max_calls(), router => Routers.neighbors(router.host))

  var survey = Survey { began_at, answered: Set(), listed: Set(), up: Set() }
  for index, router in routers {
    :listed(neighbors) = answers[index] else continue
    survey.answered.add(router.name)
    for neighbor in neighbors {
      session = Session { router: router.name, neighbor: neighbor.name }
      survey.listed.add(session)
      if neighbor.is_up { survey.up.add(session) }
    }
  }

  survey
}
