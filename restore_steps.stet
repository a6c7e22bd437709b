// A restore's steps. Each does nothing unless the window has come to it.
part of drain

fn run_restore(id: WindowId, give_up_after: Duration) {
  claim Routers.tag.calls.size <= 1 and Routers.open.calls.size <= 1
  claim never uses Routers.close
  claim before untag(_) { Planner.interrupt(id) called }

  heed_earlier_stop()
  if not tasks.is_canceled() { retag(id) }
  if not tasks.is_canceled() { reopen(id) }
  await_stable(id, give_up_after)
  Planner.interrupt(id)  // Unless it has an outcome already.

  // A restore that failed leaves the tags on, so that an unsteady session draws no traffic.
  if Planner.window(id).stage is not :ended(:restore_failed(_)) { as_cleanup(() => untag(id)) }
}

fn retag(id: WindowId) {
  claim before Routers.tag(host, neighbors, community) {
    Planner.note_command(id) called
      and is_host_of(id, host)
      and community == "65535:0"
      and last Planner.window(id) returned found
      and found.stage is :restoring(:tagging)
      and found.restore is some(begun)
      and begun.to_reopen == neighbors
  }

  claim Routers.tag.calls.size <= 1
  claim before Planner.note_answer(noted, command, answer) {
    noted == id
      and command is :retag
      and is_true_answer(answer, Routers.tag returned :done, Routers.tag returned :failed(_))
  }

  window = Planner.window(id)
  if window.stage is not :restoring(:tagging) { return }

  send(id, :retag, host => match Routers.tag(host, window.to_reopen(), graceful_shutdown) {
    :done => :done
    :failed(reason) => :failed(reason)
    else => no_answer()
  })
}

fn reopen(id: WindowId) {
  claim before Routers.open(host, neighbors) {
    Planner.begin_open(id) returned true
      and Planner.note_command(id) called
      and is_host_of(id, host)
      and last Planner.window(id) returned found
      and found.restore is some(begun)
      and begun.to_reopen == neighbors
  }

  claim Routers.open.calls.size <= 1
  claim before Planner.note_answer(noted, command, answer) {
    noted == id
      and command is :open
      and is_true_answer(answer, Routers.open returned :done, Routers.open returned :failed(_))
  }

  if not Planner.begin_open(id) { return }

  sessions = Planner.window(id).to_reopen()
  send(id, :open, host => match Routers.open(host, sessions) {
    :done => :done
    :failed(reason) => :failed(reason)
    else => no_answer()
  })
}

fn await_stable(id: WindowId, give_up_after: Duration) {
  // Each listing is reported, so one that failed can't be left out of a session's run.
  claim before survey_router(surveyed) {
    surveyed == id and survey_router.calls.size <= Planner.note_listing.calls.size
  }

  claim before Planner.note_listing(noted, survey, _, _, _) {
    noted == id and last survey_router returned taken and identical(taken, some(survey))
  }

  poll_every = Planner.window(id).plan.poll_every
  var first_asked: MonotonicTime? = none
  while Planner.window(id).stage is :restoring(:watching) and not tasks.is_canceled() {
    asked = Clock.monotonic()
    began = first_asked else asked
    first_asked = began
    survey = survey_router(id) else return
    answered = Clock.monotonic()
    Planner.note_listing(id, survey, asked, answered, asked - began >= give_up_after)

    pause = (give_up_after - (answered - began)).clamp(0s, poll_every)
    _ = changes.derive(id.index).wait_until(pause, () => has_ended(id))
  }
}
