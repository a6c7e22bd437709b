// A drain's steps, from its start to its untag.
part of drain

// Woken when a window ends, or finishes a round.
const changes = tasks.Notify.new()

// A sleep doesn't notice that the clock was set, or the machine suspended.
const clock_check_interval = 1m

data Step { run: later fn(WindowId) }

// Each step's time comes when the one before it ends, and the first waits for the window's start.
fn window_steps() -> List<Step> {
  [Step { run: tag }, Step { run: await_drain }, Step { run: tear_down }]
}

// Runs the window's current round in the background. A panic ends only the round, even before its
// first wait, and the window's outcome reports it.
fn start_round(id: WindowId, take body: later fn()) {
  round = Planner.window(id).round

  // A cleanup can be lost if it's stopped in turn, so the end of the run finishes the round too.
  _ = runs.try_start(
    () => {
      _open = OpenRound { id, round }
      body()
    },
    _ => finish(id, round),
  ) catch runs.Panicked(_) {}
}

// Finishes the round when it's dropped, so that those who wait for it are woken even after a panic.
unique type OpenRound { id: WindowId, round: Int } cleanup finish(id, round)

fn finish(id: WindowId, round: Int) {
  Planner.finish(id, round)
  changes.derive(id.index).wake_all()
}

fn run_window(id: WindowId, steps: [Step]) {
  // However its steps turn out, a window ends and then untags.
  claim untag(id) called
  claim before untag(_) { Planner.interrupt(id) called }

  heed_earlier_stop()
  for step in steps {
    if has_ended(id) or tasks.is_canceled() { break }
    step.run(id)
  }

  Planner.interrupt(id)  // Unless it has an outcome already.
  as_cleanup(() => untag(id))
}

fn tag(id: WindowId) {
  claim before Routers.tag(host, neighbors, community) {
    Planner.begin_tag(id) returned true
      and Planner.note_command(id) called
      and is_host_of(id, host)
      and are_sessions_of(id, neighbors)
      and community == "65535:0"
  }

  claim Routers.tag.calls.size <= 1
  claim before Planner.note_answer(noted, command, answer) {
    noted == id
      and command is :tag
      and is_true_answer(answer, Routers.tag returned :done, Routers.tag returned :failed(_))
  }

  // The window may be postponed during the pause, or during the check.
  loop {
    if not pause_until(id, Planner.window(id).plan.start) { return }
    if check_at_start(id) { break }
    if Planner.window(id).stage is not :planned { return }
  }

  sessions = Planner.window(id).plan.sessions
  send(id, :tag, host => match Routers.tag(host, sessions, graceful_shutdown) {
    :done => :done
    :failed(reason) => :failed(reason)
    // Stet only gives this to a task that's been stopped, so here it's what `no_answer` would say.
    // But a rehearsal can set it with no stop, and may rely on the "interrupted" that it then gets.
    :canceled => :cut_off
    else => no_answer()
  })
}

// Returns true if the window may now tag. No router is asked unless its start has come.
fn check_at_start(id: WindowId) -> Bool {
  claim result == (Planner.begin_tag(id) returned true)
  claim before Planner.begin_tag(_, survey, _, _) { is_fresh(survey) }

  // The provider may read the clock too, and only the package's readings count here.
  claim before Planner.begin_tag(_, _, woke_at, now) {
    Clock.now.calls[0].result == some(woke_at) and last Clock.now returned time and time == now
  } except [Routers.neighbors]

  claim take_survey.calls.size <= 1
  claim before take_survey(_, _) { Clock.now.calls.size == 1 } except [Routers.neighbors]
  claim before take_survey(routers, first) {
    Planner.routers_at(:nearby, id) returned routers
      and Planner.routers_at(:distant, id) returned first
  }

  woke_at = Clock.now()
  if woke_at < Planner.window(id).plan.start { return false }

  // Every site is checked, but a spare's answer mustn't grow old waiting for the rest of the
  // network.
  survey = take_survey(Planner.routers_at(:nearby, id), first: Planner.routers_at(:distant, id))
    else return false
  Planner.begin_tag(id, survey, woke_at, Clock.now())
}

fn await_drain(id: WindowId) {
  claim before Routers.counters(host, neighbors) {
    Planner.begin_wait(id) returned true and is_host_of(id, host) and are_sessions_of(id, neighbors)
  }

  // A load comes from the last two polls, so one that failed can't be bridged by an older reading.
  claim before measure(first, second, neighbors) {
    polls = read_counters.calls
    polls.size >= 2
      and identical(polls[polls.size - 2].result, some(some(first)))
      and identical(polls[polls.size - 1].result, some(some(second)))
      and are_sessions_of(id, neighbors)
  }

  // Each reading is reported, so a poll that gives no load can't be left out of a quiet run.
  claim before read_counters(_, _) { read_counters.calls.size <= Planner.poll.calls.size }
  claim before Planner.poll(_, given, _) {
    if given is some(found) {
      last read_counters returned some(reading) and found.until == reading.asked
    }
  }

  claim before Planner.poll(polled, given, _) {
    polled == id and (given is none or last measure returned found and found == given)
  }

  // The provider may read the clock too, and only the package's readings count here.
  claim before Planner.poll(_, _, now) { last Clock.now returned time and time == now } except [
    Routers.counters,
  ]

  if not Planner.begin_wait(id) { return }
  plan = Planner.window(id).plan
  var earlier: Reading? = none
  loop {
    invariant earlier is none or last read_counters returned latest and identical(latest, earlier)

    // A reading at the deadline would only delay the teardown.
    reading = if Clock.now() < plan.deadline { read_counters(id, plan.sessions) } else { none }
    measured = if earlier is some(first) and reading is some(second) {
      measure(first, second, plan.sessions)
    } else {
      none
    }

    Planner.poll(id, measured, Clock.now())
    if Planner.window(id).stage is not :waiting { return }
    if not pause_until(id, plan.deadline, at_most: plan.poll_every) { return }
    earlier = reading
  }
}

fn tear_down(id: WindowId) {
  claim before Routers.close(host, neighbors) {
    Planner.begin_teardown(id) returned true
      and Planner.note_command(id) called
      and is_host_of(id, host)
      and are_sessions_of(id, neighbors)
  }

  claim Routers.close.calls.size <= 1
  claim before Planner.begin_teardown(_, survey) { is_fresh(survey) }
  claim take_survey.calls.size == 1
  claim before take_survey(routers, first) {
    Planner.routers_at(:nearby, id) returned routers and first.is_empty()
  }

  // `:closed` tells the engineer that work can begin, so only the router's word will do.
  claim before Planner.note_answer(noted, command, answer) {
    noted == id
      and command is :close
      and is_true_answer(answer, Routers.close returned :done, Routers.close returned :failed(_))
  }

  claim after Routers.close(_, _) returned :done { Planner.note_answer(id, :close, :done) called }

  survey = take_survey(Planner.routers_at(:nearby, id)) else return
  if not Planner.begin_teardown(id, survey) { return }

  sessions = Planner.window(id).plan.sessions
  send(id, :close, host => match Routers.close(host, sessions) {
    :done => :done
    :failed(reason) => :failed(reason)
    else => no_answer()
  })
}

// Closed sessions are untagged too, so that they carry traffic when they're brought back.
fn untag(id: WindowId) {
  claim before Routers.untag(host, _, community) {
    Planner.note_command(id) called and is_host_of(id, host) and community == "65535:0"
  }

  claim Routers.untag.calls.size <= 1

  // It's sent exactly when an ended window may have tags on, unless they have to outlast a close.
  claim before Routers.untag(_, neighbors, _) {
    last Planner.window(id) returned found and is_due_untag(found) and found.reserved == neighbors
  }

  claim Routers.untag called or last Planner.window(id) returned found and not is_due_untag(found)
  claim before Planner.note_answer(noted, command, answer) {
    noted == id
      and command is :untag
      and is_true_answer(answer, Routers.untag returned :done, Routers.untag returned :failed(_))
  }

  window = Planner.window(id)
  if not window.should_untag() { return }

  send(id, :untag, host => match Routers.untag(host, window.reserved, graceful_shutdown) {
    :done => :done
    :failed(reason) => :failed(reason)
    else => no_answer()
  })
}

spec fn is_due_untag(found: window.Window) -> Bool {
  found.stage is :ended(_)
    and found.may_be_tagged()
    and not (found.close_sent_at is not none and found.is_in_doubt)
}

internal spec fn is_host_of(id: WindowId, host: Host) -> Bool {
  any Planner.host_of(asked) returned found { asked == id and found == host }
}

spec fn are_sessions_of(id: WindowId, neighbors: [Text]) -> Bool {
  any Planner.window(asked) returned found { asked == id and found.plan.sessions == neighbors }
}

// Waits until the clock shows `time`, or `at_most` has really gone by. It returns false at once if
// the window ends or its task is canceled.
fn pause_until(id: WindowId, time: Moment, at_most: Duration = forever) -> Bool {
  began = Clock.monotonic()
  loop {
    left = min(time - Clock.now(), at_most - (Clock.monotonic() - began))
    nap = left.clamp(0s, clock_check_interval)
    if changes.derive(id.index).wait_until(nap, () => has_ended(id)) { return false }
    if tasks.is_canceled() { return false }
    if Clock.now() >= time or Clock.monotonic() - began >= at_most { return true }
  }
}

fn has_ended(id: WindowId) -> Bool { Planner.window(id).stage is :ended(_) }

fn read_counters(id: WindowId, neighbors: [Text]) -> Reading? {
  claim Routers.counters.calls.size == 1
  claim (result is not none) == (Routers.counters returned :counted(_))
  claim if result is some(reading) {
    last Routers.counters(_, neighbors) returned :counted(bytes) and identical(bytes, reading.bytes)
  }

  asked = Clock.monotonic()
  :counted(bytes) = Routers.counters(Planner.host_of(id), neighbors) else return none
  Reading { asked, answered: Clock.monotonic(), bytes }
}
