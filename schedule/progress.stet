// The changes that concern just one window. A step can only reach its window through the Planner
// port, so each is a method of the schedule, whose claims say that it leaves the others alone.
part of schedule

internal fn Schedule.begin_wait(edit self, id: WindowId) -> Bool {
  claim result == ((old @windows)[id.index].stage is :tagged)
  claim if result { @windows[id.index].stage is :waiting }
  claim changes_only(id, old @windows, @windows)

  @windows[id.index].begin_wait()
}

internal fn Schedule.poll(edit self, id: WindowId, measured: Measurement?, now: Moment) {
  spec before = (old @windows)[id.index]

  claim if has_reached(:drained(:below_threshold), old @windows, @windows) {
    before.stage is :waiting
      and @windows[id.index].stage is :drained(_)
      and (before.is_drained_by(measured) or now >= before.plan.deadline)
  }

  claim if before.stage is :waiting { @windows[id.index].polls == before.polls + [measured] }
  claim if before.stage is :waiting and now >= before.plan.deadline {
    @windows[id.index].stage is :drained(_)
  }

  claim changes_only(id, old @windows, @windows)

  @windows[id.index].poll(measured, now)
}

// It takes no outcome, so that a step can't report one of its choosing.
internal fn Schedule.interrupt(edit self, id: WindowId) {
  claim changes_only(id, old @windows, @windows) and @windows[id.index].stage is :ended(_)

  @windows[id.index].end(:interrupted)
}

internal fn Schedule.note_command(edit self, id: WindowId) {
  claim changes_only(id, old @windows, @windows)
  claim @windows[id.index].unanswered == (old @windows)[id.index].unanswered + 1

  @windows[id.index].note_command()
}

internal fn Schedule.note_answer(edit self, id: WindowId, command: Command, answer: Answer) {
  spec before = (old @windows)[id.index]
  spec is_done = answer is :done

  claim changes_only(id, old @windows, @windows)
  claim @windows[id.index].unanswered
    == before.unanswered - if answer is :done | :failed(_) { 1 } else { 0 }

  // Each command is only taken to be carried out on its own `:done`.
  claim if has_reached(:tagged, old @windows, @windows) { command is :tag and is_done }
  claim if has_begun(:tagged, old @windows, @windows) { command is :retag and is_done }
  claim if has_begun(:watching, old @windows, @windows) { command is :open and is_done }
  claim is_closed(@windows[id.index])
    == (is_closed(before) or (before.stage is :closing(_) and command is :close and is_done))

  claim if before.may_be_tagged() and not @windows[id.index].may_be_tagged() {
    command is :untag and is_done and @windows[id.index].moved_at > old @ticks
  }

  claim is_done or command is :untag or @windows[id.index].stage is :ended(_)

  @ticks += 1
  @windows[id.index].note_answer(command, answer, @ticks)
}

internal fn Schedule.write_off(edit self, id: WindowId) fails CannotSettle {
  spec before = (old @windows)[id.index]

  claim changes_only(id, old @windows, @windows)
  claim succeeds == (before.stage is :ended(_) and (not before.is_busy or before.unanswered == 0))
  claim if succeeds { @windows[id.index].unanswered == 0 } else { identical(self, old self) }

  @windows[id.index].write_off()
}

internal fn Schedule.cancel(edit self, id: WindowId) -> Bool {
  spec before = (old @windows)[id.index]

  claim changes_only(id, old @windows, @windows)
  claim before.stage is :closing(_) | :ended(_) | :restoring(_)
    or @windows[id.index].stage is :ended(:canceled)
  claim if before.stage is :restoring(_) { @windows[id.index].stage is :ended(:restore_canceled) }
  claim @windows[id.index].stage is :closing(_) | :ended(_)
  claim result == (before.may_be_tagged() and not before.is_busy)

  @windows[id.index].cancel()
}

internal fn Schedule.finish(edit self, id: WindowId, round: Int) {
  claim changes_only(id, old @windows, @windows)
  claim if round == @windows[id.index].round { not @windows[id.index].is_busy }

  @windows[id.index].finish(round)
}

internal fn Schedule.begin_open(edit self, id: WindowId) -> Bool {
  claim result == ((old @windows)[id.index].stage is :restoring(:tagged))
  claim if result { @windows[id.index].stage is :restoring(:opening) }
  claim changes_only(id, old @windows, @windows)

  @windows[id.index].begin_open()
}

internal fn Schedule.note_listing(
  edit self,
  id: WindowId,
  survey: Survey,
  asked: MonotonicTime,
  answered: MonotonicTime,
  is_last: Bool,
) {
  claim changes_only(id, old @windows, @windows)
  claim Window.note_listing called
  claim before Window.note_listing(_, listing, _) {
    listing.asked == asked and listing.answered == answered and every neighbor: Text {
      listing.up.has(neighbor) == survey.shows_up((old @windows)[id.index].plan, neighbor)
    }
  }

  edit window = @windows[id.index]
  window.note_listing(
    Listing { asked, answered, up: Set.of(survey.up_among(window.plan)) },
    is_last,
  )
}
