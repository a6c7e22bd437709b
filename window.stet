// One maintenance window, and the order that its steps have to keep. A step asks its `begin_`
// method before it touches a router, and does nothing if the answer is false.

part window/answers, window/postponing, window/restoring

import ./network { Session }
import ./plans { Plan, Refusal }
import ./stability { Listing, Watch }
import ./stranding { Stranding }
import ./traffic { Measurement }

// Why the wait ended.
pub type Drained = below_threshold | deadline_passed

pub type Outcome =
  | closed(Drained)
  | canceled
  | refused(Refusal)  // The network changed after the window was planned.
  | tag_failed(Text)
  | close_failed(Text)    // Some of the sessions may be closed.
  | interrupted           // The tool was stopped, or its provider of Routers panicked.
  | restored(List<Text>)  // The plan's sessions that were left down.
  | restore_canceled
  | restore_failed(RestoreFailure)

Outcome is Shown {
  fn text(self) -> Text {
    match self {
      :closed(:below_threshold) => "closed once traffic had drained"
      :closed(:deadline_passed) => "closed at the deadline"
      :canceled => "canceled"
      :refused(why) => "called off: {why}"
      :tag_failed(reason) => "tagging failed: {reason}"
      :close_failed(reason) => "closing failed: {reason}"
      :interrupted => "interrupted"
      :restored([]) => "restored"
      :restored(down) => "restored, but left {down.join(" and ")} down"
      :restore_canceled => "restore canceled"
      :restore_failed(why) => "restore failed: {why}"
    }
  }
}

// Why `settle` changed nothing.
pub type CannotSettle = not_ended | command_under_way

CannotSettle is Shown {
  fn text(self) -> Text {
    match self {
      :not_ended => "the window hasn't ended"
      :command_under_way => "one of the window's commands is under way"
    }
  }
}

pub type Stage =
  | planned
  | tagging
  | tagged
  | waiting
  | drained(Drained)
  | closing(Drained)
  | ended(Outcome)
  | restoring(RestoreStep)  // An ended window comes here for each restore, and then ends again.

// How far the drain has come.
internal spec fn rank(stage: Stage) -> Int {
  match stage {
    :planned => 0
    :tagging => 1
    :tagged => 2
    :waiting => 3
    :drained(_) => 4
    :closing(_) => 5
    :ended(_) | :restoring(_) => 6
  }
}

internal type Window {
  internal readonly plan: Plan,
  internal readonly stage: Stage = :planned,
  internal readonly load: Int? = none,  // The latest that was measured.
  // When the current run of polls below the threshold began to measure.
  internal readonly quiet_since: MonotonicTime? = none,
  // What each poll of the wait gave.
  internal readonly polls: ProofOnly<List<Measurement?>> = proof_only([]),
  // The plan's sessions that were listed as up at the start.
  internal readonly was_up: List<Text> = [],
  // The sessions that may have its tag. No other window takes them, or relies on them.
  internal readonly reserved: List<Text> = [],
  // How many of its commands are under way, or got no answer and haven't been written off. Any of
  // them may still arrive, so the sessions stay reserved until there are none.
  internal readonly unanswered: Int = 0,
  // The drain's tag, its close or an open was sent, and may still be on its way or half done. After
  // a close or an open that keeps the tags on. `unanswered` can't tell: a close that fails has been
  // answered and is still in doubt, and an untag with no answer is no reason not to send another.
  internal readonly is_in_doubt: Bool = false,
  // When it sent its close, in the schedule's ticks.
  internal readonly close_sent_at: Int? = none,
  // The tick at which it first gave up sessions that it may have closed.
  internal readonly released_at: Int? = none,
  // The latest tick at which it began the drain's tag or close, or gave up sessions.
  internal readonly moved_at: Int = 0,
  // A round is one stretch in the background: the drain, a restore, or the untag that a cancel asks
  // for. The window is busy until its round is finished, so also while an ended one tries to untag.
  internal readonly is_busy: Bool = true,
  internal readonly round: Int = 0,            // The number of the latest.
  internal readonly restore: Restore? = none,  // The latest that was accepted.
}
  // No stage of the drain comes twice, and so none of its steps begins twice.
  claim every method { rank(@stage) >= rank(old @stage) }

  // Its plan only changes by being postponed, and never once a step has begun.
  claim every method except [postpone] { identical(@plan, old @plan) }
  claim every method { old @stage is :planned or identical(@plan, old @plan) }

  // The sessions stay reserved from before they're tagged until the window has ended.
  claim @stage is :planned | :ended(_) or @may_be_tagged()

  // It only reserves its own sessions, and has them all until its first untag is confirmed.
  claim not @plan.sessions.is_empty()
  claim every neighbor in @reserved { @plan.sessions.has(neighbor) }
  claim if @may_be_tagged() and @released_at is none { @reserved == @plan.sessions }
  claim every neighbor in @was_up { @plan.sessions.has(neighbor) }
  claim every method except [begin_tag] { @was_up == old @was_up }

  // Its release is recorded once it has sent a close and untagged, even if a restore tags again.
  claim (@released_at is not none) == (@close_sent_at is not none and not @may_be_tagged())
    or (@released_at is not none and @restore is not none)
  claim if @restore is not none { @close_sent_at is not none }

  // An outcome is final, until a restore is accepted.
  claim every method except [begin_restore] {
    if old @stage is :ended(_) { identical(@stage, old @stage) }
  }

  // The only way to the teardown is through every stage before it.
  claim every method { @stage is :ended(_) or rank(@stage) <= rank(old @stage) + 1 }

  // Only the router's word counts as tagging, and only a poll can end the wait. Here and below,
  // the claims of `note_answer` say which answer it takes.
  claim every method except [note_answer, confirm_tag] {
    if @stage is :tagged { old @stage is :tagged }
  }
  claim every method except [poll] {
    if @stage is :drained(_) { old @stage is :drained(_) }
  }

  // Traffic is only said to have drained if it was measured below the threshold for long enough.
  claim if says_drained(@stage) {
    @quiet_since is some(since)
      and @polls.last() is some(some(latest))
      and latest.until - since >= @plan.quiet_for
  }
  claim if @quiet_since is some(since) { is_quiet_since(since, @polls, @plan.threshold) }
  claim every method except [poll] { @polls == old @polls and @quiet_since == old @quiet_since }

  // The sessions are only taken to be closed once the router has said so.
  claim every method except [note_answer, confirm_close] {
    if @stage is :ended(:closed(_)) { old @stage is :ended(:closed(_)) }
  }

  // The tags are only taken to be off once the router has said so.
  claim every method except [note_answer, confirm_untag] {
    every neighbor in old @reserved { @reserved.has(neighbor) }
  }

  // A window that never tagged has nothing to untag, and one that has untagged only does again for
  // a restore.
  claim @stage is not :planned or not @may_be_tagged()
  claim every method except [begin_tag, begin_restore] {
    every neighbor in @reserved { (old @reserved).has(neighbor) }
  }

  // A command is in doubt until its router confirms it, or an ended window is canceled or restored.
  claim every method {
    if @stage is :tagging | :closing(_) and rank(@stage) > rank(old @stage) { @is_in_doubt }
  }
  claim every method except [
    note_answer,
    confirm_tag,
    reject_tag,
    confirm_close,
    confirm_open,
    reject_open,
    cancel,
    begin_restore,
  ] {
    if old @is_in_doubt { @is_in_doubt }
  }

  // The sessions aren't given up while a command could still arrive.
  claim every method {
    if (old self).may_be_tagged() and @unanswered != 0 { @may_be_tagged() }
  }
  claim every method except [note_command, note_answer, write_off] {
    @unanswered == old @unanswered
  }

  // A close is never forgotten.
  claim if @stage is :closing(_) | :ended(:closed(_)) { @close_sent_at is not none }
  claim if @close_sent_at is not none { rank(@stage) >= 5 }
  claim every method {
    if old @close_sent_at is not none { @close_sent_at == old @close_sent_at }
  }

  // Whoever waits for its round to finish finds an outcome.
  claim @is_busy or @stage is :ended(_)

  // Once a restore has been accepted, the window never again says that work can begin.
  claim if @restore is not none { rank(@stage) == 6 and @stage is not :ended(:closed(_)) }
  claim if @stage is :restoring(_) { @restore is not none }
  claim every method except [begin_restore] {
    @restore?.watch.sessions == (old @restore)?.watch.sessions
      and @restore?.watch.stable_for == (old @restore)?.watch.stable_for
      and @restore?.to_reopen == (old @restore)?.to_reopen
  }

  // A session that was down at the start is never reopened.
  claim if @restore is some(latest) {
    every neighbor in latest.to_reopen { @was_up.has(neighbor) }
  }

  // What a restore reopens is watched, and what it watches is reserved.
  claim if @stage is :restoring(_) and @restore is some(latest) {
    (every neighbor in latest.to_reopen { latest.watch.sessions.has(neighbor) })
      and every neighbor in latest.watch.sessions { @reserved.has(neighbor) }
  }

  // Only the router's word counts as tagging or opening.
  claim every method except [note_answer, confirm_retag] {
    if @stage is :restoring(:tagged) { old @stage is :restoring(:tagged) }
  }
  claim every method except [note_answer, confirm_open, begin_restore] {
    if @stage is :restoring(:watching) { old @stage is :restoring(:watching) }
  }

  // A restore only succeeds once each session that it watches has stayed up.
  claim if @stage is :ended(:restored(_)) {
    @restore is some(latest)
      and every neighbor in latest.watch.sessions { latest.watch.is_stable(neighbor) }
  }
  claim every method except [begin_restore, note_listing] { identical(@restore, old @restore) }

spec fn says_drained(stage: Stage) -> Bool {
  stage is :drained(:below_threshold)
    | :closing(:below_threshold)
    | :ended(:closed(:below_threshold))
}

// One poll began to measure at `since`, and it and all that followed gave a load below the
// threshold.
spec fn is_quiet_since(since: MonotonicTime, polls: [Measurement?], threshold: Int) -> Bool {
  any first, poll in polls {
    poll is some(opening) and opening.from == since and every index in first..polls.size {
      polls[index] is some(found) and found.load < threshold
    }
  }
}

internal fn Window.new(take plan: Plan) -> Window {
  proved require not plan.sessions.is_empty()
  claim result.plan == plan and result.stage is :planned and result.released_at is none
  claim result.moved_at == 0

  Window { plan }
}

internal fn Window.may_be_tagged(self) -> Bool {
  claim result == any neighbor: Text { @reserved.has(neighbor) }

  not @reserved.is_empty()
}

internal fn Window.reserved_sessions(self) -> List<Session> {
  claim every session: Session { result.has(session) == @has_reserved(session) }

  @reserved.map(neighbor => Session { router: @plan.router, neighbor })
}

internal spec fn Window.has_reserved(self, session: Session) -> Bool {
  session.router == @plan.router and @reserved.has(session.neighbor)
}

// `up` is those of the plan's sessions that are listed as up.
internal fn Window.begin_tag(edit self, now: Moment, take up: List<Text>, tick: Int) -> Bool {
  proved require every neighbor in up { @plan.sessions.has(neighbor) }
  claim result == (old @stage is :planned and now >= @plan.start)
  claim if result { @stage is :tagging and @may_be_tagged() } else { identical(self, old self) }
  claim if result {
    @was_up == up and @reserved == @plan.sessions and @moved_at == tick
  }

  if @stage is not :planned or now < @plan.start { return false }
  @stage = :tagging
  @was_up = up
  @moved_at = tick
  @reserved = @plan.sessions
  @is_in_doubt = true
  true
}

internal fn Window.begin_wait(edit self) -> Bool {
  claim result == (old @stage is :tagged)
  claim if result { @stage is :waiting } else { identical(self, old self) }

  if @stage is not :tagged { return false }
  @stage = :waiting
  true
}

// Takes the result of one poll, which is none if the load couldn't be measured.
internal fn Window.poll(edit self, measured: Measurement?, now: Moment) {
  claim if old @stage is :waiting { @polls == old @polls + [measured] }
  claim if old @stage is :waiting {
    (@stage is :drained(_)) == ((old self).is_drained_by(measured) or now >= @plan.deadline)
  }

  claim if old @stage is :waiting {
    (@stage is :drained(:below_threshold)) == (old self).is_drained_by(measured)
  }

  if @stage is not :waiting { return }
  @polls = proof_only(@polls + [measured])
  if measured is some(found) { @load = found.load }
  if measured is some(found) and found.load < @plan.threshold {
    since = @quiet_since else found.from
    @quiet_since = since
    if found.until - since >= @plan.quiet_for {
      @stage = :drained(:below_threshold)
      return
    }
  } else {
    @quiet_since = none
  }

  if now >= @plan.deadline { @stage = :drained(:deadline_passed) }
}

internal spec fn Window.is_drained_by(self, measured: Measurement?) -> Bool {
  measured is some(found)
    and found.load < @plan.threshold
    and found.until - (@quiet_since else found.from) >= @plan.quiet_for
}

internal fn Window.begin_teardown(edit self, tick: Int) -> Bool {
  claim result == (old @stage is :drained(_))
  claim if old @stage is :drained(why) {
    @stage is :closing(kept) and kept == why and @close_sent_at == tick and @moved_at == tick
  } else {
    identical(self, old self)
  }

  :drained(why) = @stage else return false
  @stage = :closing(why)
  @close_sent_at = tick
  @moved_at = tick
  @is_in_doubt = true
  true
}

// Ends the window early, unless it has ended already.
internal fn Window.end(edit self, take outcome: Outcome) {
  proved require outcome is not :closed(_) | :restored(_)
  claim @stage is :ended(_)

  if @stage is not :ended(_) { @stage = :ended(outcome) }
}

// If a close or an open is in doubt the tags stay on, or traffic could return to a session that
// then goes down, or has only just come up.
internal fn Window.should_untag(self) -> Bool {
  @stage is :ended(_) and @may_be_tagged() and not (@close_sent_at is not none and @is_in_doubt)
}

// Returns true if it has begun a new round, in which the caller has to untag.
internal fn Window.cancel(edit self) -> Bool {
  claim old @stage is :closing(_) | :ended(_) | :restoring(_) or @stage is :ended(:canceled)
  claim if old @stage is :restoring(_) { @stage is :ended(:restore_canceled) }

  // Exactly one task untags: the window's own while it's busy, and otherwise the caller's.
  claim result == (@may_be_tagged() and not old @is_busy)
  claim if result { @is_busy }
  claim if result and @unanswered == 0 { @should_untag() } else { @is_in_doubt == old @is_in_doubt }

  // A close can't be called back.
  if @stage is :closing(_) { return false }
  @end(if @stage is :restoring(_) { :restore_canceled } else { :canceled })
  if @is_busy or not @may_be_tagged() { return false }

  // The router has finished with every command, so an untag can't be overtaken.
  if @unanswered == 0 { @is_in_doubt = false }
  @is_busy = true
  @round += 1
  true
}

// It's safe to repeat, even once a cancel has begun another round.
internal fn Window.finish(edit self, round: Int) {
  claim if round == @round { not @is_busy } else { identical(self, old self) }

  if round != @round { return }
  @end(:interrupted)
  @is_busy = false
}
