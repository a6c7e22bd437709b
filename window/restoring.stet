// How an ended window brings its sessions back: it tags them, opens them, and watches them until
// they're stable.
part of window

pub type RestoreStep = tagging | tagged | opening | watching

internal data Restore { to_reopen: List<Text>, watch: Watch }

pub type RestoreFailure =
  | tag_failed(Text)
  | open_failed(Text)     // Some of the sessions may be open.
  | unstable(List<Text>)  // Time ran out for these sessions.

RestoreFailure is Shown {
  fn text(self) -> Text {
    match self {
      :tag_failed(reason) | :open_failed(reason) => reason
      :unstable(sessions) => "{sessions.join(" and ")} didn't stay up"
    }
  }
}

// Why `restore` changed nothing.
pub type CannotRestore =
  | negative_stable_time
  | gives_up_too_soon
  | not_ended
  | never_closed
  | being_restored
  | already_restored
  | command_under_way
  | command_unanswered
  | session_reserved(Text)
  | closed_since(Text)  // A later window sent a close for it, and has had no restore.
  | router_unreachable(Text)
  | check_interrupted         // The caller's task was canceled, or ran out of time.
  | no_sessions_listed(Text)  // This router answered, but may still be booting.

CannotRestore is Shown {
  fn text(self) -> Text {
    match self {
      :negative_stable_time => "the time that sessions have to stay up can't be negative"
      :gives_up_too_soon => "the time to give up after has to be longer than the time to stay up"
      :not_ended => "the window hasn't ended"
      :never_closed => "the window never sent a close"
      :being_restored => "the window is being restored"
      :already_restored => "the window has been restored"
      :command_under_way => "one of the window's commands is under way"
      :command_unanswered => "a command is unanswered, so check the router and settle the window"
      :session_reserved(neighbor) => "another window has reserved the session with {neighbor}"
      :closed_since(neighbor) => "a later window still has the session with {neighbor} out for work"
      :router_unreachable(name) => "{name} didn't list its sessions"
      :check_interrupted => "the check of the sessions was interrupted"
      :no_sessions_listed(name) => "{name} lists none of the window's sessions"
    }
  }
}

// Returns what keeps the window from being restored, whatever the other windows have done.
internal fn Window.restore_refusal(self) -> CannotRestore? {
  claim (result is none) == @is_restorable()

  if @stage is :restoring(_) { return :being_restored }
  :ended(outcome) = @stage else return :not_ended
  if @close_sent_at is none { return :never_closed }
  if outcome is :restored(_) { return :already_restored }
  if @is_busy { return :command_under_way }
  if @unanswered != 0 { return :command_unanswered }
  none
}

internal spec fn Window.is_restorable(self) -> Bool {
  @stage is :ended(outcome)
    and outcome is not :restored(_)
    and @close_sent_at is not none
    and not @is_busy
    and @unanswered == 0
}

// Reserves the sessions to watch, and begins a round. `up` and `down` are what the router now
// lists.
internal fn Window.begin_restore(edit self, up: Set<Text>, down: Set<Text>, stable_for: Duration) {
  proved require @is_restorable()
  claim @restore is some(begun)
    and begun.watch.stable_for == stable_for
    and begun.watch.listings.is_empty()
    and (@stage is :restoring(:tagging)) == not begun.to_reopen.is_empty()

  claim @restore is some(begun) and every neighbor: Text {
    begun.to_reopen.has(neighbor) == (@was_up.has(neighbor) and down.has(neighbor))
      and @reserved.has(neighbor)
        == ((old @reserved).has(neighbor) or begun.to_reopen.has(neighbor))
      and begun.watch.sessions.has(neighbor) == (@was_up.has(neighbor) and @reserved.has(neighbor))
  }

  claim @is_busy

  to_reopen = @was_up.filter(neighbor => down.has(neighbor))
  reserved = Set.of(@reserved + to_reopen)
  @reserved = @plan.sessions.filter(neighbor => reserved.has(neighbor))
  watched = @was_up.filter(neighbor => reserved.has(neighbor))
  @stage = if not to_reopen.is_empty() {
    :restoring(:tagging)
  } else if not watched.is_empty() {
    :restoring(:watching)
  } else {
    :ended(:restored(left_down(@plan, up)))
  }

  @restore = Restore { to_reopen, watch: Watch.new(watched, stable_for) }
  @is_in_doubt = false
  @is_busy = true
  @round += 1
}

fn left_down(plan: Plan, up: Set<Text>) -> List<Text> {
  plan.sessions.filter(neighbor => not up.has(neighbor))
}

internal fn Window.to_reopen(self) -> List<Text> {
  restore = @restore else panic("only a restore reopens sessions")
  restore.to_reopen
}

internal fn Window.begin_open(edit self) -> Bool {
  claim result == (old @stage is :restoring(:tagged))
  claim if result {
    @stage is :restoring(:opening) and @is_in_doubt
  } else {
    identical(self, old self)
  }

  if @stage is not :restoring(:tagged) { return false }
  @stage = :restoring(:opening)
  @is_in_doubt = true
  true
}

// Takes one of the watch's listings. The last one ends the restore, whatever it shows.
internal fn Window.note_listing(edit self, listing: Listing, is_last: Bool) {
  claim if old @stage is :restoring(:watching) {
    old @restore is some(before)
      and @restore is some(after)
      and identical(after.watch.listings, before.watch.listings + [listing])
  } else {
    identical(self, old self)
  }

  if @stage is not :restoring(:watching) { return }
  edit restore = @restore else panic("a window that's being restored has a restore")
  unstable = restore.watch.note(listing)
  if unstable.is_empty() {
    @stage = :ended(:restored(left_down(@plan, listing.up)))
  } else if is_last {
    @stage = :ended(:restore_failed(:unstable(unstable)))
  }
}
