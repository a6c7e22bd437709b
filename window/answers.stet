// What a router's answer to each command means for its window.
part of window

// `retag` is a restore's tag.
internal type Command = tag | close | retag | open | untag

internal type Answer =
  | done
  | failed(Text)  // The router has finished with the command, and may have applied part of it.
  | lost          // None came, so the command may still arrive.
  | cut_off       // The same, but because the tool was stopped, which is no fault of the router's.

const no_answer = "the router didn't answer"

internal fn Window.note_command(edit self) { @unanswered += 1 }

internal fn Window.note_answer(edit self, command: Command, answer: Answer, tick: Int) {
  claim @unanswered == old @unanswered - if answer is :done | :failed(_) { 1 } else { 0 }

  // Only a `:done` moves the window on, and only past the step that sent the command.
  claim if @stage != old @stage and @stage is not :ended(_) {
    answer is :done
      and (command, @stage) is (:tag, :tagged)
        | (:retag, :restoring(:tagged))
        | (:open, :restoring(:watching))
  }

  claim (@stage is :ended(:closed(_)))
    == (old @stage is :ended(:closed(_))
      or (old @stage is :closing(_) and command is :close and answer is :done))

  claim @reserved == old @reserved or (command is :untag and answer is :done)
  claim if old @is_in_doubt and not @is_in_doubt {
    (command, answer) is (:tag | :open, :done | :failed(_)) | (:close, :done)
  }

  // Any other answer ends it.
  claim answer is :done or command is :untag or @stage is :ended(_)

  if answer is :done | :failed(_) { @unanswered -= 1 }
  match (command, answer) {
    (:tag, :done) => @confirm_tag()
    (:tag, :failed(reason)) => @reject_tag(reason)
    (:tag, :lost) => @end(:tag_failed(no_answer))

    // A close that fails stays in doubt, since it may have taken some of the sessions down.
    (:close, :done) => @confirm_close()
    (:close, :failed(reason)) => @end(:close_failed(reason))
    (:close, :lost) => @end(:close_failed(no_answer))

    (:retag, :done) => @confirm_retag()
    (:retag, :failed(reason)) => @end(:restore_failed(:tag_failed(reason)))
    (:retag, :lost) => @end(:restore_failed(:tag_failed(no_answer)))

    (:open, :done) => @confirm_open()
    (:open, :failed(reason)) => @reject_open(reason)
    (:open, :lost) => @end(:restore_failed(:open_failed(no_answer)))

    (:tag | :close | :retag | :open, :cut_off) => @end(:interrupted)

    // The window has its outcome already, and just keeps its sessions if the untag isn't confirmed.
    (:untag, :done) => @confirm_untag(tick)
    (:untag, :failed(_) | :lost | :cut_off) => {}
  }
}

fn Window.confirm_tag(edit self) {
  claim (@stage is :tagged) == (old @stage is :tagging | :tagged)

  @is_in_doubt = false
  if @stage is :tagging { @stage = :tagged }
}

fn Window.reject_tag(edit self, take reason: Text) {
  @is_in_doubt = false
  @end(:tag_failed(reason))
}

fn Window.confirm_close(edit self) {
  claim if old @stage is :closing(why) {
    @stage is :ended(:closed(reported)) and reported == why and not @is_in_doubt
  } else {
    identical(self, old self)
  }

  if @stage is :closing(why) {
    @stage = :ended(:closed(why))
    @is_in_doubt = false
  }
}

fn Window.confirm_retag(edit self) {
  if @stage is :restoring(:tagging) { @stage = :restoring(:tagged) }
}

fn Window.confirm_open(edit self) {
  @is_in_doubt = false
  if @stage is :restoring(:opening) { @stage = :restoring(:watching) }
}

fn Window.reject_open(edit self, take reason: Text) {
  @is_in_doubt = false
  @end(:restore_failed(:open_failed(reason)))
}

// Gives up the sessions, unless a command that got no answer could still arrive after the untag.
fn Window.confirm_untag(edit self, release: Int) {
  spec is_released = (old self).may_be_tagged()
    and old @stage is :ended(_)
    and not old @is_in_doubt
    and old @unanswered == 0

  claim @may_be_tagged() == ((old self).may_be_tagged() and not is_released)
  claim @moved_at == if is_released { release } else { old @moved_at }
  claim @released_at
    == if is_released and @close_sent_at is not none {
      some(old @released_at else release)
    } else {
      old @released_at
    }

  if not @should_untag() or @is_in_doubt or @unanswered != 0 { return }
  @reserved = []
  @moved_at = release
  if @close_sent_at is not none { @released_at = @released_at else release }
}

// Takes the engineer's word that the router has finished with the commands that got no answer.
internal fn Window.write_off(edit self) fails CannotSettle {
  if @stage is not :ended(_) { fail :not_ended }

  // Once a command has gone unanswered, all that's left of the round is to wait on an untag.
  if @is_busy and @unanswered != 0 { fail :command_under_way }
  @unanswered = 0
}
