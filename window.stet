// One maintenance window, and the order that its steps have to keep. A step asks its `begin_`
// method before it touches a router, and does nothing if the answer is false.
import ./plans { Plan, Refusal }

// Why the wait ended.
pub type Drained = below_threshold | deadline_passed

pub type Outcome =
  | closed(Drained)
  | canceled
  | refused(Refusal)  // The network changed after the window was planned.
  | tag_failed(Text)
  | close_failed(Text)  // Some of the sessions may be closed.
  | interrupted         // The tool was stopped, or its provider of Routers panicked.

pub type Stage =
  | planned
  | tagging
  | tagged
  | waiting
  | drained(Drained)
  | closing(Drained)
  | ended(Outcome)

internal spec fn rank(stage: Stage) -> Int {
  match stage {
    :planned => 0
    :tagging => 1
    :tagged => 2
    :waiting => 3
    :drained(_) => 4
    :closing(_) => 5
    :ended(_) => 6
  }
}

internal type Window {
  internal readonly plan: Plan,
  internal readonly stage: Stage = :planned,
  internal readonly load: Int? = none,  // From the latest poll.
  // While this is true, the window's sessions are reserved, and no other window relies on them.
  internal readonly may_be_tagged: Bool = false,
}
  // No stage comes twice, and so no step begins twice.
  claim every method {
    rank(@stage) >= rank(old @stage) and identical(@plan, old @plan)
  }

  // The sessions stay reserved from before they're tagged until the window has ended.
  claim @stage is :planned | :ended(_) or @may_be_tagged

  // An outcome is final.
  claim every method {
    if old @stage is :ended(_) { identical(@stage, old @stage) }
  }

  // The only way to the teardown is through every stage before it.
  claim every method { @stage is :ended(_) or rank(@stage) <= rank(old @stage) + 1 }

  // Only the router's word counts as tagging, and only a poll can end the wait.
  claim every method except [confirm_tag] {
    if @stage is :tagged { old @stage is :tagged }
  }
  claim every method except [poll] {
    if @stage is :drained(_) { old @stage is :drained(_) }
  }

internal fn Window.new(take plan: Plan) -> Window { Window { plan } }

internal fn Window.begin_tag(edit self, now: Moment) -> Bool {
  claim result == (old @stage is :planned and now >= @plan.start)
  claim if result { @stage is :tagging and @may_be_tagged } else { identical(self, old self) }

  if @stage is not :planned or now < @plan.start { return false }
  @stage = :tagging
  @may_be_tagged = true
  true
}

internal fn Window.confirm_tag(edit self) {
  claim if @stage is :tagged { old @stage is :tagging | :tagged }

  if @stage is :tagging { @stage = :tagged }
}

internal fn Window.begin_wait(edit self) -> Bool {
  claim result == (old @stage is :tagged)
  claim if result { @stage is :waiting } else { identical(self, old self) }

  if @stage is not :tagged { return false }
  @stage = :waiting
  true
}

// Takes the result of one poll, which is none if the load couldn't be measured.
internal fn Window.poll(edit self, load: Int?, now: Moment) {
  claim if old @stage is :waiting {
    (@stage is :drained(_))
      == ((load is some(bits) and bits < @plan.threshold) or now >= @plan.deadline)
  }

  if @stage is not :waiting { return }
  @load = load
  if load is some(bits) and bits < @plan.threshold {
    @stage = :drained(:below_threshold)
  } else if now >= @plan.deadline {
    @stage = :drained(:deadline_passed)
  }
}

internal fn Window.begin_teardown(edit self) -> Bool {
  claim result == (old @stage is :drained(_))
  claim if result { @stage is :closing(_) } else { identical(self, old self) }

  :drained(why) = @stage else return false
  @stage = :closing(why)
  true
}

internal fn Window.confirm_close(edit self) {
  if @stage is :closing(why) { @stage = :ended(:closed(why)) }
}

// Ends the window early, unless it has ended already.
internal fn Window.end(edit self, take outcome: Outcome) {
  claim @stage is :ended(_)

  if @stage is not :ended(_) { @stage = :ended(outcome) }
}
