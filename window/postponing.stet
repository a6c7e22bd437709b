// How a window that has yet to tag is put off until later.
part of window

const max_delay = 24h * 365

// Why `postpone` changed nothing.
pub type CannotPostpone =
  | delay_not_positive
  | delay_too_long
  | already_started
  | already_ended
  | being_restored
  // Another planned window stands in the way at the new times.
  | session_reserved(Text)
  | strands(List<Stranding>)

CannotPostpone is Shown {
  fn text(self) -> Text {
    match self {
      :delay_not_positive => "the delay has to be more than zero"
      :delay_too_long => "the delay can't be more than 365 days"
      :already_started => "the window has already begun to tag its routes"
      :already_ended => "the window has ended"
      :being_restored => "the window is being restored"
      :session_reserved(neighbor) => "{Refusal.session_reserved(neighbor)}"
      :strands(sites) => "{Refusal.strands(sites)}"
    }
  }
}

// Returns what keeps the window from being postponed, whatever other windows are planned.
internal fn Window.postpone_refusal(self, delay: Duration) -> CannotPostpone? {
  claim (result is none) == (@stage is :planned and 0s < delay <= 24h * 365)

  if delay <= 0s { return :delay_not_positive }
  if delay > max_delay { return :delay_too_long }
  match @stage {
    :planned => none
    // Its tag would come before the new start, or else have to be sent a second time.
    :tagging | :tagged | :waiting | :drained(_) | :closing(_) => :already_started
    :ended(_) => :already_ended
    :restoring(_) => :being_restored
  }
}

internal fn Window.postpone(edit self, delay: Duration) {
  proved require @stage is :planned
  claim identical(self, Window { ..old self, plan: (old @plan).later_by(delay) })

  @plan = @plan.later_by(delay)
}
