// What an engineer asks for, and the reasons why it can be refused.
import ./network { Session }
import ./stranding { Stranding }

pub data Plan {
  router: Text,
  sessions: List<Text>,  // The neighbors to shed, spelled as the router lists them.
  start: Moment,
  deadline: Moment,  // When the sessions are closed even if traffic hasn't drained.
  threshold: Int,    // In bits per second, for all of the sessions together.
  poll_every: Duration = 30s,
  quiet_for: Duration = 2m,  // How long the load has to stay below the threshold.
}

pub type Refusal =
  | strands(List<Stranding>)
  | unknown_router(Text)
  | router_unreachable(Text)
  | unknown_session(Text)
  | unlisted_session(Session, Text)  // The plan's router doesn't list what this uplink needs.
  | session_reserved(Text)
  | no_sessions
  | repeated_session(Text)
  | deadline_not_after_start
  | deadline_passed
  | negative_threshold
  | poll_interval_not_positive
  | negative_quiet_time
  | check_interrupted  // The caller's task was canceled, or ran out of time.

Refusal is Shown {
  fn text(self) -> Text {
    match self {
      :strands(sites) => sites.map(site => "{site}").join("; ")
      :unknown_router(name) => "{name} isn't one of the network's routers"
      :router_unreachable(name) => "{name} didn't list its sessions"
      :unknown_session(neighbor) => "the router has no session with {neighbor}"
      :unlisted_session(session, uplink) =>
        "{session.router} doesn't list the session with {session.neighbor}, which {uplink} needs"
      :session_reserved(neighbor) => "another window has reserved the session with {neighbor}"
      :no_sessions => "the plan has no sessions to shed"
      :repeated_session(neighbor) => "the plan lists {neighbor} twice"
      :deadline_not_after_start => "the deadline has to be after the start"
      :deadline_passed => "the deadline has passed"
      :negative_threshold => "the threshold can't be negative"
      :poll_interval_not_positive => "the time between polls has to be more than zero"
      :negative_quiet_time => "the time that traffic has to stay quiet can't be negative"
      :check_interrupted => "the check of the uplinks was interrupted"
    }
  }
}

// Returns what's wrong with the plan itself, whatever state the network is in.
internal fn Plan.mistake(self, now: Moment) -> Refusal? {
  claim (result is none) == @is_sound(now)

  if @sessions.is_empty() { return :no_sessions }

  // A repeated session would count twice toward the load.
  var seen = Set<Text>()
  for neighbor in @sessions {
    if not seen.add(neighbor) { return :repeated_session(neighbor) }
  }

  if @deadline <= @start { return :deadline_not_after_start }
  if @deadline <= now { return :deadline_passed }
  if @threshold < 0 { return :negative_threshold }
  if @poll_every <= 0s { return :poll_interval_not_positive }
  if @quiet_for < 0s { return :negative_quiet_time }
  none
}

internal spec fn Plan.is_sound(self, now: Moment) -> Bool {
  not @sessions.is_empty()
    and (every index, neighbor in @sessions { not @sessions[..index].has(neighbor) })
    and @start < @deadline
    and now < @deadline
    and @threshold >= 0
    and @poll_every > 0s
    and @quiet_for >= 0s
}

internal fn Plan.later_by(take self, delay: Duration) -> Plan {
  Plan { ..self, start: @start + delay, deadline: @deadline + delay }
}

internal spec fn Plan.sheds(self, session: Session) -> Bool {
  session.router == @router and @sessions.has(session.neighbor)
}

internal fn Plan.shed(self) -> List<Session> {
  claim every session: Session { result.has(session) == @sheds(session) }

  @sessions.map(neighbor => Session { router: @router, neighbor })
}

internal fn Plan.sheds_any(self, sessions: Set<Session>) -> Bool {
  claim result == any session: Session { @sheds(session) and sessions.has(session) }

  @shed().any(session => sessions.has(session))
}

// Returns the first of the router's `neighbors` whose session the plan sheds.
internal fn Plan.first_shed(self, router: Str, neighbors: [Text]) -> Text? {
  claim if result is some(neighbor) {
    @sheds(Session { router, neighbor }) and neighbors.has(neighbor)
  } else {
    every session: Session {
      not (@sheds(session) and session.router == router and neighbors.has(session.neighbor))
    }
  }

  if router != @router or neighbors.is_empty() { return none }
  own = Set.of(@sessions)
  neighbors.first_where(neighbor => own.has(neighbor))
}

// Plans that only touch overlap too, since the first may close its sessions as the second starts.
internal fn Plan.overlaps(self, other: Plan) -> Bool {
  @start <= other.deadline and other.start <= @deadline
}
