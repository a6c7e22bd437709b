// All of a network's windows. Each method checks and changes them in one go, so two windows can't
// each count on the uplink that the other is about to take.

pub module

import net { Host }
import ./network { Network, Router, Session, Site, sessions_of }
import ./plans { Plan, Refusal }
import ./stability { Listing }
import ./stranding {
  Outlook, Stranding, explains, is_available, is_touched, keeps_an_uplink, needs, strandings,
}
import ./surveys { Survey }
import ./traffic { Measurement }
import ./window {
  CannotPostpone, CannotRestore, CannotSettle, Outcome, RestoreStep, Stage, Window, rank,
}

// No two windows have the same `serial`, even in different planners.
pub type WindowId { internal index: Size, serial: Int }

WindowId is Equal

pub port type Schedule {
  network: Network,
  call_limit: Int,
  windows: List<Window> = [],
  ids: List<WindowId> = [],  // The one that was given for each window.
  ticks: Int = 0,  // Puts the windows' tags, closes and releases in order, and surveys among them.
}
  claim every method { identical(@network, old @network) }
  claim @ids.size == @windows.size
  claim every method except [add] { @ids == old @ids }

  // No window is dropped or goes back a stage, so none of its steps begins twice.
  claim every method {
    @windows.size >= (old @windows).size
      and every index, before in old @windows { rank(@windows[index].stage) >= rank(before.stage) }
  }

  // A plan only changes by being postponed.
  claim every method except [postpone] {
    every index, before in old @windows {
      index < @windows.size and identical(@windows[index].plan, before.plan)
    }
  }

  // A window moves on only by the method that has the evidence for it.
  claim every method except [confirm_tag] { not has_reached(:tagged, old @windows, @windows) }
  claim every method except [poll] {
    not has_reached(:drained(:below_threshold), old @windows, @windows)
  }
  claim every method except [confirm_close] {
    every index, window in @windows {
      if is_closed(window) {
        index < (old @windows).size and is_closed((old @windows)[index])
      }
    }
  }
  claim every method except [confirm_untag] {
    every index, before in old @windows {
      if before.may_be_tagged { index < @windows.size and @windows[index].may_be_tagged }
    }
  }

  // The same goes for a restore.
  claim every method except [begin_tag] {
    every index, before in old @windows {
      index < @windows.size and @windows[index].was_up == before.was_up
    }
  }
  claim every method except [begin_restore] {
    every index, before in old @windows {
      index < @windows.size and @windows[index].to_reopen == before.to_reopen
    }
  }
  claim every method except [begin_restore, note_listing] {
    every index, before in old @windows {
      index < @windows.size and identical(@windows[index].watch, before.watch)
    }
  }
  claim every method except [confirm_retag] { not has_begun(:tagged, old @windows, @windows) }
  claim every method except [begin_restore, confirm_open] {
    not has_begun(:watching, old @windows, @windows)
  }

  // A window keeps its sessions until each command has been answered or written off.
  claim every method {
    every index, before in old @windows {
      if before.may_be_tagged and before.unanswered != 0 {
        index < @windows.size and @windows[index].may_be_tagged
      }
    }
  }
  claim every method except [note_command, note_answer, write_off] {
    every index, before in old @windows {
      index < @windows.size and @windows[index].unanswered == before.unanswered
    }
  }

  claim every window in @windows {
    if window.has_sent_close { window.closed_at <= @ticks }
  }

  // A move is never forgotten, so a listing that one has overtaken stays out of date.
  claim @ticks >= 0 and every window in @windows { window.moved_at <= @ticks }
  claim every method {
    every index, before in old @windows {
      index < @windows.size and @windows[index].moved_at >= before.moved_at
    }
  }

  // No two windows have a session tagged at once, so neither can remove the other's tag.
  claim every index, window in @windows {
    every other in @windows[..index] { are_apart(window, other) }
  }

  // However they were planned or postponed, no two windows are due to have a session at once.
  claim every index, window in @windows {
    every other in @windows[..index] { not are_double_booked(window, other) }
  }

  // A survey that's under way can't rely on a window's sessions, unless it ended without closing.
  claim every method {
    @ticks >= old @ticks and every index, before in old @windows {
      if index < @windows.size and @windows[index].has_sent_close {
        every began_at: Int {
          if began_at <= old @ticks and is_held(before, began_at) {
            is_held(@windows[index], began_at)
          }
        }
      }
    }
  }

spec fn are_apart(one: Window, other: Window) -> Bool {
  every session: Session {
    not (one.has_reserved(session) and other.has_reserved(session))
  }
}

spec fn are_double_booked(one: Window, other: Window) -> Bool {
  one.stage is :planned and any session: Session {
    one.plan.sheds(session) and is_due_to(other, session, one.plan)
  }
}

// Some window has come to `stage` or beyond it, other than by ending.
spec fn has_reached(stage: Stage, before: [Window], after: [Window]) -> Bool {
  any index, window in after {
    window.stage is not :ended(_)
      and rank(window.stage) >= rank(stage)
      and (index >= before.size or rank(before[index].stage) < rank(stage))
  }
}

// Some window's restore has come to `step`.
spec fn has_begun(step: RestoreStep, before: [Window], after: [Window]) -> Bool {
  any index, window in after {
    window.stage == :restoring(step)
      and (index >= before.size or before[index].stage != :restoring(step))
  }
}

spec fn is_closed(window: Window) -> Bool { window.stage is :ended(:closed(_)) }

spec fn changes_only(id: WindowId, before: [Window], after: [Window]) -> Bool {
  after.size == before.size
    and every index, window in after { index == id.index or identical(window, before[index]) }
}

internal fn Schedule.new(take network: Network, call_limit: Int) -> Schedule {
  Schedule { network, call_limit }
}

internal fn Schedule.routers(self) -> List<Router> { @network.routers }
internal fn Schedule.max_calls(self) -> Int { @call_limit }
internal fn Schedule.current_tick(self) -> Int { @ticks }

internal fn Schedule.gave(self, id: WindowId) -> Bool {
  claim result == (id.index < @windows.size and @ids[id.index] == id)

  @ids.get(id.index) == id
}

internal fn Schedule.window(self, id: WindowId) -> Window {
  claim identical(result, @windows[id.index])

  @windows[id.index]
}

internal fn Schedule.host_of(self, id: WindowId) -> Host {
  claim any router in @network.routers {
    router.name == @windows[id.index].plan.router and router.host == result
  }

  @network.host_of(@windows[id.index].plan.router) else panic("a window's router is in the network")
}

// Returns the routers that are used by the sites that the window's plan touches.
internal fn Schedule.nearby_routers(self, id: WindowId) -> List<Router> {
  claim every router: Router {
    result.has(router)
      == (@network.routers.has(router)
        and is_nearby(router.name, @windows[id.index].plan, @network.sites))
  }

  names = @nearby_names(@windows[id.index].plan)
  @network.routers.filter(router => names.has(router.name))
}

// Returns the rest of the network's routers.
internal fn Schedule.distant_routers(self, id: WindowId) -> List<Router> {
  claim every router: Router {
    result.has(router)
      == (@network.routers.has(router)
        and not is_nearby(router.name, @windows[id.index].plan, @network.sites))
  }

  names = @nearby_names(@windows[id.index].plan)
  @network.routers.filter(router => not names.has(router.name))
}

fn Schedule.nearby_names(self, plan: Plan) -> Set<Text> {
  claim every name: Text { result.has(name) == is_nearby(name, plan, @network.sites) }

  var names = Set<Text>()
  for site in @touched_sites(plan) { names.extend(site.router_names()) }
  names
}

fn Schedule.touched_sites(self, plan: Plan) -> List<Site> {
  claim every site: Site {
    result.has(site) == (@network.sites.has(site) and touches(plan, site))
  }

  shed = Set.of(plan.shed())
  @network.sites.filter(site => site.uplinks.any(uplink => needs(uplink, shed)))
}

// A window that closed its sessions and gave them up during the survey still counts, since the
// survey may have seen them just before they went down.
spec fn is_held(window: Window, survey_began_at: Int) -> Bool {
  if window.released_at is some(at) { at > survey_began_at } else { window.may_be_tagged }
}

spec fn has_taken(window: Window, session: Session, survey: Survey) -> Bool {
  window.has_reserved(session) or (window.plan.sheds(session) and is_held(window, survey.began_at))
}

// A window says that work can begin on the session, so it may go down at any time.
spec fn is_worked_on(session: Session, windows: [Window]) -> Bool {
  any window in windows { is_closed(window) and window.plan.sheds(session) }
}

// The site has an uplink that's up, that the plan leaves alone, and that no window has taken or
// handed over for work.
spec fn is_safe(site: Site, plan: Plan, survey: Survey, windows: [Window]) -> Bool {
  any uplink in site.uplinks {
    every session in uplink.sessions {
      survey.up.has(session)
        and not plan.sheds(session)
        and not is_worked_on(session, windows)
        and every other in windows { not has_taken(other, session, survey) }
    }
  }
}

spec fn touches(plan: Plan, site: Site) -> Bool {
  any uplink in site.uplinks {
    any session in uplink.sessions { plan.sheds(session) }
  }
}

spec fn is_nearby(router: Str, plan: Plan, sites: [Site]) -> Bool {
  any site in sites { touches(plan, site) and site.is_on(router) }
}

spec fn is_taken(session: Session, survey: Survey, windows: [Window]) -> Bool {
  any window in windows { has_taken(window, session, survey) }
}

// A window is due to have the session at some time during the `next` plan.
spec fn is_due(session: Session, next: Plan?, windows: [Window]) -> Bool {
  any window in windows { next is some(plan) and is_due_to(window, session, plan) }
}

spec fn is_due_to(window: Window, session: Session, plan: Plan) -> Bool {
  window.plan.sheds(session)
    and window.stage is :planned
    and not (window.plan.deadline < plan.start or plan.deadline < window.plan.start)
}

// What a plan needs both to be accepted and to start. When it's starting, `next` is none.
spec fn Schedule.allows(self, plan: Plan, survey: Survey, next: Plan?, now: Moment) -> Bool {
  plan.is_sound(now)
    and (any router in @network.routers { router.name == plan.router })
    and survey.answered.has(plan.router)
    and (every session: Session {
      if plan.sheds(session) {
        survey.listed.has(session)
          and not is_taken(session, survey, @windows)
          and not is_due(session, next, @windows)
      }
    })
    and every site in @network.sites { has_spare(site, plan, survey, next, @windows) }
}

spec fn has_spare(site: Site, plan: Plan, survey: Survey, next: Plan?, windows: [Window]) -> Bool {
  any uplink in site.uplinks {
    every session in uplink.sessions {
      survey.up.has(session)
        and not plan.sheds(session)
        and not is_taken(session, survey, windows)
        and not is_worked_on(session, windows)
        and not (touches(plan, site) and is_due(session, next, windows))
    }
  }
}

spec fn lists_all_needed(survey: Survey, router: Str, sites: [Site]) -> Bool {
  every site in sites {
    every uplink in site.uplinks {
      every session in uplink.sessions { session.router != router or survey.listed.has(session) }
    }
  }
}

// Each of the sites that has no spare is named, and no other is.
spec fn Schedule.is_explained_by(
  self,
  found: [Stranding],
  sites: [Site],
  plan: Plan,
  survey: Survey,
  next: Plan?,
) -> Bool {
  (every site in sites {
    has_spare(site, plan, survey, next, @windows)
      or any stranding in found { stranding.site == site.name }
  })
    and every stranding in found {
      any site in sites {
        site.name == stranding.site
          and not has_spare(site, plan, survey, next, @windows)
          and @has_left(site, stranding.last_uplinks, plan, survey, next)
      }
    }
}

// These are the site's uplinks that are up, and that no window has reserved.
spec fn Schedule.has_left(
  self,
  site: Site,
  names: [Text],
  plan: Plan,
  survey: Survey,
  next: Plan?,
) -> Bool {
  every name: Text {
    names.has(name) == any uplink in site.uplinks {
      uplink.name == name
        and every session in uplink.sessions { @is_left(session, site, plan, survey, next) }
    }
  }
}

spec fn Schedule.is_left(
  self,
  session: Session,
  site: Site,
  plan: Plan,
  survey: Survey,
  next: Plan?,
) -> Bool {
  survey.up.has(session)
    and not is_taken(session, survey, @windows)
    and not is_worked_on(session, @windows)
    and not (touches(plan, site) and is_due(session, next, @windows))
}

internal fn Schedule.add(
  edit self,
  take plan: Plan,
  survey: Survey,
  now: Moment,
  serial: Int,
) -> WindowId fails Refusal {
  claim if succeeds {
    every site in @network.sites { is_safe(site, plan, survey, old @windows) }
  }

  claim succeeds
    == ((old self).allows(plan, survey, plan, now)
      and lists_all_needed(survey, plan.router, @network.sites))

  // Any other reason comes first.
  claim if fails :unlisted_session(_, _) { @allows(plan, survey, plan, now) }
  claim if succeeds {
    result.index == (old @windows).size and identical(@windows, old @windows + [Window.new(plan)])
  }

  claim if succeeds { result.serial == serial and @ids == old @ids + [result] }
  claim if fails { identical(self, old self) }
  claim if fails :strands(found) { @is_explained_by(found, @network.sites, plan, survey, plan) }

  // A plan isn't refused for the sake of a site that's working, and that it leaves alone.
  claim if fails :strands(found) {
    every stranding in found {
      any site in @network.sites {
        site.name == stranding.site
          and (touches(plan, site) or not is_safe(site, plan, survey, @windows))
      }
    }
  }

  // Windows at other times are left out, since their sessions should be back by then. The check at
  // the start finds out whether they are.
  if @refusal(plan, survey, plan, now) is some(refusal) { fail refusal }
  if @first_unlisted(plan.router, survey) is some(refusal) { fail refusal }
  id = WindowId { index: @windows.size, serial }
  @windows.push(Window.new(plan))
  @ids.push(id)
  id
}

// An uplink that the network misspells matches no plan, so its site would go unchecked at the
// close.
fn Schedule.first_unlisted(self, router: Str, survey: Survey) -> Refusal? {
  claim (result is none) == lists_all_needed(survey, router, @network.sites)
  claim result is none | some(:unlisted_session(_, _))

  for site in @network.sites {
    for uplink in site.uplinks {
      missing =
        uplink.sessions.first_where(end => end.router == router and not survey.listed.has(end))
      if missing is some(session) { return :unlisted_session(session, uplink.name) }
    }
  }

  none
}

// Needs no survey, since the uplinks are checked at the new start.
internal fn Schedule.postpone(edit self, id: WindowId, delay: Duration) fails CannotPostpone {
  spec before = (old @windows)[id.index]
  spec moved = Plan {
    ..before.plan,
    start: before.plan.start + delay,
    deadline: before.plan.deadline + delay,
  }

  claim succeeds
    == (before.stage is :planned and 0s < delay <= 24h * 365 and (old self).has_room(id, moved))

  claim if succeeds {
    identical(@windows[id.index].plan, moved) and @windows[id.index].stage is :planned
  } else {
    identical(self, old self)
  }

  claim changes_only(id, old @windows, @windows)

  if @windows[id.index].postpone_refusal(delay) is some(why) { fail why }
  if @clash(id, @windows[id.index].plan.later_by(delay)) is some(why) { fail why }
  @windows[id.index].postpone(delay)
}

// Returns why the other planned windows leave this one no room for the `moved` plan.
fn Schedule.clash(self, id: WindowId, moved: Plan) -> CannotPostpone? {
  claim (result is none) == @has_room(id, moved)

  due = @due_besides(id, moved)
  if moved.shed().first_where(session => due.has(session)) is some(shared) {
    return :session_reserved(shared.neighbor)
  }

  // What's down or taken now may well be back by the new start.
  sites = @touched_sites(moved)
  outlook = Outlook {
    up: Set.of(sessions_of(sites)),
    taken: Set(),
    due,
    shed: Set.of(moved.shed()),
  }

  prove every site in sites { is_touched(site, outlook) }
  prove every site in sites {
    keeps_an_uplink(site, outlook) == @keeps_a_spare(id, site, moved)
  }

  stranded = strandings(sites, outlook)
  if stranded.is_empty() { none } else { :strands(stranded) }
}

// No other window is due to take the plan's sessions, or the last spare of a site that it touches.
spec fn Schedule.has_room(self, id: WindowId, moved: Plan) -> Bool {
  (every session: Session {
    not (moved.sheds(session) and @is_due_besides(id, session, moved))
  })
    and every site in @network.sites {
      if touches(moved, site) { @keeps_a_spare(id, site, moved) }
    }
}

spec fn Schedule.keeps_a_spare(self, id: WindowId, site: Site, moved: Plan) -> Bool {
  any uplink in site.uplinks {
    every session in uplink.sessions {
      not moved.sheds(session) and not @is_due_besides(id, session, moved)
    }
  }
}

spec fn Schedule.is_due_besides(self, id: WindowId, session: Session, moved: Plan) -> Bool {
  any index, window in @windows { index != id.index and is_due_to(window, session, moved) }
}

fn Schedule.due_besides(self, id: WindowId, moved: Plan) -> Set<Session> {
  claim every session: Session { result.has(session) == @is_due_besides(id, session, moved) }

  var sessions = Set<Session>()
  for index, window in @windows {
    if index != id.index and window.stage is :planned and window.plan.overlaps(moved) {
      sessions.extend(window.plan.shed())
    }
  }

  sessions
}

// Checks the plan again, since the network may have changed, and reserves its sessions. The survey
// was asked for at `woke_at`, and isn't used if the window has been postponed beyond that.
internal fn Schedule.begin_tag(
  edit self,
  id: WindowId,
  survey: Survey,
  woke_at: Moment,
  now: Moment,
) -> Bool {
  spec before = (old @windows)[id.index]

  claim if result {
    every site in @network.sites { is_safe(site, before.plan, survey, old @windows) }
  }

  claim if result {
    before.stage is :planned and @windows[id.index].stage is :tagging
  }

  claim if result {
    every neighbor: Text {
      @windows[id.index].was_up.has(neighbor) == survey.shows_up(before.plan, neighbor)
    }
  }

  claim if result { @windows[id.index].moved_at > old @ticks }
  claim if result {
    before.plan.start <= woke_at and max(woke_at, now) < before.plan.deadline
  }

  claim result
    == (before.stage is :planned
      and before.plan.start <= woke_at
      and (old self).allows(before.plan, survey, none, max(woke_at, now)))

  // Nothing calls a window off before its start, and only the deadline that it has now counts.
  claim if woke_at < before.plan.start { identical(self, old self) }
  claim if before.stage is :planned
      and @windows[id.index].stage is :ended(:refused(:deadline_passed)) {
    max(woke_at, now) >= before.plan.deadline
  }

  claim changes_only(id, old @windows, @windows)

  if woke_at < @windows[id.index].plan.start { return false }

  // The start has come, even if the clock was set back during the survey.
  time = max(woke_at, now)
  refusal = @refusal(@windows[id.index].plan, survey, none, time)
  @ticks += 1
  edit window = @windows[id.index]
  if window.stage is :planned and refusal is some(why) { window.end(:refused(why)) }
  window.begin_tag(time, survey.up_among(window.plan), @ticks)
}

// Checks the uplinks once more, since one may have failed during the wait. The close can only harm
// the sites that the plan touches, and the survey covers no others.
internal fn Schedule.begin_teardown(edit self, id: WindowId, survey: Survey) -> Bool {
  spec before = (old @windows)[id.index]

  claim result
    == (before.stage is :drained(_) and every site in @network.sites {
      if touches(before.plan, site) { is_safe(site, before.plan, survey, old @windows) }
    })

  claim if result { @windows[id.index].stage is :closing(_) }
  claim if result { @windows[id.index].moved_at > old @ticks }
  claim if result {
    every other in old @windows {
      if other.has_sent_close { other.closed_at < @windows[id.index].closed_at }
    }
  }

  claim changes_only(id, old @windows, @windows)

  plan = @windows[id.index].plan
  stranded = @stranded_by(plan, @touched_sites(plan), survey, none)
  @ticks += 1
  edit window = @windows[id.index]
  if window.stage is :drained(_) and not stranded.is_empty() {
    window.end(:refused(:strands(stranded)))
  }

  window.begin_teardown(@ticks)
}

internal fn Schedule.confirm_tag(edit self, id: WindowId) {
  claim changes_only(id, old @windows, @windows)

  @windows[id.index].confirm_tag()
}

internal fn Schedule.begin_wait(edit self, id: WindowId) -> Bool {
  claim result == ((old @windows)[id.index].stage is :tagged)
  claim if result { @windows[id.index].stage is :waiting }
  claim changes_only(id, old @windows, @windows)

  @windows[id.index].begin_wait()
}

internal fn Schedule.poll(edit self, id: WindowId, measured: Measurement?, now: Moment) {
  spec before = (old @windows)[id.index]

  claim if has_reached(:drained(:below_threshold), old @windows, @windows) {
    before.stage is :waiting
      and @windows[id.index].stage is :drained(_)
      and (before.is_drained_by(measured) or now >= before.plan.deadline)
  }

  claim if before.stage is :waiting { @windows[id.index].polls == before.polls + [measured] }
  claim if before.stage is :waiting and now >= before.plan.deadline {
    @windows[id.index].stage is :drained(_)
  }

  claim changes_only(id, old @windows, @windows)

  @windows[id.index].poll(measured, now)
}

internal fn Schedule.reject_tag(edit self, id: WindowId, take reason: Text) {
  claim changes_only(id, old @windows, @windows)

  @windows[id.index].reject_tag(reason)
}

internal fn Schedule.confirm_close(edit self, id: WindowId) {
  spec before = (old @windows)[id.index]

  claim changes_only(id, old @windows, @windows)
  claim is_closed(@windows[id.index]) == (before.stage is :closing(_) or is_closed(before))

  @windows[id.index].confirm_close()
}

// Each early end has a method of its own, so that a step can't report an outcome of its choosing.
internal fn Schedule.interrupt(edit self, id: WindowId) {
  claim changes_only(id, old @windows, @windows) and @windows[id.index].stage is :ended(_)

  @windows[id.index].end(:interrupted)
}

internal fn Schedule.give_up_on_tag(edit self, id: WindowId, take reason: Text) {
  claim changes_only(id, old @windows, @windows) and @windows[id.index].stage is :ended(_)

  @windows[id.index].end(:tag_failed(reason))
}

internal fn Schedule.give_up_on_close(edit self, id: WindowId, take reason: Text) {
  claim changes_only(id, old @windows, @windows) and @windows[id.index].stage is :ended(_)

  @windows[id.index].end(:close_failed(reason))
}

internal fn Schedule.note_command(edit self, id: WindowId) {
  claim changes_only(id, old @windows, @windows)
  claim @windows[id.index].unanswered == (old @windows)[id.index].unanswered + 1

  @windows[id.index].note_command()
}

internal fn Schedule.note_answer(edit self, id: WindowId) {
  claim changes_only(id, old @windows, @windows)
  claim @windows[id.index].unanswered == (old @windows)[id.index].unanswered - 1

  @windows[id.index].note_answer()
}

internal fn Schedule.write_off(edit self, id: WindowId) fails CannotSettle {
  spec before = (old @windows)[id.index]

  claim changes_only(id, old @windows, @windows)
  claim succeeds == (before.stage is :ended(_) and (not before.is_busy or before.unanswered == 0))
  claim if succeeds { @windows[id.index].unanswered == 0 } else { identical(self, old self) }

  @windows[id.index].write_off()
}

internal fn Schedule.confirm_untag(edit self, id: WindowId) {
  claim changes_only(id, old @windows, @windows)
  claim if (old @windows)[id.index].may_be_tagged and not @windows[id.index].may_be_tagged {
    @windows[id.index].moved_at > old @ticks
  }

  @ticks += 1
  @windows[id.index].confirm_untag(@ticks)
}

internal fn Schedule.cancel(edit self, id: WindowId) -> Bool {
  spec before = (old @windows)[id.index]

  claim changes_only(id, old @windows, @windows)
  claim before.stage is :closing(_) | :ended(_) | :restoring(_)
    or @windows[id.index].stage is :ended(:canceled)
  claim if before.stage is :restoring(_) { @windows[id.index].stage is :ended(:restore_canceled) }
  claim @windows[id.index].stage is :closing(_) | :ended(_)
  claim result == (before.may_be_tagged and not before.is_busy)

  @windows[id.index].cancel()
}

internal fn Schedule.finish(edit self, id: WindowId, round: Int) {
  claim changes_only(id, old @windows, @windows)
  claim if round == @windows[id.index].round { not @windows[id.index].is_busy }

  @windows[id.index].finish(round)
}

// Returns what keeps the window from being restored, whatever its router lists.
internal fn Schedule.restore_refusal(self, id: WindowId) -> CannotRestore? {
  claim (result is none) == @allows_restore(id)

  window = @windows[id.index]
  if window.restore_refusal() is some(why) { return why }
  for index, other in @windows {
    if index != id.index and objection(other, window) is some(why) { return why }
  }

  none
}

spec fn Schedule.allows_restore(self, id: WindowId) -> Bool {
  window = @windows[id.index]
  window.is_restorable()
    and every index, other in @windows { index == id.index or is_clear_of(other, window) }
}

// Returns why the `other` window stands in the way of this one's restore.
fn objection(other: Window, window: Window) -> CannotRestore? {
  claim (result is none) == is_clear_of(other, window)

  if window.plan.first_shed(other.plan.router, other.reserved) is some(shared) {
    return :session_reserved(shared)
  }

  is_later = other.has_sent_close and other.closed_at > window.closed_at
  if not is_later or other.watch is not none { return none }
  :closed_since(try window.plan.first_shed(other.plan.router, other.plan.sessions))
}

spec fn is_clear_of(other: Window, window: Window) -> Bool {
  every session: Session {
    if window.plan.sheds(session) {
      not other.has_reserved(session) and not is_out_for_work(session, other, window)
    }
  }
}

// The `other` window sent a close for the session after this one did, and has had no restore.
spec fn is_out_for_work(session: Session, other: Window, window: Window) -> Bool {
  other.plan.sheds(session)
    and other.has_sent_close
    and other.closed_at > window.closed_at
    and other.watch is none
}

// A session that the survey shows as down may have come up since, and become a site's last uplink.
fn Schedule.is_overtaken(self, survey: Survey, plan: Plan) -> Bool {
  claim result == @has_moved_near(plan, survey.began_at)

  nearby = @nearby_sessions(plan)
  @windows.any(window => window.moved_at > survey.began_at and window.plan.sheds_any(nearby))
}

fn Schedule.nearby_sessions(self, plan: Plan) -> Set<Session> {
  claim every session: Session {
    result.has(session) == is_near(session, plan, @network.sites)
  }

  var sessions = Set.of(plan.shed())
  sessions.extend(sessions_of(@touched_sites(plan)))
  sessions
}

spec fn is_near(session: Session, plan: Plan, sites: [Site]) -> Bool {
  plan.sheds(session) or any site in sites { touches(plan, site) and site.needs(session) }
}

// A window has tagged, closed or given up sessions of the plan, or of a site that it touches.
spec fn Schedule.has_moved_near(self, plan: Plan, since: Int) -> Bool {
  any window in @windows {
    window.moved_at > since and any session: Session {
      window.plan.sheds(session) and is_near(session, plan, @network.sites)
    }
  }
}

// The survey only has to cover the plan's router. Returns false if it has to be taken again.
internal fn Schedule.begin_restore(
  edit self,
  id: WindowId,
  survey: Survey,
  stable_for: Duration,
) -> Bool fails CannotRestore {
  spec before = (old @windows)[id.index]
  spec is_otherwise_allowed =
    (old self).allows_restore(id) and survey.answered.has(before.plan.router)

  // A router that says nothing of the plan's sessions can't cost the window its restore.
  claim survey.lists_any(before.plan) or identical(self, old self)

  claim succeeds == (is_otherwise_allowed and survey.lists_any(before.plan))
  claim if fails :no_sessions_listed(_) { is_otherwise_allowed }
  claim if succeeds {
    result == not (old self).has_moved_near(before.plan, survey.began_at)
  }

  claim if succeeds and result {
    @windows[id.index].watch is some(watch)
      and watch.stable_for == stable_for
      and every neighbor: Text {
        @windows[id.index].to_reopen.has(neighbor)
          == (before.was_up.has(neighbor) and survey.shows_down(before.plan, neighbor))
      }
  } else {
    identical(self, old self)
  }

  claim changes_only(id, old @windows, @windows)

  if @restore_refusal(id) is some(why) { fail why }
  plan = @windows[id.index].plan
  if not survey.answered.has(plan.router) { fail :router_unreachable(plan.router) }
  if not plan.sheds_any(survey.listed) { fail :no_sessions_listed(plan.router) }
  if @is_overtaken(survey, plan) { return false }
  up = Set.of(survey.up_among(plan))
  down = Set.of(survey.down_among(plan))
  @windows[id.index].begin_restore(up, down, stable_for)
  true
}

internal fn Schedule.confirm_retag(edit self, id: WindowId) {
  claim changes_only(id, old @windows, @windows)

  @windows[id.index].confirm_retag()
}

internal fn Schedule.give_up_on_retag(edit self, id: WindowId, take reason: Text) {
  claim changes_only(id, old @windows, @windows) and @windows[id.index].stage is :ended(_)

  @windows[id.index].end(:restore_failed(:tag_failed(reason)))
}

internal fn Schedule.begin_open(edit self, id: WindowId) -> Bool {
  claim result == ((old @windows)[id.index].stage is :restoring(:tagged))
  claim if result { @windows[id.index].stage is :restoring(:opening) }
  claim changes_only(id, old @windows, @windows)

  @windows[id.index].begin_open()
}

internal fn Schedule.confirm_open(edit self, id: WindowId) {
  claim changes_only(id, old @windows, @windows)

  @windows[id.index].confirm_open()
}

internal fn Schedule.reject_open(edit self, id: WindowId, take reason: Text) {
  claim changes_only(id, old @windows, @windows)

  @windows[id.index].reject_open(reason)
}

internal fn Schedule.give_up_on_open(edit self, id: WindowId, take reason: Text) {
  claim changes_only(id, old @windows, @windows) and @windows[id.index].stage is :ended(_)

  @windows[id.index].end(:restore_failed(:open_failed(reason)))
}

internal fn Schedule.note_listing(
  edit self,
  id: WindowId,
  survey: Survey,
  asked: MonotonicTime,
  answered: MonotonicTime,
  is_last: Bool,
) {
  claim changes_only(id, old @windows, @windows)
  claim Window.note_listing called
  claim before Window.note_listing(_, listing, _) {
    listing.asked == asked and listing.answered == answered and every neighbor: Text {
      listing.up.has(neighbor) == survey.shows_up((old @windows)[id.index].plan, neighbor)
    }
  }

  edit window = @windows[id.index]
  window.note_listing(
    Listing { asked, answered, up: Set.of(survey.up_among(window.plan)) },
    is_last,
  )
}

// `next` is the plan when it's being added, and none when it's starting.
fn Schedule.refusal(self, plan: Plan, survey: Survey, next: Plan?, now: Moment) -> Refusal? {
  claim (result is none) == @allows(plan, survey, next, now)
  claim if result is some(:strands(found)) {
    @is_explained_by(found, @network.sites, plan, survey, next)
  }

  if plan.mistake(now) is some(mistake) { return mistake }
  if @network.host_of(plan.router) is none { return :unknown_router(plan.router) }
  if not survey.answered.has(plan.router) { return :router_unreachable(plan.router) }
  reserved = @taken(survey).union(@due(next))
  for session in plan.shed() {
    // A router may accept another spelling of a neighbor, which no uplink would match.
    if not survey.listed.has(session) { return :unknown_session(session.neighbor) }

    // If two windows shared a session, one could remove the other's tag.
    if reserved.has(session) { return :session_reserved(session.neighbor) }
  }

  stranded = @stranded_by(plan, @network.sites, survey, next)
  if stranded.is_empty() { none } else { :strands(stranded) }
}

fn Schedule.stranded_by(
  self,
  plan: Plan,
  sites: [Site],
  survey: Survey,
  next: Plan?,
) -> List<Stranding> {
  spec is_free = every session: Session {
    if plan.sheds(session) { not is_taken(session, survey, @windows) }
  }

  claim result.is_empty() == every site in sites { has_spare(site, plan, survey, next, @windows) }
  claim if is_free { @is_explained_by(result, sites, plan, survey, next) }

  // Once a window has started, its own sessions are among those that are taken.
  shed = Set.of(plan.shed())
  taken = @taken(survey).difference(shed).union(@worked_on())
  outlook = Outlook { up: survey.up, taken, due: @due(next), shed }
  prove every site in sites { is_touched(site, outlook) == touches(plan, site) }
  prove every site in sites {
    keeps_an_uplink(site, outlook) == has_spare(site, plan, survey, next, @windows)
  }

  prove if is_free {
    every site in sites {
      every session: Session {
        is_available(session, site, outlook) == @is_left(session, site, plan, survey, next)
      }
    }
  }

  prove if is_free {
    every site in sites {
      every stranding: Stranding {
        if explains(stranding, site, outlook) {
          @has_left(site, stranding.last_uplinks, plan, survey, next)
        }
      }
    }
  }

  strandings(sites, outlook)
}

// Returns the sessions that started windows have.
fn Schedule.taken(self, survey: Survey) -> Set<Session> {
  claim every session: Session { result.has(session) == is_taken(session, survey, @windows) }

  var sessions = Set<Session>()
  for window in @windows {
    has_just_closed = window.released_at is some(at) and at > survey.began_at
    sessions.extend(if has_just_closed { window.plan.shed() } else { window.reserved_sessions() })
  }

  sessions
}

// Returns the sessions of the windows that say that they're closed. They're no spare, but unlike
// those that are taken, they can be planned again.
fn Schedule.worked_on(self) -> Set<Session> {
  claim every session: Session { result.has(session) == is_worked_on(session, @windows) }

  var sessions = Set<Session>()
  for window in @windows {
    if window.stage is :ended(:closed(_)) { sessions.extend(window.plan.shed()) }
  }

  sessions
}

// Returns the sessions of the planned windows that overlap `next`.
fn Schedule.due(self, next: Plan?) -> Set<Session> {
  claim every session: Session { result.has(session) == is_due(session, next, @windows) }

  var sessions = Set<Session>()
  plan = next else return sessions
  for window in @windows {
    if window.stage is :planned and window.plan.overlaps(plan) {
      sessions.extend(window.plan.shed())
    }
  }

  sessions
}
