import ./network { Uplink }
import ./plans { at, plan_for }
import ./traffic { steady }

fn session_on(router: Str) -> Session { Session { router, neighbor: "oslo" } }

// Oslo has one uplink on north, and one on south.
fn oslo_schedule() -> Schedule {
  routers: List<Router> = [
    Router { name: "north", host: "north.example" },
    Router { name: "south", host: "south.example" },
  ]
  uplinks =
    routers.map(each => Uplink { name: "oslo-{each.name}", sessions: [session_on(each.name)] })
  Schedule.new(Network.new(routers, [Site { name: "oslo", uplinks }]), 1)
}

fn survey(up: [Str] = ["north", "south"]) -> Survey {
  Survey {
    began_at: 0,
    answered: Set.of(["north", "south"].map(name => copy name)),
    listed: Set.of(["north", "south"].map(session_on)),
    up: Set.of(up.map(session_on)),
  }
}

fn Schedule.refuses(edit self, plan: Plan, seen: Survey = survey()) -> Text? {
  _ = @add(plan, seen, at(0), 0) catch refusal { return "{refusal}" }
  none
}

fn Schedule.why_refused(self, id: WindowId) -> Text? {
  if @windows[id.index].stage is :ended(:refused(why)) { "{why}" } else { none }
}

fn Schedule.confirm(edit self, id: WindowId, command: Command) {
  @note_command(id)
  @note_answer(id, command, :done)
}

fn Schedule.drain(edit self, id: WindowId) {
  expect @begin_tag(id, survey(), at(10), at(10))
  @confirm(id, :tag)
  expect @begin_wait(id)
  @poll(id, steady(0), at(11))
}

const north_is_last = "oslo would lose its last working uplink, oslo-north"

const south_is_last =
  "oslo would lose its last working uplink, oslo-south (other windows have reserved oslo-north)"

test "a plan has to name a router and sessions that exist" {
  var schedule = oslo_schedule()
  expect schedule.refuses(plan_for("west")) == "west isn't one of the network's routers"
  expect schedule.refuses(Plan { ..plan_for("north"), sessions: ["OSLO"] })
    == "the router has no session with OSLO"
  expect schedule.refuses(plan_for("north"), Survey { ..survey(), answered: Set() })
    == "north didn't list its sessions"
  expect schedule.refuses(plan_for("north", 10, 5)) == "the deadline has to be after the start"
}

test "the last working uplink can't be planned away, but one that's down can" {
  var schedule = oslo_schedule()
  expect schedule.refuses(plan_for("north"), survey(up: ["north"])) == north_is_last
  expect schedule.refuses(plan_for("south"), survey(up: ["north"])) is none
}

test "windows that overlap can't share a session, or take an uplink each" {
  var schedule = oslo_schedule()
  expect schedule.refuses(plan_for("north", 10, 20)) is none
  expect schedule.refuses(plan_for("north", 15, 25))
    == "another window has reserved the session with oslo"
  expect schedule.refuses(plan_for("south", 15, 25)) == south_is_last
  expect schedule.refuses(plan_for("south", 30, 40)) is none
}

test "a window doesn't start if the spare uplink has failed since it was planned" {
  var schedule = oslo_schedule()
  id = schedule.add(plan_for("north"), survey(), at(0), 0)
  expect not schedule.begin_tag(id, survey(up: ["north"]), at(10), at(10))
  expect schedule.why_refused(id) == north_is_last
}

test "a window remembers what was up at its start, and not when it was planned" {
  var schedule = oslo_schedule()
  (both, only_south) = (survey(), survey(up: ["south"]))
  is_up = each(true, false)
  id = schedule.add(plan_for("north"), if is_up { only_south } else { both }, at(0), 0)
  expect schedule.begin_tag(id, if is_up { both } else { only_south }, at(10), at(10))
  expect schedule.window(id).was_up.has("oslo") == is_up
  expect schedule.window(id).reserved == ["oslo"]
}

test "a window doesn't start while an earlier one still has the spare uplink" {
  var schedule = oslo_schedule()
  first = schedule.add(plan_for("north", 10, 20), survey(), at(0), 0)
  second = schedule.add(plan_for("south", 30, 40), survey(), at(0), 1)
  schedule.drain(first)
  expect not schedule.begin_tag(second, survey(), at(30), at(30))
  expect schedule.why_refused(second) == south_is_last
}

test "a window doesn't start once its deadline has passed" {
  var schedule = oslo_schedule()
  id = schedule.add(plan_for("north", 10, 20), survey(), at(0), 0)
  expect not schedule.begin_tag(id, survey(), at(20), at(20))
  expect schedule.why_refused(id) == "the deadline has passed"
}

test "sessions aren't closed if the spare uplink failed during the wait" {
  var schedule = oslo_schedule()
  id = schedule.add(plan_for("north"), survey(), at(0), 0)
  schedule.drain(id)
  expect not schedule.begin_teardown(id, survey(up: ["north"]))
  expect schedule.why_refused(id) == north_is_last
}

test "a step that's tried again is turned away, and doesn't end the window" {
  var schedule = oslo_schedule()
  id = schedule.add(plan_for("north"), survey(), at(0), 0)
  schedule.drain(id)
  expect not schedule.begin_tag(id, survey(), at(12), at(12)) and not schedule.begin_wait(id)
  expect schedule.begin_teardown(id, survey())
  expect not schedule.begin_teardown(id, survey(up: []))
  expect schedule.why_refused(id) is none
}

test "a survey isn't believed about sessions that were closed while it was taken" {
  var schedule = oslo_schedule()
  id = schedule.add(plan_for("north"), survey(), at(0), 0)
  schedule.drain(id)
  stale = Survey { ..survey(), began_at: schedule.current_tick() }
  expect schedule.begin_teardown(id, survey())
  schedule.confirm(id, :close)
  schedule.confirm(id, :untag)
  schedule.finish(id, 0)
  fresh = Survey { ..survey(), began_at: schedule.current_tick() }
  expect schedule.begin_restore(id, fresh, 2m)  // It's up again, so there's nothing to reserve.

  expect schedule.refuses(plan_for("south"), stale) == south_is_last
  expect schedule.refuses(plan_for("south"), fresh) is none
}

fn Schedule.refuses_delay(edit self, id: WindowId, delay: Duration) -> Text? {
  plans = @windows.map(window => window.plan)
  @postpone(id, delay) catch why {
    expect @windows.map(window => window.plan) == plans
    return "{why}"
  }

  none
}

test "a postponed window keeps the rest of its plan, and its delays add up" {
  var schedule = oslo_schedule()
  wanted = Plan { ..plan_for("north", 10, 20), poll_every: 7s, quiet_for: 9s }
  id = schedule.add(wanted, survey(), at(0), 0)
  other = schedule.add(plan_for("south", 50, 60), survey(), at(0), 1)
  schedule.postpone(id, 10m)
  schedule.postpone(id, 5m)
  expect schedule.window(id).plan == Plan { ..wanted, start: at(25), deadline: at(35) }
  expect schedule.window(other).plan == plan_for("south", 50, 60)
}

test "each delay has to be more than zero, and at most 365 days" {
  var schedule = oslo_schedule()
  id = schedule.add(plan_for("north"), survey(), at(0), 0)
  year = 24h * 365
  expect schedule.refuses_delay(id, each(0s, -1us)) == "the delay has to be more than zero"
  expect schedule.refuses_delay(id, each(year + 1us, forever))
    == "the delay can't be more than 365 days"
  for delay in [1us, year, year] { expect schedule.refuses_delay(id, delay) is none }
}

test "a window can't be postponed at any stage from its tag to its close" {
  var schedule = oslo_schedule()
  id = schedule.add(plan_for("north"), survey(), at(0), 0)
  steps = each(0..5)
  expect schedule.begin_tag(id, survey(), at(10), at(10))
  if steps >= 1 { schedule.confirm(id, :tag) }
  if steps >= 2 { expect schedule.begin_wait(id) }
  if steps >= 3 { schedule.poll(id, steady(0), at(11)) }
  if steps >= 4 { expect schedule.begin_teardown(id, survey()) }
  expect schedule.refuses_delay(id, 1h) == "the window has already begun to tag its routes"
}

test "a window can be postponed past another on its session or its spare, but not onto it" {
  var schedule = oslo_schedule()
  router = each("north", "south")
  id = schedule.add(plan_for("south", 10, 20), survey(), at(0), 0)
  _ = schedule.add(plan_for(router, 30, 40), survey(), at(0), 1)
  expect schedule.refuses_delay(id, each(10m, 20m, 30m))
    == if router == "north" {
      south_is_last
    } else {
      "another window has reserved the session with oslo"
    }

  expect schedule.refuses_delay(id, each(10m - 1us, 30m + 1us)) is none
}

test "a window that has started or ended doesn't stand in the way of a postponement" {
  var schedule = oslo_schedule()
  id = schedule.add(plan_for("south", 10, 20), survey(), at(0), 0)
  other = schedule.add(plan_for("north", 30, 40), survey(), at(0), 1)
  if each(true, false) {
    expect schedule.begin_tag(other, survey(), at(30), at(30))
  } else {
    _ = schedule.cancel(other)
  }

  expect schedule.refuses_delay(id, 25m) is none
}

test "a check that began before the new start neither starts a window nor calls it off" {
  var schedule = oslo_schedule()
  id = schedule.add(plan_for("north", 10, 20), survey(), at(0), 0)
  schedule.postpone(id, 5m)
  seen = each(survey(), survey(up: ["north"]))
  expect not schedule.begin_tag(id, seen, at(10), at(each(11, 15, 20)))
  expect schedule.window(id).stage == :planned
  expect schedule.begin_tag(id, survey(), at(15), at(24))
}

// Takes a window on north's session from its plan to its close, and untags it.
fn Schedule.close(edit self, id: WindowId, minute: Int) {
  expect @begin_tag(id, Survey { ..survey(), began_at: @current_tick() }, at(minute), at(minute))
  @confirm(id, :tag)
  expect @begin_wait(id)
  @poll(id, steady(0), at(minute))
  expect @begin_teardown(id, survey())
  @confirm(id, :close)
  @confirm(id, :untag)
  @finish(id, 0)
}

fn Schedule.north_is_down(self) -> Survey {
  Survey { ..survey(up: ["south"]), began_at: @current_tick() }
}

test "a restore waits for the window that closed the session later, whichever was planned first" {
  var schedule = oslo_schedule()
  starts = each([10, 30], [30, 10])
  ids = starts.map(
    start => schedule.add(plan_for("north", start, start + 10), survey(), at(0), start)
  )
  (earlier, later) = if starts[0] == 10 { (ids[0], ids[1]) } else { (ids[1], ids[0]) }
  schedule.close(earlier, 10)
  expect schedule.restore_refusal(earlier) is none

  schedule.close(later, 30)
  expect schedule.restore_refusal(earlier) == :closed_since("oslo")
  expect schedule.begin_restore(later, schedule.north_is_down(), 2m)
  expect schedule.restore_refusal(earlier) == :session_reserved("oslo")

  _ = schedule.cancel(later)
  schedule.confirm(later, :untag)
  expect schedule.restore_refusal(earlier) is none
}

test "a session that's being restored is no spare, even if it's up" {
  var schedule = oslo_schedule()
  id = schedule.add(plan_for("north"), survey(), at(0), 0)
  schedule.close(id, 10)
  expect schedule.begin_restore(
    id,
    Survey { ..survey(), answered: Set() },
    2m,
  ) fails :router_unreachable("north")

  fresh = Survey { ..survey(), began_at: schedule.current_tick() }
  expect schedule.begin_restore(id, schedule.north_is_down(), 2m)
  expect schedule.refuses(plan_for("south"), fresh) == south_is_last

  // A restore closes nothing, so a survey that it overlaps is still believed.
  _ = schedule.cancel(id)
  schedule.confirm(id, :untag)
  expect schedule.refuses(plan_for("south"), fresh) is none
}
