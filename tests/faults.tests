// Several windows at once on a small network, seen as an importer sees them, while calls to the
// routers are lost and delayed.
import drain { FakeRouters, FakeSession, Network, Plan, Planner, Routers }
import sim
import tasks
import ./helpers { in_either_scope, plan_on, router_named, site_on }

type RouterName = a | b | c
type SiteName = oslo | bergen

// Oslo is on routers a and b, and Bergen is on all three.
fn three_routers() -> Network {
  sites = [site_on("oslo", ["a", "b"]), site_on("bergen", ["a", "b", "c"])]
  Network.new(["a", "b", "c"].map(router_named), sites)
}

with Routers = FakeRouters.new(three_routers()), Planner = drain.new_planner(three_routers())

fn no_site_is_stranded() -> Bool { Routers.stranded_sites().is_empty() }

fn nothing_is_tagged() -> Bool {
  sessions =
    three_routers().sites.flat_map(site => site.uplinks).flat_map(uplink => uplink.sessions)
  sessions.all(session => not Routers.is_tagged(session.router, session.neighbor))
}

// It makes few calls, so that a simulation can try a fault in each.
fn short_plan(router: Str, sessions: [Text], from: Duration) -> Plan {
  usual = plan_on(router, from)
  Plan { ..usual, sessions, deadline: usual.start + 3m, threshold: 1, poll_every: 70s }
}

fn try_to_plan(wanted: Plan) -> drain.WindowId? {
  drain.plan(wanted) catch _ { none }
}

test "of two engineers who plan at once for a site's two uplinks, exactly one gets a window" {
  ids = simulate(only: [], () => drain.scope(() => {
    tasks.map(["a", "b"], router => try_to_plan(short_plan(router, ["oslo"], 1m)))
  }))

  expect ids.count(id => id is not none) == 1
  expect Routers.is_up("a", "oslo") != Routers.is_up("b", "oslo")
}

test "whatever fails, windows that follow each other strand no site and repeat no command" {
  // This traffic lasts until the deadline, so the first close races with the second start.
  Routers.set("a", "oslo", FakeSession { residual_load: 1 })
  ids = sim.always(no_site_is_stranded, () => simulate(() => in_either_scope(() => {
    first = short_plan("a", ["oslo", "bergen"], 1m)
    second = short_plan("b", ["oslo"], 4m + 1ms)
    [first, second].filter_map(try_to_plan)
  })))

  for host in three_routers().routers.map(router => router.host) {
    expect Routers.tag.calls.count(call => call.args.router == host) <= 1
    expect Routers.close.calls.count(call => call.args.router == host) <= 1
  }

  expect before Routers.close(host, _) { Routers.tag(router: host) returned :done }

  // Nobody is told to begin work on a session that's still up.
  closed = ids.count(id => drain.status(id).stage is :ended(:closed(_)))
  expect closed <= Routers.close.calls.count(call => call.result == :done)
  expect closed <= ["a", "b"].count(router => not Routers.is_up(router, "oslo"))

  // A tag is never left without a word. Once the routers have finished and answer again, settling
  // removes it.
  expect nothing_is_tagged() or ids.any(id => drain.status(id).may_be_tagged)
  drain.scope(() => {
    for id in ids {
      if drain.status(id).may_be_tagged { expect drain.wait(id) fails drain.StillTagged { .. } }
      _ = drain.settle(id)
    }
  })

  expect nothing_is_tagged()
}

test "whatever fails, a cancel that succeeds leaves nothing tagged" {
  delay = each(1m + 3ms, 2m)
  is_confirmed = simulate(() => drain.scope(() => {
    id = try_to_plan(short_plan("a", ["oslo"], 1m)) else return true
    _ = tasks.sleep(delay)
    _ = drain.cancel(id) catch _ { return false }
    true
  }))

  expect not is_confirmed or nothing_is_tagged()
}

// A command that got no answer may still arrive, and undo whatever was done since.
fn every_command_was_answered() -> Bool {
  Routers.tag.calls.all(call => call.result is some(:done | :failed(_)))
    and Routers.close.calls.all(call => call.result is some(:done | :failed(_)))
    and Routers.open.calls.all(call => call.result is some(:done | :failed(_)))
    and Routers.untag.calls.all(call => call.result is some(:done | :failed(_)))
}

test "whatever fails, no cancels or waits free a window's sessions while a command can arrive" {
  // These fall in the tag, in the wait, and after the window's end.
  delay = each(1m + 3ms, 2m, 10m)
  is_free = simulate(() => drain.scope(() => {
    id = try_to_plan(short_plan("a", ["oslo"], 1m)) else return true
    _ = tasks.sleep(delay)
    var has_succeeded = false
    for is_cancel in [true, true, false, true] {
      _ = (if is_cancel { drain.cancel(id) } else { drain.wait(id) }) catch _ { continue }
      has_succeeded = true
    }

    has_succeeded or not drain.status(id).may_be_tagged
  }))

  expect not is_free or every_command_was_answered()
}

test "whatever fails, StillTagged says truly whether a cancel will be enough" {
  delay = each(1m + 3ms, 2m, 10m)
  planned = simulate(() => drain.scope(() => {
    id = try try_to_plan(short_plan("a", ["oslo"], 1m))
    _ = tasks.sleep(delay)
    _ = drain.cancel(id) catch _ {}
    some(id)
  }))

  id = planned else return  // A fault got the plan refused.
  needs_engineer = {
    _ = drain.wait(id)
    false
  } catch drain.StillTagged(report) {
    report.has_unanswered_command
  }

  // A panic can lose an answer before the planner has noted it.
  has_lost_answer = Planner.note_answer.calls.any(call => call.result is none)
  expect needs_engineer == (has_lost_answer or not every_command_was_answered())
  drain.scope(() => expect (drain.cancel(id) succeeds) == not needs_engineer)
}

type Minutes = u8 where it <= 6

type Action =
  | plan(RouterName, SiteName, Minutes)
  | postpone(u8, Minutes)
  | cancel(u8)
  | repair(RouterName, SiteName)
  | restore(u8)
  | pass(Minutes)

type Actions = List<Action> where it.size <= 30

fn times_of(id: drain.WindowId) -> (Moment, Moment) {
  status = drain.status(id)
  (status.start, status.deadline)
}

// Expects that no other window moves, and that this one only does if the call succeeds.
fn try_to_postpone(ids: [drain.WindowId], id: drain.WindowId, delay: Duration) {
  before = ids.map(times_of)
  is_accepted = drain.postpone(id, delay) succeeds
  for index, other in ids {
    (start, deadline) = before[index]
    moved = if other == id and is_accepted { delay } else { 0s }
    expect times_of(other) == (start + moved, deadline + moved)
  }
}

test "no run of plans, delays, cancels, repairs and restores strands a site or leaves a tag" (
  actions: Actions,
) {
  sim.always(no_site_is_stranded, () => drain.scope(() => {
    var ids = List<drain.WindowId>()
    for action in actions {
      match action {
        :plan(router, site, minutes) => if try_to_plan(
          short_plan(router.name, [site.name], 1m * Int(minutes))
        ) is some(id) {
          ids.push(id)
        }
        :postpone(index, minutes) => if not ids.is_empty() {
          try_to_postpone(ids, ids[Int(index) % ids.size], 1m * Int(minutes))
        }
        :cancel(index) => if not ids.is_empty() { _ = drain.cancel(ids[Int(index) % ids.size]) }
        :repair(router, site) => Routers.set(router.name, site.name, FakeSession {})
        :restore(index) => if not ids.is_empty() {
          drain.restore(ids[Int(index) % ids.size]) catch _ {}
        }
        :pass(minutes) => _ = tasks.sleep(1m * Int(minutes))
      }
    }
  }))

  expect nothing_is_tagged()
}

test "the delays of engineers who postpone a window at once all add up" {
  wanted = short_plan("a", ["oslo"], 1m)
  id = simulate(only: [], () => drain.scope(() => {
    planned = drain.plan(wanted)
    _ = tasks.map([1m, 2m, 4m], delay => drain.postpone(planned, delay))
    planned
  }))

  expect times_of(id) == (wanted.start + 7m, wanted.deadline + 7m)
  expect drain.wait(id) is :closed(_) and Clock.now() >= wanted.deadline + 7m
}

test "of a postponement and a plan that race for a site's two uplinks, exactly one is accepted" {
  (is_postponed, is_planned) = simulate(only: [], () => drain.scope(() => {
    id = drain.plan(short_plan("a", ["oslo"], 1m))
    tasks.all(
      () => {
        _ = tasks.sleep(1ms * each(0..4))
        drain.postpone(id, 10m) succeeds
      },
      () => try_to_plan(short_plan("b", ["oslo"], 11m)) is not none,
    )
  }))

  expect is_postponed != is_planned
}

test "whatever fails, a window that's postponed as it starts does nothing before its new start" {
  wanted = short_plan("a", ["oslo"], 1m)
  sim.always(no_site_is_stranded, () => simulate(() => drain.scope(() => {
    id = try_to_plan(wanted) else return
    _ = tasks.sleep(wanted.start + each(-1ms, 0ms, 1ms, 3ms, 10s) - Clock.now())
    drain.postpone(id, 10m) catch _ { return }

    _ = tasks.sleep(wanted.start + 10m - 1s - Clock.now())
    if Clock.now() < wanted.start + 10m {
      expect Routers.tag never called and drain.status(id).stage is :planned | :ended(:interrupted)
    }
  })))

  expect Routers.tag.calls.size <= 1 and Routers.close.calls.size <= 1
}

// Closes a's session with Oslo, with no faults.
fn closed_window() -> drain.WindowId {
  drain.scope(() => drain.plan(short_plan("a", ["oslo"], 0s)))
}

test "of engineers who restore a window at once, exactly one is accepted" {
  id = closed_window()
  reports = simulate(only: [], () => drain.scope(() => tasks.map_index(3, _ => {
    drain.restore(id) catch :being_restored { return "refused" }
    "{drain.wait(id)}"
  })))

  expect reports.sorted() == ["refused", "refused", "restored"]
  expect Routers.tag.calls.size == 2 and Routers.open.calls.size == 1 and nothing_is_tagged()
}

test "a wait or a cancel that races with a restore reports one of the window's outcomes" {
  id = closed_window()
  is_cancel = each(true, false)
  (outcome, _) = simulate(
    only: [],
    () => drain.scope(
      () => tasks.all(
        () => if is_cancel { drain.cancel(id) } else { drain.wait(id) },
        () => drain.restore(id),
      )
    ),
  )

  expect outcome is :closed(_) | :restored([]) or (is_cancel and outcome is :restore_canceled)
  expect drain.wait(id) is :restored([]) | :restore_canceled and nothing_is_tagged()
}

test "a cancel that comes just as a restore fails still untags" {
  id = closed_window()
  Routers.open.answer_next(:failed("locked"))
  simulate(only: [], () => drain.scope(() => {
    drain.restore(id)
    _ = tasks.sleep(1ms * each(0..12))
    expect drain.cancel(id) is :restore_canceled | :restore_failed(:open_failed("locked"))
  }))

  expect nothing_is_tagged()
}

test "whatever fails, a restore and the next window strand no site" {
  // These fall as the restore begins, as it untags, and after that.
  start = each(3m + 5ms, 4m + 10s + 5ms, 6m)
  ids = sim.always(no_site_is_stranded, () => simulate(() => drain.scope(() => {
    planned =
      [short_plan("a", ["oslo"], 0s), short_plan("b", ["oslo"], start)].filter_map(try_to_plan)
    for id in planned {
      _ = drain.wait(id) catch _ {}
      drain.restore(id, stable_for: 0s, give_up_after: 3m) catch _ {}
    }

    planned
  })))

  expect nothing_is_tagged() or ids.any(id => drain.status(id).may_be_tagged)
}

test "whatever fails, a restore reports truly, and opens only what it has tagged" {
  id = closed_window()

  // These fall in the tag, in the watch, and after the restore's end.
  delay = each(3ms, 1m, 10m)
  is_free = simulate(() => in_either_scope(() => {
    drain.restore(id, give_up_after: 5m) catch _ { return true }
    _ = tasks.sleep(delay)
    _ = drain.cancel(id) catch _ { return false }
    true
  }))

  expect not is_free or (nothing_is_tagged() and every_command_was_answered())
  expect Routers.tag.calls.size <= 2 and Routers.open.calls.size <= 1
  expect Routers.close.calls.size == 1
  expect Routers.open never called or Routers.tag.calls[1].result == :done
  if drain.status(id).stage is :ended(:restored(_)) { expect Routers.is_up("a", "oslo") }
  if Routers.tag.calls.size == 2 { expect drain.status(id).stage is not :ended(:closed(_)) }
  if Routers.open.calls.any(call => call.result is not some(:done | :failed(_))) {
    expect Routers.is_tagged("a", "oslo")
  }

  // Once the router has finished and answers again, the session can still be brought back.
  drain.scope(() => {
    if drain.settle(id) is not :restored(_) { drain.restore(id) }
    expect drain.wait(id) succeeds
  })

  _ = tasks.sleep(20s)
  expect Routers.is_up("a", "oslo") and nothing_is_tagged()
}

test "a panic as a cancel untags is reported, and doesn't end the caller" {
  simulate(
    replay: "task_panic(Planner.poll, 1), task_panic(Routers.untag, 1)",
    () => in_either_scope(() => {
      id = drain.plan(short_plan("a", ["oslo"], 1m))
      _ = tasks.sleep(2m)
      expect drain.cancel(id) fails drain.StillTagged { outcome: :interrupted, .. }
      expect drain.settle(id) == :interrupted
    }),
  )

  expect nothing_is_tagged()
}

test "a window can still be canceled if it panics, and its cleanup is then lost" {
  Routers.set("a", "oslo", FakeSession { residual_load: 1 })
  ids = simulate(
    replay: "task_panic(Planner.poll, 4), task_panic(Planner.finish, 1), cancel(Routers.neighbors, 10, other)",
    () => in_either_scope(() => {
      first = short_plan("a", ["oslo", "bergen"], 1m)
      second = short_plan("b", ["oslo"], 4m + 1ms)
      [first, second].filter_map(try_to_plan)
    }),
  )

  expect drain.scope(() => drain.cancel(ids[0])) == :interrupted
  expect nothing_is_tagged()
}
