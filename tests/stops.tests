// A tool that's stopped while its own code is busy with work that it shields from the stop.
import drain { FakeRouters, Plan, Planner, Routers, WindowId }
import runs
import sim
import tasks
import ./helpers { close, commands, network, plan_on, refusal_of, sleep }
import ./providers { Slow }

with Routers = FakeRouters.new(network()), Planner = drain.new_planner(network())

// Runs `tool` as README.md shows, and stops it after `time`. Calls take no time.
fn stop_after<R: Owned, E>(time: Duration, tool: scope fn() -> R fails E) -> R fails E {
  sim.set_max_delay(0ms)
  tasks.limit_waits(time, () => drain.scope(tool))
}

fn upgrade() { tasks.uncanceled(2h, () => sleep(1h)) }

test "a window that has yet to start sends nothing, and the shielded work finishes" {
  midnight = Clock.now()
  id = stop_after(10m, () => {
    window = drain.plan(plan_on("a", from: 30m))
    upgrade()
    window
  })

  expect Clock.now() == midnight + 1h
  expect "{drain.wait(id)}" == "interrupted" and commands().is_empty()
}

test "in a `runs.scope`, even inside `drain.scope`, a window goes on until the tool's code returns" {
  id = if each(true, false) {
    tasks.limit_waits(10m, plan_and_upgrade_in_runs_scope)
  } else {
    stop_after(10m, plan_and_upgrade_in_runs_scope)
  }

  expect drain.wait(id) is :closed(_)
}

fn plan_and_upgrade_in_runs_scope() -> WindowId {
  runs.scope(() => {
    window = drain.plan(plan_on("a", from: 30m))
    upgrade()
    window
  })
}

test "a window that has tagged untags at the stop, and doesn't close" {
  (id, _) = tasks.all(
    () => stop_after(10m, () => {
      window = drain.plan(plan_on("a", from: 9m))
      upgrade()
      window
    }),
    () => {
      sleep(10m - 1ms)
      expect commands() == ["tag"]
      sleep(2ms)
      expect commands() == ["tag", "untag"]
    },
  )

  expect "{drain.wait(id)}" == "interrupted" and commands() == ["tag", "untag"]
}

type RouterName = a | b
type Minutes = u8 where it <= 8
type Action = plan(RouterName, Minutes) | restore(u8) | pass(Minutes)
type Actions = List<(Action, Bool)> where it.size <= 12  // Each with whether it's shielded.

fn act(action: Action, edit ids: List<WindowId>) {
  match action {
    :plan(router, minutes) =>
      ids.push(drain.plan(plan_on(router.name, 1m * Int(minutes))) catch _ { return })
    :restore(choice) => drain.restore(ids[Int(choice) % ids.size]) catch _ {}
    :pass(minutes) => expect tasks.sleep(1m * Int(minutes)) is :woke or tasks.is_canceled()
  }
}

fn is_tagged() -> Bool {
  RouterName.all.any(router => Routers.is_tagged(router.name, "oslo"))
}

test "whatever a tool does or shields, a stop untags at once, and only untags follow it" (
  actions: Actions,
  minutes: Minutes,
) {
  time = 1m * Int(minutes) + 7s
  first = drain.scope(() => close(plan_on("a")))
  (_, at_stop) = tasks.all(
    () => stop_after(time, () => {
      var ids: List<WindowId> = [first]
      for (action, is_shielded) in actions {
        if not is_shielded {
          act(action, edit ids)
          continue
        }

        tasks.uncanceled(1h, () => {
          act(action, edit ids)
          expect not tasks.is_canceled()
        })
      }
    }),
    () => {
      sleep(time - 1ms)
      sent = commands()
      sleep(2ms)
      expect not is_tagged()
      sent
    },
  )

  expect commands()[at_stop.size..].all(command => command == "untag") and not is_tagged()
}

test "a restore that's watching untags at the stop" {
  id = drain.scope(() => close(plan_on("a")))
  stop_after(1m, () => {
    drain.restore(id)
    tasks.uncanceled(2h, () => {
      sleep(1m + 1ms)
      expect "{drain.wait(id)}" == "interrupted" and not is_tagged()
    })
  })
}

test "a tool that returns or fails isn't taken to have been stopped" {
  simulate(only: [], () => {
    drain.scope(() => {
      _ = drain.plan(plan_on("a", from: 1m))
      if each(true, false) { _ = drain.plan(plan_on("b", from: 1m)) }
    }) catch :strands(_) {}
  })

  expect commands() == ["tag", "close", "untag"]
}

test "a stop leaves the windows of another scope running, though they have the same planner" {
  (stopped, other) = tasks.all(
    () => stop_after(1m, () => {
      window = drain.plan(plan_on("a"))
      upgrade()
      window
    }),
    () => drain.scope(() => {
      window = drain.plan(Plan { ..plan_on("c"), sessions: ["rome"] })
      sleep(10m)
      drain.restore(window)
      window
    }),
  )

  expect drain.wait(stopped) == :interrupted and drain.wait(other) == :restored([])
}

test "a stop leaves time for an untag of four seconds" {
  midnight = Clock.now()
  id = with Routers = Slow { untagging: 4s } { stop_after(1m, () => drain.plan(plan_on("a"))) }
  expect Clock.now() == midnight + 1m + 4s and not is_tagged()
  expect "{drain.wait(id)}" == "interrupted" and Routers.close never called
}

test "a stop cuts off an untag after five seconds, and `wait` says to settle" {
  midnight = Clock.now()
  id = with Routers = Slow { untagging: 6s } { stop_after(1m, () => drain.plan(plan_on("a"))) }
  expect Clock.now() == midnight + 1m + 5s and is_tagged() and Routers.close never called
  expect drain.wait(id) fails report
    and "{report}"
      == "interrupted, and the window's routes may still be tagged; a command is unanswered, so check the router and then settle the window"
}

test "a panic in the tool's own code is no stop, and leaves the session tagged and reserved" {
  sim.allow_panics(1)
  expect tasks.isolated(() => drain.scope(() => {
    _ = drain.plan(plan_on("a"))
    sleep(1m)
    if is_tagged() { panic("a bug in the tool") }
  })) fails tasks.StopReport { reason: :panic, .. }

  sleep(5h)
  expect Routers.is_tagged("a", "oslo")
  expect Routers.close never called and Routers.untag never called
  expect drain.scope(() => refusal_of(plan_on("b")))
    == "oslo would lose its last working uplink, oslo-b (other windows have reserved oslo-a)"
}

test "a shielded cancel still untags, whether it comes just before the stop or after it" {
  Routers.close.answer_next(:failed("locked"))
  id = drain.scope(() => drain.plan(plan_on("a")))
  (time, delay) = each((59s, 4s), (2m, 20s))
  outcome = with Routers = Slow { untagging: delay } {
    stop_after(1m, () => tasks.uncanceled(1h, () => {
      sleep(time)
      drain.cancel(id)
    }))
  }

  expect outcome == :close_failed("locked") and not is_tagged()
}

test "however the tasks are ordered, shielded code can't begin a window or a restore after a stop" {
  closed = drain.scope(() => close(plan_on("a")))
  outcomes = simulate(only: [], () => tasks.limit_waits(1m, () => drain.scope(() => {
    tasks.uncanceled(1h, () => {
      sleep(10m)
      (planned, _) = tasks.all(
        () => drain.plan(Plan { ..plan_on("c"), sessions: ["rome"] }),
        () => drain.restore(closed),
      )

      (drain.wait(planned), drain.wait(closed))
    })
  })))

  expect outcomes == (:interrupted, :interrupted)
    and commands() == ["tag", "close", "untag", "untag"]
}

test "nor can a run of the tool's own, once the rest of its code has returned" {
  stop_after(1m, () => _ = runs.start(() => tasks.uncanceled(1h, () => {
    sleep(10m)
    _ = drain.plan(plan_on("a")) catch _ {}
    sleep(10m)
  })))

  expect commands().is_empty()
}

test "a stop that cuts off a close isn't blamed on the router" {
  id = with Routers = Slow { tagging: 4s, closing: 4s } {
    stop_after(4m + 6s, () => drain.plan(plan_on("a")))
  }

  expect drain.wait(id) fails drain.StillTagged {
    outcome: :interrupted,
    has_unanswered_command: true,
  }
}

test "a stop at any time before the close is confirmed ends the window as interrupted" {
  id = with Routers = Slow { tagging: 4s, closing: 4s, times_out: each(false, true) } {
    stop_after(1s + 2s * each(0..124), () => drain.plan(plan_on("a")))
  }

  expect drain.status(id).stage == :ended(:interrupted)
}
