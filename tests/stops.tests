// A tool that's stopped while its own code is busy with work that it shields from the stop.
import drain { FakeRouters, Planner, Routers, WindowId }
import runs
import sim
import tasks
import ./europe { close, network, plan_on, sleep }

with Routers = FakeRouters.new(network()), Planner = drain.new_planner(network())

// Runs `tool` as README.md shows, and stops it after `time`. Calls take no time.
fn stop_after<R: Owned, E>(time: Duration, tool: scope fn() -> R fails E) -> R fails E {
  sim.set_max_delay(0ms)
  tasks.limit_waits(time, () => runs.scope(tool))
}

fn upgrade() { tasks.uncanceled(2h, () => sleep(1h)) }

// How many tags, closes, opens and untags have been sent.
fn commands() -> (Int, Int, Int, Int) {
  (
    Routers.tag.calls.size,
    Routers.close.calls.size,
    Routers.open.calls.size,
    Routers.untag.calls.size,
  )
}

test "a window that has yet to start sends nothing, and the shielded work finishes" {
  midnight = Clock.now()
  id = stop_after(10m, () => {
    window = drain.plan(plan_on("a", from: 30m))
    upgrade()
    window
  })

  expect Clock.now() == midnight + 1h
  expect "{drain.wait(id)}" == "interrupted" and commands() == (0, 0, 0, 0)
}

test "a window that has tagged untags at the stop, and doesn't close" {
  (id, _) = tasks.all(
    () => stop_after(10m, () => {
      window = drain.plan(plan_on("a", from: 9m))
      upgrade()
      window
    }),
    () => {
      sleep(10m - 1ms)
      expect commands() == (1, 0, 0, 0)
      sleep(2ms)
      expect commands() == (1, 0, 0, 1)
    },
  )

  expect "{drain.wait(id)}" == "interrupted" and commands() == (1, 0, 0, 1)
}

type RouterName = a | b
type Minutes = u8 where it <= 8
type Action = plan(RouterName, Minutes) | restore(u8) | pass(Minutes)
type Actions = List<(Action, Bool)> where it.size <= 12  // Each with whether it's shielded.

fn act(action: Action, edit ids: List<WindowId>) {
  match action {
    :plan(router, minutes) =>
      ids.push(drain.plan(plan_on(router.name, 1m * Int(minutes))) catch _ { return })
    :restore(choice) => drain.restore(ids[Int(choice) % ids.size]) catch _ {}
    :pass(minutes) => expect tasks.sleep(1m * Int(minutes)) is :woke or tasks.is_canceled()
  }
}

fn is_tagged() -> Bool {
  RouterName.all.any(router => Routers.is_tagged(router.name, "oslo"))
}

test "whatever a tool does or shields, a stop untags at once, and only untags follow it" (
  actions: Actions,
  minutes: Minutes,
) {
  time = 1m * Int(minutes) + 7s
  first = runs.scope(() => close(plan_on("a")))
  (_, at_stop) = tasks.all(
    () => stop_after(time, () => {
      var ids: List<WindowId> = [first]
      for (action, is_shielded) in actions {
        if not is_shielded {
          act(action, edit ids)
          continue
        }

        tasks.uncanceled(1h, () => {
          act(action, edit ids)
          expect not tasks.is_canceled()
        })
      }
    }),
    () => {
      sleep(time - 1ms)
      sent = commands()
      sleep(2ms)
      expect not is_tagged()
      sent
    },
  )

  (tags, closes, opens, _) = commands()
  expect (tags, closes, opens) == (at_stop.0, at_stop.1, at_stop.2) and not is_tagged()
}
