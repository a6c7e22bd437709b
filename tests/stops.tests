// A tool that's stopped while its own code is busy with work that it shields from the stop.
import drain { FakeRouters, Planner, Routers, WindowId }
import runs
import sim
import tasks
import ./europe { close, network, plan_on, sleep }

with Routers = FakeRouters.new(network()), Planner = drain.new_planner(network())

// Runs `tool` as README.md shows, and stops it after `time`. Calls take no time.
fn stop_after<R: Owned, E>(time: Duration, tool: scope fn() -> R fails E) -> R fails E {
  sim.set_max_delay(0ms)
  tasks.limit_waits(time, () => runs.scope(tool))
}

fn upgrade() { tasks.uncanceled(2h, () => sleep(1h)) }

// How many tags, closes, opens and untags have been sent.
fn commands() -> (Int, Int, Int, Int) {
  (
    Routers.tag.calls.size,
    Routers.close.calls.size,
    Routers.open.calls.size,
    Routers.untag.calls.size,
  )
}

test "a window that has yet to start sends nothing, and the shielded work finishes" {
  midnight = Clock.now()
  id = stop_after(10m, () => {
    window = drain.plan(plan_on("a", from: 30m))
    upgrade()
    window
  })

  expect Clock.now() == midnight + 1h
  expect "{drain.wait(id)}" == "interrupted" and commands() == (0, 0, 0, 0)
}

test "a window that has tagged untags at the stop, and doesn't close" {
  (id, _) = tasks.all(
    () => stop_after(10m, () => {
      window = drain.plan(plan_on("a", from: 9m))
      upgrade()
      window
    }),
    () => {
      sleep(10m - 1ms)
      expect commands() == (1, 0, 0, 0)
      sleep(2ms)
      expect commands() == (1, 0, 0, 1)
    },
  )

  expect "{drain.wait(id)}" == "interrupted" and commands() == (1, 0, 0, 1)
}
