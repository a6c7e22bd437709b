// Ids that came from another planner.
import drain { FakeRouters, Planner, Routers }
import sim
import tasks
import ./helpers { run }
import ./norway { both_sites_on, norway }

with Routers = FakeRouters.new(norway()), Planner = drain.new_planner(norway())

test "a window that another planner canceled isn't reported as closed" {
  sim.allow_panics(1)
  canceled = drain.scope(() => {
    id = drain.plan(both_sites_on("north"))
    expect drain.cancel(id) == :canceled
    id
  })

  // A tool needs a new planner whenever its inventory changes.
  with Planner = drain.new_planner(norway()) {
    expect run(both_sites_on("south")) == :closed(:below_threshold)
    expect tasks.isolated(() => drain.wait(canceled)) fails tasks.StopReport { reason: :panic, .. }
  }
}

type Request = status | postpone | wait | cancel | settle | restore

test "no call takes another planner's id, or disturbs this planner's windows" {
  sim.allow_panics(1)

  // The two planners begin as copies, and may even be given the same plans.
  planner = drain.new_planner(norway())
  plans = [both_sites_on("north", 1h, 2h), both_sites_on("north", 3h, 4h)]
  ids = with Planner = copy planner {
    drain.scope(() => plans.map(wanted => {
      id = drain.plan(wanted)
      _ = drain.cancel(id)
      id
    }))
  }

  other = ids[each(0..2)]
  request = each(Request.all)
  with Planner = copy planner {
    drain.scope(() => {
      own = plans[..each(0..=2)].map(wanted => drain.plan(wanted))
      expect tasks.isolated(() => match request {
        :status => _ = drain.status(other)
        :postpone => drain.postpone(other, 1m)
        :wait => _ = drain.wait(other)
        :cancel => _ = drain.cancel(other)
        :settle => _ = drain.settle(other)
        :restore => drain.restore(other)
      }) fails tasks.StopReport { reason: :panic, .. }

      expect not own.has(other) and own.all(id => drain.status(id).stage == :planned)
    })
  }
}
