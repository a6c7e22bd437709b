// Which reason is given when a call could be refused for several.
import drain { FakeRouters, Plan, Planner, Routers }
import ./helpers { network, plan_on, refusal_of }

with Routers = FakeRouters.new(network()), Planner = drain.new_planner(network())

test "a plan's own mistakes come before an unknown router, and its sessions before its threshold" {
  wanted = Plan { ..plan_on("z"), threshold: -1 }
  drain.scope(() => {
    expect refusal_of(wanted) == "the threshold can't be negative"
    expect refusal_of(Plan { ..wanted, sessions: ["oslo", "oslo"] }) == "the plan lists oslo twice"
  })
}

test "a plan is refused for the first of its sessions that's reserved or unknown" {
  drain.scope(() => {
    _ = drain.plan(plan_on("a"))
    expect refusal_of(Plan { ..plan_on("a"), sessions: ["oslo", "lima"] })
      == "another window has reserved the session with oslo"
    expect refusal_of(Plan { ..plan_on("a"), sessions: ["lima", "oslo"] })
      == "the router has no session with lima"
  })
}

test "a call's times come before its window's stage, and both before any router is asked" {
  drain.scope(() => {
    id = drain.plan(plan_on("a", from: 1h))
    expect drain.cancel(id) == :canceled
    Routers.unreachable.add("a")
    asked = Routers.neighbors.calls.size

    expect drain.postpone(id, 0s) fails why and "{why}" == "the delay has to be more than zero"
    expect drain.restore(id, stable_for: -1s) fails why
      and "{why}" == "the time that sessions have to stay up can't be negative"
    expect drain.restore(id) fails why and "{why}" == "the window never sent a close"
    expect Routers.neighbors.calls.size == asked
  })
}
