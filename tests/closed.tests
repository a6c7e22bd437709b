// Sessions that are up again while their window still says that work can begin.
import drain { FakeRouters, FakeSession, Network, Plan, Planner, Routers, StillTagged }
import runs
import sim
import ./europe { close, network, plan_on, site_on, sleep }

with Routers = FakeRouters.new(network()), Planner = drain.new_planner(network())

const b_is_last =
  "oslo would lose its last working uplink, oslo-b (other windows have reserved oslo-a)"

fn bring_up(router: Str) { Routers.set(router, "oslo", FakeSession {}) }

fn refusal(wanted: Plan) -> Text? {
  _ = drain.plan(wanted) catch why { return "{why}" }
  none
}

fn three_uplinks() -> Network {
  Network.new(network().routers, [site_on("oslo", ["a", "b", "c"])])
}

test "a session that's out for work is no spare for a start or a plan, up or down" {
  runs.scope(() => {
    _ = drain.plan(plan_on("a", from: 1h))
    b = drain.plan(plan_on("b", from: 3h))
    sleep(2h + 54m)
    if each(true, false) { bring_up("a") }
    expect "{drain.wait(b)}" == "called off: {b_is_last}"
    expect refusal(plan_on("b")) == b_is_last
  })

  expect Routers.tag(router: "b.example.net") never called
}

test "it's a spare again once its window is restored" {
  sim.set_max_delay(0ms)
  midnight = Clock.now()
  runs.scope(() => {
    a = drain.plan(plan_on("a", from: 1h))
    b = drain.plan(plan_on("b", from: 3h))
    sleep(2h + 54m)
    bring_up("a")
    sleep(1m)
    drain.restore(a)
    expect "{drain.wait(a)}" == "restored" and Clock.now() == midnight + 2h + 55m
    expect drain.wait(b) is :closed(_) and Clock.now() == midnight + 3h + 4m
  })

  expect Routers.open never called
}

test "a session that's out for work is no spare for a close"
    with Routers = FakeRouters.new(three_uplinks()), Planner = drain.new_planner(three_uplinks()) {
  sim.set_max_delay(0ms)
  midnight = Clock.now()
  runs.scope(() => {
    _ = drain.plan(plan_on("a", from: 1h))
    b = drain.plan(plan_on("b", from: 2h))
    sleep(1h + 30m)
    bring_up("a")
    sleep(31m)
    Routers.set("c", "oslo", FakeSession { is_up: false })
    expect "{drain.wait(b)}" == "called off: {b_is_last}" and Clock.now() == midnight + 2h + 4m
  })

  expect not Routers.is_tagged("b", "oslo") and Routers.close(router: "b.example.net") never called
}

test "it can be planned again, but only its own window's restore makes it a spare" {
  runs.scope(() => {
    first = close(plan_on("a"))
    bring_up("a")
    second = close(plan_on("a"))
    drain.restore(second)
    expect "{drain.wait(second)}" == "restored" and refusal(plan_on("b")) == b_is_last

    // None of these says that the work is over.
    expect drain.cancel(first) is :closed(_) and drain.settle(first) is :closed(_)
    expect drain.restore(first, stable_for: -1s) fails :negative_stable_time
    expect refusal(plan_on("b")) == b_is_last

    drain.restore(first)
    expect refusal(plan_on("b")) is none
  })
}

test "a refusal calls its uplink reserved, even if the plan is on the same session" {
  runs.scope(() => {
    _ = close(plan_on("a"))
    if each(true, false) { bring_up("a") }
    Routers.set("b", "oslo", FakeSession { is_up: false })
    expect refusal(plan_on("a"))
      == "oslo has no working uplink (other windows have reserved oslo-a)"
  })
}

test "a session whose close was rejected is a spare once its window is canceled" {
  Routers.close.answer_next(:failed("locked"))
  runs.scope(() => {
    id = drain.plan(plan_on("a"))
    expect drain.wait(id) fails StillTagged { .. }
    expect drain.cancel(id) == :close_failed("locked") and refusal(plan_on("b")) is none
  })
}
