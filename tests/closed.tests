// Sessions that are up again while their window still says that work can begin.
import drain { FakeRouters, FakeSession, Network, Plan, Planner, Routers, StillTagged, WindowId }
import sim
import ./helpers { close, network, plan_on, refusal_of, site_on, sleep }

with Routers = FakeRouters.new(network()), Planner = drain.new_planner(network())

const b_is_last =
  "oslo would lose its last working uplink, oslo-b (other windows have reserved oslo-a)"

fn bring_up(router: Str) { Routers.set(router, "oslo", FakeSession {}) }

fn three_uplinks() -> Network {
  Network.new(network().routers, [site_on("oslo", ["a", "b", "c"])])
}

test "a session that's out for work is no spare for a start or a plan, up or down" {
  drain.scope(() => {
    _ = drain.plan(plan_on("a", from: 1h))
    b = drain.plan(plan_on("b", from: 3h))
    sleep(2h + 54m)
    if each(true, false) { bring_up("a") }
    expect "{drain.wait(b)}" == "called off: {b_is_last}"
    expect refusal_of(plan_on("b")) == b_is_last
  })

  expect Routers.tag(router: "b.example.net") never called
}

test "it's a spare again once its window is restored" {
  sim.set_max_delay(0ms)
  midnight = Clock.now()
  drain.scope(() => {
    a = drain.plan(plan_on("a", from: 1h))
    b = drain.plan(plan_on("b", from: 3h))
    sleep(2h + 54m)
    bring_up("a")
    sleep(1m)
    drain.restore(a)
    expect "{drain.wait(a)}" == "restored" and Clock.now() == midnight + 2h + 55m
    expect drain.wait(b) is :closed(_) and Clock.now() == midnight + 3h + 4m
  })

  expect Routers.open never called
}

test "a session that's out for work is no spare for a close"
    with Routers = FakeRouters.new(three_uplinks()), Planner = drain.new_planner(three_uplinks()) {
  sim.set_max_delay(0ms)
  midnight = Clock.now()
  drain.scope(() => {
    _ = drain.plan(plan_on("a", from: 1h))
    b = drain.plan(plan_on("b", from: 2h))
    sleep(1h + 30m)
    bring_up("a")
    sleep(31m)
    Routers.set("c", "oslo", FakeSession { is_up: false })
    expect "{drain.wait(b)}" == "called off: {b_is_last}" and Clock.now() == midnight + 2h + 4m
  })

  expect not Routers.is_tagged("b", "oslo") and Routers.close(router: "b.example.net") never called
}

test "a refusal calls an uplink reserved whether its window is closed, planned or tagged"
    with Routers = FakeRouters.new(three_uplinks()), Planner = drain.new_planner(three_uplinks()) {
  sim.set_max_delay(0ms)
  midnight = Clock.now()
  c_is_last = "oslo would lose its last working uplink, oslo-c (other windows have reserved oslo-a and oslo-b)"

  drain.scope(() => {
    _ = close(plan_on("b"))
    expect Clock.now() == midnight + 4m
    _ = drain.plan(plan_on("a", from: 1h - 4m))
    expect refusal_of(plan_on("c", from: 1h - 4m)) == c_is_last
    expect refusal_of(plan_on("c", from: 3h - 4m)) is none

    sleep(61m - 4m)
    expect Routers.is_tagged("a", "oslo") and refusal_of(plan_on("c", from: 5h - 61m)) == c_is_last
  })
}

test "it can be planned again, but only its own window's restore makes it a spare" {
  drain.scope(() => {
    first = close(plan_on("a"))
    bring_up("a")
    second = close(plan_on("a"))
    drain.restore(second)
    expect "{drain.wait(second)}" == "restored" and refusal_of(plan_on("b")) == b_is_last

    // None of these says that the work is over.
    expect drain.cancel(first) is :closed(_) and drain.settle(first) is :closed(_)
    expect drain.restore(first, stable_for: -1s) fails :negative_stable_time
    expect refusal_of(plan_on("b")) == b_is_last

    drain.restore(first)
    expect refusal_of(plan_on("b")) is none
  })
}

test "a refusal calls its uplink reserved, even if the plan is on the same session" {
  drain.scope(() => {
    _ = close(plan_on("a"))
    if each(true, false) { bring_up("a") }
    Routers.set("b", "oslo", FakeSession { is_up: false })
    expect refusal_of(plan_on("a"))
      == "oslo has no working uplink (other windows have reserved oslo-a)"
  })
}

test "a session whose close was rejected is a spare once its window is canceled" {
  Routers.close.answer_next(:failed("locked"))
  drain.scope(() => {
    id = drain.plan(plan_on("a"))
    expect drain.wait(id) fails StillTagged { .. }
    expect drain.cancel(id) == :close_failed("locked") and refusal_of(plan_on("b")) is none
  })
}

type RouterName = a | b | c
type Minutes = u8 where it <= 6
type Event = plan(RouterName) | reboot(RouterName) | restore(u8) | cancel(u8) | pass(Minutes)
type Events = List<Event> where it.size <= 20

data Job { router: Text, id: WindowId }

// Oslo would stay connected if every router on which work can begin were switched off now.
fn survives_the_work(jobs: [Job]) -> Bool {
  RouterName.all.any(router => {
    Routers.is_up(router.name, "oslo")
      and not Routers.is_tagged(router.name, "oslo")
      and not jobs.any(
        job => job.router == router.name and drain.status(job.id).stage is :ended(:closed(_))
      )
  })
}

test "whichever closed sessions come up by themselves, the work can't cut a site off" (
  events: Events,
) with Routers = FakeRouters.new(three_uplinks()), Planner = drain.new_planner(three_uplinks()) {
  drain.scope(() => {
    var jobs = ["a", "b"].map(router => Job { router, id: close(plan_on(router)) })
    for event in events + [:pass(6)] {
      match event {
        :plan(router) => {
          id = drain.plan(plan_on(router.name)) catch _ { continue }
          jobs.push(Job { router: router.name, id })
        }
        :reboot(router) => bring_up(router.name)
        :restore(choice) => drain.restore(jobs[Int(choice) % jobs.size].id) catch _ {}
        :cancel(choice) => _ = drain.cancel(jobs[Int(choice) % jobs.size].id)
        :pass(minutes) => for _ in 0..minutes {
          sleep(1m)
          expect survives_the_work(jobs)
        }
      }
    }
  })
}
