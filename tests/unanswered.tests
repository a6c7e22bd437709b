// Commands that get no answer, and so may still arrive.
import drain { FakeRouters, Planner, Routers, StillTagged }
import tasks
import ./helpers { network, plan_on, sleep }
import ./providers { Slow }

with Routers = FakeRouters.new(network()), Planner = drain.new_planner(network())

test "a tool that retries `cancel` doesn't let a late close strand a site" {
  Routers.close.answer_next(:timed_out)
  drain.scope(() => {
    id = drain.plan(plan_on("a"))
    sleep(10m)
    for _ in 0..5 {
      _ = drain.cancel(id) catch _ {}
    }

    _ = drain.plan(plan_on("b")) catch :strands(_) {}
  })

  expect Routers.close("a.example.net", ["oslo"]) == :done  // It arrives at last.
  expect Routers.stranded_sites() == []
}

test "a close with no answer keeps its sessions until it's settled" {
  Routers.close.answer_next(:timed_out)
  drain.scope(() => {
    id = drain.plan(plan_on("a"))
    expect ("{drain.wait(id)}" catch e { "{e}" })
      == "closing failed: the router didn't answer, and the window's routes may still be tagged; a command is unanswered, so check the router and then settle the window"

    for _ in 0..5 {
      expect drain.cancel(id) fails StillTagged { has_unanswered_command: true, .. }
    }

    expect Routers.is_tagged("a", "oslo") and drain.plan(plan_on("b")) fails :strands(_)

    expect "{drain.settle(id)}" == "closing failed: the router didn't answer"
    expect not Routers.is_tagged("a", "oslo") and drain.plan(plan_on("b")) succeeds
  })
}

test "`settle` doesn't write off its own untag" {
  Routers.tag.answer_next(:timed_out)
  drain.scope(() => {
    id = drain.plan(plan_on("a"))
    sleep(1m)
    Routers.untag.answer_next(:timed_out)
    expect drain.settle(id) fails StillTagged { has_unanswered_command: true, .. }
    expect drain.cancel(id) fails StillTagged { has_unanswered_command: true, .. }
    expect Routers.untag.calls.map(call => call.result)
      == [some(:done), some(:timed_out), some(:done)]

    expect "{drain.settle(id)}" == "tagging failed: the router didn't answer"
  })
}

test "`settle` leaves a window alone until it has ended" {
  drain.scope(() => {
    id = drain.plan(plan_on("a", from: each(0s, 1h)))
    sleep(1m + 1s)
    before = drain.status(id)
    expect ("{drain.settle(id)}" catch e { "{e}" }) == "the window hasn't ended"
    expect drain.status(id) == before and before.stage is :waiting | :planned
    expect drain.wait(id) == :closed(:below_threshold)
  })
}

test "an untag that fails needs no `settle`" {
  drain.scope(() => {
    id = drain.plan(plan_on("a"))
    sleep(1m)
    expect drain.settle(id) fails :not_ended
    expect drain.status(id).stage == :waiting

    Routers.unreachable.add("a")
    expect drain.cancel(id) fails StillTagged { has_unanswered_command: false, .. }
    Routers.unreachable.clear()
    expect "{drain.cancel(id)}" == "canceled"
  })

  expect not Routers.is_tagged("a", "oslo")
}

test "`settle` writes nothing off while a command is under way" {
  Routers.tag.answer_next(:timed_out)
  with Routers = Slow { listing: 20s, untagging: 20s } {
    drain.scope(() => {
      id = drain.plan(plan_on("a"))
      while drain.status(id).stage is not :ended(_) { sleep(1s) }
      expect ("{drain.settle(id)}" catch e { "{e}" }) == "one of the window's commands is under way"
      expect drain.wait(id) fails StillTagged { has_unanswered_command: true, .. }
      expect drain.settle(id) is :tag_failed(_)
    })
  }
}

test "a check of the uplinks isn't a command, so `settle` waits for it as a cancel does" {
  with Routers = Slow { listing: 20s, untagging: 20s } {
    drain.scope(() => {
      id = drain.plan(plan_on("a"))
      while drain.status(id).stage is not :drained(_) { sleep(1s) }
      expect tasks.limit_waits(1s, () => drain.cancel(id)) fails NoAnswer {}
      expect drain.settle(id) == :canceled
    })
  }

  expect not Routers.is_tagged("a", "oslo") and Routers.close never called
}

test "engineers who settle at once, beside a tool that cancels, don't write off each other's untag" {
  Routers.close.answer_next(:timed_out)
  Routers.untag.answer_next(:timed_out)
  with Routers = Slow { listing: 20s, untagging: 20s } {
    drain.scope(() => {
      id = drain.plan(plan_on("a"))
      sleep(10m)
      reports = simulate(only: [], () => tasks.map([false, true, true, false], is_engineer => {
        _ = (if is_engineer { drain.settle(id) } else { drain.cancel(id) }) catch e {
          return if e is StillTagged(_) { "still tagged" } else { "{e}" }
        }

        "untagged"
      }))

      expect reports.sorted() == [
        "one of the window's commands is under way",
        "still tagged",
        "still tagged",
        "still tagged",
      ]
      expect drain.status(id).may_be_tagged
    })
  }
}
