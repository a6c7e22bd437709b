// Commands that get no answer, and so may still arrive.
import drain { FakeRouters, Planner, Routers }
import runs
import ./europe { network, plan_on, sleep }

with Routers = FakeRouters.new(network()), Planner = drain.new_planner(network())

test "a tool that retries `cancel` doesn't let a late close strand a site" {
  Routers.close.answer_next(:timed_out)
  runs.scope(() => {
    id = drain.plan(plan_on("a"))
    sleep(10m)
    for _ in 0..5 {
      _ = drain.cancel(id) catch _ {}
    }

    _ = drain.plan(plan_on("b")) catch :strands(_) {}
  })

  expect Routers.close("a.example.net", ["oslo"]) == :done  // It arrives at last.
  expect Routers.stranded_sites() == []
}
