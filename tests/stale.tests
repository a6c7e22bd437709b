// What other windows can do while a restore waits for its router's listing.
import drain { FakeRouters, FakeSession, Plan, Planner, Routers, WindowId }
import sim
import tasks
import ./helpers { close, network, plan_on, sleep }
import ./providers { StaleListings }

with Routers = FakeRouters.new(network()), Planner = drain.new_planner(network())

type Meanwhile = rely_on_it | restore_and_cancel | take_it | work_at_rome(Text)

fn act(meanwhile: Meanwhile, id: WindowId) {
  match meanwhile {
    :rely_on_it => {
      expect Routers.open("a.example.net", ["oslo"]) == :done  // By hand.
      sleep(5s)
      _ = drain.plan(plan_on("b"))
    }
    :restore_and_cancel => {
      drain.restore(id)
      sleep(5s)
      expect drain.cancel(id) == :restore_canceled
    }
    :take_it => _ = drain.plan(plan_on("a"))
    :work_at_rome(router) => _ = drain.plan(Plan { ..plan_on(router), sessions: ["rome"] })
  }
}

// The close fails but takes effect. Unlike a closed window's, the session is a spare if it comes
// up.
fn close_and_fail() -> WindowId {
  Routers.close.answer_next(:failed("locked"))
  id = drain.plan(plan_on("a"))
  sleep(5m)
  Routers.set("a", "oslo", FakeSession { is_up: false, open_time: 1s })
  expect drain.cancel(id) is :close_failed(_)
  id
}

// Restores a window on a's session with Oslo, and acts five seconds into its listing. Returns the
// outcome or the refusal.
fn race(meanwhile: Meanwhile) -> Text {
  sim.set_max_delay(0ms)
  Routers.set("a", "oslo", FakeSession { open_time: 1s })
  id = drain.scope(() => if meanwhile is :rely_on_it {
    close_and_fail()
  } else {
    close(plan_on("a"))
  })

  at = Clock.now() + 1h
  sim.always(
    () => Routers.stranded_sites().is_empty(),
    () => with Routers = StaleListings { from: at, until: at } {
      drain.scope(() => {
        sleep(at - Clock.now())
        (refusal, _) = tasks.all(
          () => {
            drain.restore(id) catch why { return some("{why}") }
            none
          },
          () => {
            sleep(5s)
            act(meanwhile, id)
          },
        )

        refusal else "{drain.wait(id)}"
      })
    },
  )
}

test "a restore doesn't tag a session that came up, and became a spare, while it was being listed" {
  expect race(:rely_on_it) == "restored" and Routers.open.calls.size == 1
}

test "a restore doesn't go by a listing from before another restore brought the session back" {
  expect race(:restore_and_cancel) == "restored" and Routers.open.calls.size == 1
}

test "a restore is refused if another window takes the session while it's being listed" {
  expect race(:take_it) == "another window has reserved the session with oslo"
  expect Routers.open never called
}

test "a window at another site doesn't make a restore ask again" {
  Routers.set("a", "rome", FakeSession {})
  expect race(:work_at_rome(each("a", "c"))) == "restored"
  expect Planner.begin_restore.calls.size == 1
}
