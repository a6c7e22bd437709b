pub fn at(minute: Int) -> Moment { Moment.epoch() + 1m * minute }

// Sheds the session with oslo, from minute `from` to minute `until`.
pub fn plan_for(router: Str, from: Int = 10, until: Int = 20) -> Plan {
  Plan { router, sessions: ["oslo"], start: at(from), deadline: at(until), threshold: 1000 }
}

fn mistake_in(plan: Plan) -> Text? { plan.mistake(at(0)).map(refusal => "{refusal}") }

test "a plan is sound until its deadline" {
  expect plan_for("north").mistake(at(each(0, 10, 19))) is none
  expect plan_for("north").mistake(at(20)) == :deadline_passed
}

test "each mistake in a plan is explained" {
  plan = plan_for("north")
  expect mistake_in(Plan { ..plan, sessions: [] }) == "the plan has no sessions to shed"
  expect mistake_in(Plan { ..plan, sessions: ["a", "b", "a"] }) == "the plan lists a twice"
  expect mistake_in(plan_for("north", 10, 10)) == "the deadline has to be after the start"
  expect mistake_in(plan_for("north", -20, -10)) == "the deadline has passed"
  expect mistake_in(Plan { ..plan, threshold: -1 }) == "the threshold can't be negative"
  expect mistake_in(Plan { ..plan, threshold: 0 }) is none
  expect mistake_in(Plan { ..plan, poll_every: 0s })
    == "the time between polls has to be more than zero"
  expect mistake_in(Plan { ..plan, quiet_for: -1s })
    == "the time that traffic has to stay quiet can't be negative"
  expect mistake_in(Plan { ..plan, quiet_for: 0s }) is none
}

test "plans overlap if they share a moment" {
  plan = plan_for("north", 10, 20)
  expect plan.overlaps(plan_for("south", 20, 30)) and plan.overlaps(plan_for("south", 0, 10))
  expect plan.overlaps(plan_for("south", 12, 13))
  expect not plan.overlaps(plan_for("south", 21, 30))
  expect not plan.overlaps(plan_for("south", 0, 9))
}
