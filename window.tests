import ./plans { at, plan_for }
import ./traffic { steady }

fn waiting_window() -> Window {
  var window = Window.new(plan_for("north", 10, 20))
  expect window.begin_tag(at(10), ["oslo"], 1)
  window.confirm_tag()
  expect window.begin_wait()
  window
}

test "tagging begins once, and not before the start" {
  var window = Window.new(plan_for("north", 10, 20))
  expect not window.begin_tag(at(9), ["oslo"], 1)
  expect window.begin_tag(at(10), ["oslo"], 1)
  expect not window.begin_tag(at(10), ["oslo"], 1)
}

test "the deadline doesn't stand in for tagging" {
  var window = Window.new(plan_for("north", 10, 20))
  expect window.begin_tag(at(10), ["oslo"], 1)
  expect not window.begin_wait()
  window.poll(steady(0), at(99))
  expect not window.begin_teardown(1)
}

test "a load at the threshold, or an unknown one, isn't drained" {
  var window = waiting_window()
  window.poll(steady(1000), at(19))
  window.poll(none, at(19))
  expect not window.begin_wait() and not window.begin_teardown(1)
  expect window.load == 1000
}

test "a load that has stayed below the threshold allows one teardown" {
  var window = waiting_window()
  window.poll(steady(999), at(11))
  expect window.begin_teardown(1)
  expect not window.begin_teardown(1)
  window.confirm_close()
  expect window.stage == :ended(:closed(:below_threshold))
}

test "the deadline ends the wait, whatever the load" {
  var window = waiting_window()
  window.poll(each(none, some(steady(5000)), some(steady(0, 119s))), at(20))
  expect window.stage == :drained(:deadline_passed)
}

test "a window that has ended begins nothing, and keeps its outcome" {
  var window = waiting_window()
  window.end(:canceled)
  window.poll(steady(0), at(20))
  expect not window.begin_teardown(1)
  window.end(:interrupted)
  expect window.stage == :ended(:canceled)
}

test "an ended window keeps its sessions until it has untagged" {
  var window = waiting_window()
  window.confirm_untag(1)
  window.end(:canceled)
  expect window.may_be_tagged() and window.should_untag() and window.reserved == ["oslo"]
  window.confirm_untag(2)
  expect not window.may_be_tagged() and not window.should_untag() and window.reserved.is_empty()
}

test "a tag that got no answer is untagged, but keeps its sessions" {
  var window = Window.new(plan_for("north", 10, 20))
  expect window.begin_tag(at(10), ["oslo"], 1)
  window.end(:tag_failed("no answer"))
  expect window.should_untag()
  window.confirm_untag(1)
  expect window.may_be_tagged()
}

test "a close that's in doubt leaves the tags on" {
  var window = waiting_window()
  window.poll(steady(0), at(11))
  expect window.begin_teardown(1)
  window.end(:close_failed("no answer"))
  expect window.may_be_tagged() and not window.should_untag()
}

test "only the commands of a finished round can be written off" {
  var window = waiting_window()
  window.end(:canceled)
  window.note_command()
  expect window.write_off() fails :command_under_way
  window.finish(0)
  window.confirm_untag(1)
  expect window.may_be_tagged()

  window.write_off()
  window.confirm_untag(2)
  expect not window.may_be_tagged()
}

test "finishing its first round again doesn't finish the untag that a cancel has begun" {
  var window = waiting_window()
  window.finish(0)
  expect window.cancel()
  window.finish(0)
  expect window.is_busy and not window.cancel()
  window.finish(window.round)
  expect not window.is_busy
}

fn names(neighbors: [Str]) -> Set<Text> { Set.of(neighbors.map(neighbor => copy neighbor)) }

// It has closed three sessions, of which lima's was down at the start.
fn closed_window(is_untagged: Bool = true) -> Window {
  var window = Window.new(Plan { ..plan_for("north"), sessions: ["oslo", "lima", "kiev"] })
  expect window.begin_tag(at(10), ["oslo", "kiev"], 1)
  window.confirm_tag()
  expect window.begin_wait()
  window.poll(steady(0), at(11))
  expect window.begin_teardown(1)
  window.confirm_close()
  if is_untagged { window.confirm_untag(1) }
  window.finish(0)
  window
}

test "a restore reopens what the window took down, and also watches what may still be tagged" {
  is_untagged = each(true, false)
  var window = closed_window(is_untagged)
  window.begin_restore(names(["kiev"]), names(["oslo", "lima"]), 2m)
  expect window.to_reopen() == ["oslo"]
  if is_untagged {
    expect window.restore?.watch.sessions == ["oslo"] and window.reserved == ["oslo"]
  } else {
    expect window.restore?.watch.sessions == ["oslo", "kiev"]
      and window.reserved == window.plan.sessions
  }
}

test "a restore opens once and only after its tag, and watches only after its open" {
  var window = closed_window()
  window.begin_restore(names([]), names(["oslo", "lima", "kiev"]), 0s)
  now = Clock.monotonic()
  both_up = Listing { asked: now, answered: now, up: names(["oslo", "kiev"]) }
  expect not window.begin_open() and window.restore_refusal() == :being_restored
  window.confirm_retag()
  expect window.begin_open() and not window.begin_open()
  window.note_listing(both_up, false)
  expect window.stage == :restoring(:opening)

  window.confirm_open()
  window.note_listing(both_up, false)
  expect window.stage == :ended(:restored(["lima"])) and window.should_untag()
  expect window.restore_refusal() == :already_restored
}

test "an open that's in doubt leaves the tags on, even after a cancel" {
  var window = closed_window()
  window.begin_restore(names([]), names(["oslo"]), 2m)
  window.confirm_retag()
  expect window.begin_open() and not window.cancel()
  expect window.stage == :ended(:restore_canceled) and not window.should_untag()
  if each(true, false) { window.confirm_open() } else { window.reject_open("locked") }
  expect window.stage == :ended(:restore_canceled) and window.should_untag()
}

test "each way for a window to end is explained" {
  outcomes: List<Outcome> = [
    :closed(:deadline_passed),
    :refused(:deadline_passed),
    :tag_failed("locked"),
    :interrupted,
    :restored(["lima", "kiev"]),
    :restore_failed(:unstable(["oslo", "kiev"])),
  ]
  expect outcomes.map(outcome => "{outcome}") == [
    "closed at the deadline",
    "called off: the deadline has passed",
    "tagging failed: locked",
    "interrupted",
    "restored, but left lima and kiev down",
    "restore failed: oslo and kiev didn't stay up",
  ]
}
