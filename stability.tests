// A listing that's asked for `at` after the `start`, and takes `delay` to arrive.
fn listing(start: MonotonicTime, at: Duration, up: [Str], delay: Duration = 0s) -> Listing {
  Listing { asked: start + at, answered: start + at + delay, up: Set.of(up.map(name => copy name)) }
}

test "each session has a count of its own, which starts again when it's down" {
  start = Clock.monotonic()
  var watch = Watch.new(["oslo", "kiev"], 1m)
  expect watch.note(listing(start, 0s, ["kiev"])) == ["oslo", "kiev"]
  expect watch.note(listing(start, 30s, ["kiev", "oslo"])) == ["oslo", "kiev"]
  expect watch.note(listing(start, 60s, ["kiev", "oslo"])) == ["oslo"]
  expect watch.note(listing(start, 90s, ["oslo"])) == ["kiev"]
  expect watch.note(listing(start, 120s, ["kiev", "oslo"])) == ["kiev"]
  expect watch.note(listing(start, 180s, ["kiev", "oslo"])) == []
}

test "a slow answer doesn't count toward the span" {
  start = Clock.monotonic()
  var watch = Watch.new(["oslo"], 1m)
  expect watch.note(listing(start, 0s, ["oslo"], delay: 20s)) == ["oslo"]
  expect watch.note(listing(start, 79s, ["oslo"], delay: 1s)) == ["oslo"]
  expect watch.note(listing(start, 80s, ["oslo"], delay: 20s)) == []
}

test "with a `stable_for` of zero one listing is enough, however slow, if it shows the session up" {
  var watch = Watch.new(["oslo", "kiev"], 0s)
  expect watch.note(listing(Clock.monotonic(), 0s, ["oslo"], delay: each(0s, 20s))) == ["kiev"]
}
