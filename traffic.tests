// Returns the load on neighbors a and b, from readings that each took `delay` to arrive.
fn load(earlier: [(Text, u64)], later: [(Text, u64)], gap: Duration, delay: Duration = 0s) -> Int? {
  start = Clock.monotonic()
  again = start + delay + gap
  load_between(
    Reading { asked: start, answered: start + delay, bytes: Map.of_pairs(earlier) },
    Reading { asked: again, answered: again + delay, bytes: Map.of_pairs(later) },
    ["a", "b"],
  )
}

test "the load is the total of the named sessions, in bits per second" {
  expect load([("a", 100), ("b", 0), ("c", 0)], [("a", 1100), ("b", 250), ("c", 999)], 10s) == 1000
  expect load([("a", 7), ("b", 7)], [("a", 7), ("b", 7)], 10s) == 0
}

test "a slow answer doesn't lower the load" {
  expect load([("a", 0), ("b", 0)], [("a", 1250), ("b", 0)], 10s, delay: 20s) == 1000
}

test "a counter that was cleared gives no load, even if another makes up for it" {
  expect load([("a", 500), ("b", 0)], [("a", 0), ("b", 500)], 10s) is none
}

test "a counter that's missing from either reading gives no load" {
  expect load([("a", 0)], [("a", 0), ("b", 0)], 10s) is none
  expect load([("a", 0), ("b", 0)], [("a", 0)], 10s) is none
}

test "readings with no time between them give no load" {
  expect load([("a", 0), ("b", 0)], [("a", 0), ("b", 0)], each(0s, -1s)) is none
}

test "counters that jump by more than any link could carry give no load" {
  most = u64.max_value()
  expect load([("a", 0), ("b", 0)], [("a", most), ("b", most)], 1s) is none
  expect load([("a", most - 125), ("b", most)], [("a", most), ("b", most)], 1s) == 1000
}

// A load that was measured over `time`, from now.
pub fn steady(bits: Int, time: Duration = 2m) -> Measurement {
  from = Clock.monotonic()
  Measurement { load: bits, from, until: from + time }
}
