// Works out the load on some sessions from two readings of their traffic counters.

// The counters were read at some time between `asked` and `answered`.
internal data Reading { asked: MonotonicTime, answered: MonotonicTime, bytes: Map<Text, u64> }

// A load, and the shortest interval that it can have been measured over.
internal data Measurement { load: Int, from: MonotonicTime, until: MonotonicTime }

internal fn measure(earlier: Reading, later: Reading, neighbors: [Text]) -> Measurement? {
  claim before load_between(first, second, names) {
    identical(first, earlier) and identical(second, later) and names == neighbors
  }

  claim last load_between returned measured and measured == result?.load
  claim if result is some(found) {
    found.from == earlier.answered and found.until == later.asked
  }

  load = try load_between(earlier, later, neighbors)
  Measurement { load, from: earlier.answered, until: later.asked }
}

// Returns the neighbors' total load in bits per second, or none if the readings don't show it. A
// counter that's missing, or was cleared, must never pass for a quiet link.
internal fn load_between(earlier: Reading, later: Reading, neighbors: [Text]) -> Int? {
  spec micros = (later.asked - earlier.answered).micros()
  spec bits = 8 * neighbors.sum(neighbor => carried(earlier, later, neighbor))
  spec is_shown = micros > 0
    and every neighbor in neighbors { is_counted(earlier, later, neighbor) }

  claim (result is not none) == (is_shown and bits * 1_000_000 / micros <= Int.max_value())
  claim if result is some(load) { load == bits * 1_000_000 / micros }

  // No one session carried more than the load allows for, whatever the other counters did.
  claim if result is some(load) {
    every neighbor in neighbors {
      8 * carried(earlier, later, neighbor) * 1_000_000 < (load + 1) * micros
    }
  }

  // This is the shortest that the interval can have been, so a slow answer can't make the load look
  // lower than it is.
  elapsed = later.asked - earlier.answered
  if elapsed <= 0s { return none }

  var bytes: i128 = 0
  for at, neighbor in neighbors {
    invariant bytes == neighbors[..at].sum(done => carried(earlier, later, done))

    first = try earlier.bytes.get(neighbor)
    second = try later.bytes.get(neighbor)
    if second < first { return none }
    bytes += i128(second - first)
  }

  Int.of(bytes * 8 * 1_000_000 / i128(elapsed.micros()))
}

spec fn is_counted(earlier: Reading, later: Reading, neighbor: Str) -> Bool {
  earlier.bytes.get(neighbor) is some(first)
    and later.bytes.get(neighbor) is some(second)
    and first <= second
}

spec fn carried(earlier: Reading, later: Reading, neighbor: Str) -> Int {
  Int(later.bytes.get(neighbor) else 0) - Int(earlier.bytes.get(neighbor) else 0)
}
