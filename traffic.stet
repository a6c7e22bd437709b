// Works out the load on some sessions from two readings of their traffic counters.

// The counters were read at some time between `asked` and `answered`.
internal data Reading { asked: MonotonicTime, answered: MonotonicTime, bytes: Map<Text, u64> }

// Returns the neighbors' total load in bits per second, or none if the readings don't show it. A
// counter that's missing, or was cleared, must never pass for a quiet link.
internal fn load_between(earlier: Reading, later: Reading, neighbors: [Text]) -> Int? {
  // This is the shortest that the interval can have been, so a slow answer can't make the load look
  // lower than it is.
  elapsed = later.asked - earlier.answered
  if elapsed <= 0s { return none }

  var bytes: i128 = 0
  for neighbor in neighbors {
    first = try earlier.bytes.get(neighbor)
    second = try later.bytes.get(neighbor)
    if second < first { return none }
    bytes += i128(second - first)
  }

  Int.of(bytes * 8 * 1_000_000 / i128(elapsed.micros()))
}
