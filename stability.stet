// Follows some sessions through a router's listings, to tell when they've stayed up for long
// enough.

// The router listed its sessions at some time between `asked` and `answered`. If it failed to, none
// is up.
internal data Listing { asked: MonotonicTime, answered: MonotonicTime, up: Set<Text> }

internal type Watch {
  internal readonly sessions: List<Text>,
  internal readonly stable_for: Duration,
  // For each session that's up, when the first of its latest listings in a row was answered.
  up_since: Map<Text, MonotonicTime> = Map(),
  internal readonly listings: ProofOnly<List<Listing>> = proof_only([]),
}
  claim every neighbor, since in @up_since { is_up_since(neighbor, since, @listings) }

// One listing was answered at `since`, and it and all that followed showed the session as up.
spec fn is_up_since(neighbor: Text, since: MonotonicTime, listings: [Listing]) -> Bool {
  any first, opening in listings {
    opening.answered == since
      and every index in first..listings.size { listings[index].up.has(neighbor) }
  }
}

// The session's latest listings in a row show it as up, and span `stable_for`.
internal spec fn Watch.is_stable(self, neighbor: Text) -> Bool {
  any first, opening in @listings {
    (every index in first..@listings.size { @listings[index].up.has(neighbor) })
      and (@stable_for <= 0s
        or @listings[@listings.size - 1].asked - opening.answered >= @stable_for)
  }
}

internal fn Watch.new(take sessions: List<Text>, stable_for: Duration) -> Watch {
  claim result.sessions == sessions and result.stable_for == stable_for
  claim result.listings.is_empty()

  Watch { sessions, stable_for }
}

// Takes the next listing, and returns the sessions that aren't stable yet.
internal fn Watch.note(edit self, listing: Listing) -> List<Text> {
  claim @sessions == old @sessions and @stable_for == old @stable_for
  claim identical(@listings, old @listings + [listing])
  claim every neighbor in @sessions { result.has(neighbor) or @is_stable(neighbor) }

  var up_since = Map<Text, MonotonicTime>(), unstable = List<Text>()
  for neighbor in @sessions {
    if not listing.up.has(neighbor) {
      unstable.push(neighbor)
      continue
    }

    since = @up_since.get(neighbor) else listing.answered
    up_since[neighbor] = since

    // This is the shortest that the span can have been, so a slow answer can't stand in for it.
    if max(listing.asked - since, 0s) < @stable_for { unstable.push(neighbor) }
  }

  @up_since = up_since
  @listings = proof_only(@listings + [listing])
  unstable
}
