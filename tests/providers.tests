// Providers that wrap the fake routers, to make them slow or out of date.
import drain { Routers }
import net { Host }
import tasks

// Each operation takes this long to reach the router. One that's cut off meanwhile has no effect.
pub data Slow {
  listing: Duration = 0s,
  reading: Duration = 0s,
  tagging: Duration = 0s,
  closing: Duration = 0s,
  opening: Duration = 0s,
  untagging: Duration = 0s,
  only: Text = "",  // Just the routers whose hosts begin with this are slow.
  // If so, a tag or a close that's cut off returns `:timed_out`, and not `:canceled`.
  times_out: Bool = false,
}

// Returns false if the call is cut off first.
fn Slow.reaches(self, router: Host, delay: Duration) -> Bool {
  delay == 0s or not router.starts_with(@only) or tasks.sleep(delay) is :woke
}

pub Slow is Routers {
  fn neighbors(self, router: Host) -> Routers.neighbors {
    if @reaches(router, @listing) { Routers.neighbors(router) } else { :canceled }
  }

  fn counters(self, router: Host, neighbors: [Text]) -> Routers.counters {
    if @reaches(router, @reading) { Routers.counters(router, neighbors) } else { :canceled }
  }

  fn tag(self, router: Host, neighbors: [Text], community: Str) -> Routers.tag {
    if @reaches(router, @tagging) { return Routers.tag(router, neighbors, community) }
    if @times_out { :timed_out } else { :canceled }
  }

  fn close(self, router: Host, neighbors: [Text]) -> Routers.close {
    if @reaches(router, @closing) { return Routers.close(router, neighbors) }
    if @times_out { :timed_out } else { :canceled }
  }

  fn open(self, router: Host, neighbors: [Text]) -> Routers.open {
    if @reaches(router, @opening) { Routers.open(router, neighbors) } else { :canceled }
  }

  fn untag(self, router: Host, neighbors: [Text], community: Str) -> Routers.untag {
    if @reaches(router, @untagging) {
      Routers.untag(router, neighbors, community)
    } else {
      :canceled
    }
  }
}

// A listing that's asked for between these times, inclusive, is twenty seconds old when it arrives.
pub data StaleListings { from: Moment, until: Moment }

pub StaleListings is Routers {
  forward counters, tag, untag, close, open

  fn neighbors(self, router: Host) -> Routers.neighbors {
    answer = Routers.neighbors(router)
    if @from <= Clock.now() <= @until { _ = tasks.sleep(20s) }
    answer
  }
}

// Oslo's link carries 1 Gb/s throughout, but its counter only moves every `refresh_every`.
pub data LazyCounters { refresh_every: Duration, since: MonotonicTime }

pub LazyCounters is Routers {
  forward neighbors, tag, untag, close, open

  fn counters(self, _router: Host, _neighbors: [Text]) -> Routers.counters {
    elapsed = (Clock.monotonic() - @since).seconds()
    counted((elapsed - elapsed % @refresh_every.seconds()) * 125_000_000)
  }
}

// A reading of Oslo's counter.
pub fn counted(bytes: Int) -> Routers.counters { :counted(Map.of_pairs([("oslo", u64(bytes))])) }
