// Providers that wrap the fake routers, to make them slow.
import drain { Routers }
import net { Host }
import tasks

// Each operation takes this long to reach the router. One that's cut off meanwhile has no effect.
pub data Slow {
  listing: Duration = 0s,
  reading: Duration = 0s,
  tagging: Duration = 0s,
  closing: Duration = 0s,
  opening: Duration = 0s,
  untagging: Duration = 0s,
}

// Returns false if the call is cut off first.
fn arrives_after(delay: Duration) -> Bool { delay == 0s or tasks.sleep(delay) is :woke }

pub Slow is Routers {
  fn neighbors(self, router: Host) -> Routers.neighbors {
    if arrives_after(@listing) { Routers.neighbors(router) } else { :canceled }
  }

  fn counters(self, router: Host, neighbors: [Text]) -> Routers.counters {
    if arrives_after(@reading) { Routers.counters(router, neighbors) } else { :canceled }
  }

  fn tag(self, router: Host, neighbors: [Text], community: Str) -> Routers.tag {
    if arrives_after(@tagging) { Routers.tag(router, neighbors, community) } else { :canceled }
  }

  fn close(self, router: Host, neighbors: [Text]) -> Routers.close {
    if arrives_after(@closing) { Routers.close(router, neighbors) } else { :canceled }
  }

  fn open(self, router: Host, neighbors: [Text]) -> Routers.open {
    if arrives_after(@opening) { Routers.open(router, neighbors) } else { :canceled }
  }

  fn untag(self, router: Host, neighbors: [Text], community: Str) -> Routers.untag {
    if arrives_after(@untagging) { Routers.untag(router, neighbors, community) } else { :canceled }
  }
}
