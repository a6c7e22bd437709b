// When a restore ends, on drawn runs of listings.
import drain { FakeRouters, FakeSession, Neighbor, Plan, Planner, Routers, StillTagged }
import sim
import ./helpers { close, network, plan_on }

with Routers = FakeRouters.new(network()), Planner = drain.new_planner(network())

// What one listing shows as up.
type Shows = both | oslo | kiev | neither | failed
type Repeats = Int where 1 <= it <= 6
type Script = List<(Shows, Repeats)> where it.size <= 8
type Interval = Int where 10 <= it <= 60
type Seconds = Int where 0 <= it <= 150

fn Shows.is_up(self, name: Str) -> Bool { self is :both or @name == name }

test "a restore ends at the first listing that finds every session stable, or else at the last" (
  script: Script,
  interval: Interval,
  stable_for: Seconds,
  extra: Seconds,
) {
  sim.set_max_delay(0ms)
  sessions: List<Text> = ["oslo", "kiev"]
  give_up_after = stable_for + extra + 1
  times = List.filled_by(give_up_after.ceil_div(interval), at => at * interval) + [give_up_after]
  drawn = script.flat_map(((shows, repeats)) => List.filled(repeats, shows))
  listings = drawn + List.filled(times.size, Shows.both)

  // A session is stable if some listing from long enough ago, and all since, show it as up.
  unstable = List.filled_by(times.size, last => sessions.filter(name => {
    not List.filled_by(last + 1, first => first).any(first => {
      times[last] - times[first] >= stable_for
        and listings[first..=last].all(shows => shows.is_up(name))
    })
  }))

  ending = unstable.find_where(names => names.is_empty()) else (times.size - 1)
  Routers.set("a", "kiev", FakeSession {})
  drain.scope(() => {
    id = close(Plan { ..plan_on("a"), sessions, poll_every: 1s * interval })
    asked = Routers.neighbors.calls.size
    for shows in [Shows.neither] + listings[..=ending] {
      listed = sessions.map(name => Neighbor { name, is_up: shows.is_up(name) })
      Routers.neighbors.answer_next(
        if shows is :failed { :failed("busy") } else { :listed(listed) }
      )
    }

    began = Clock.now()
    drain.restore(id, 1s * stable_for, 1s * give_up_after)
    if unstable[ending].is_empty() {
      expect drain.wait(id) == :restored([])
    } else {
      outcome = drain.wait(id) catch StillTagged(report) { report.outcome }
      expect outcome == :restore_failed(:unstable(unstable[ending]))
    }

    expect Clock.now() == began + 1s * times[ending]
    expect Routers.neighbors.calls.size == asked + 1 + ending + 1
    expect sessions.all(name => Routers.is_tagged("a", name) == not unstable[ending].is_empty())
  })
}
