# drain
A Stet package for taking routers out of service without dropping traffic. At a window's start it tags the routes announced over the chosen BGP sessions with the graceful-shutdown community (65535:0). It then polls the traffic counters until the load falls below a threshold or the deadline passes, closes the sessions, and removes the tag. It refuses any plan that would leave a site without a working uplink, and says which uplink is the last.

## Use it
Add the package with `stet add DIR ops/drain`, and write `trusted` at the end of its line in package.stet. It needs that chiefly because its router operations name the hosts that they dial. It reaches the routers only through your provider of `Routers`.

```stet
// src/maintenance.stet
import ops/drain { Network, Plan, Router, Session, Site, Uplink }
import runs

pub fn network() -> Network {
  uplinks = ["north", "south"].map(router => Uplink {
    name: "oslo-{router}",
    sessions: [Session { router, neighbor: "192.0.2.1" }],
  })
  Network.new(
    [Router { name: "north", host: "north.example" }, Router { name: "south", host: "south.example" }],
    [Site { name: "oslo", uplinks }],
  )
}

pub fn maintain(router: Str, start: Moment) -> drain.Outcome {
  // Windows run in the background of this scope, which returns once they have all ended.
  runs.scope(() => {
    window = drain.plan(Plan {
      router,
      sessions: ["192.0.2.1"],
      start,
      deadline: start + 30m,
      threshold: 1_000_000,  // bits per second
    })
    drain.wait(window)
  })
}
```

Call that inside `with drain.Routers = YourRouters {}, drain.Planner = drain.new_planner(network()) { … }`. Use one planner for the whole network. examples/basic.stet is a complete program, with a provider to start from, and `stet run examples/basic.stet` runs it.

| Call | What it does |
|-|-|
| `plan(Plan { … })` | Stores a window and returns its id, or fails with a `Refusal` such as "oslo would lose its last working uplink, oslo-north". |
| `status(id)` | Returns the window's stage and its latest load. |
| `wait(id)` | Waits for the window to end, and returns its `Outcome`. Only `:closed(_)` means that the sessions are down and work can begin. |
| `cancel(id)` | Stops the window, untags its routes, and returns its `Outcome`. |

`wait` and `cancel` fail with `StillTagged` if the routes aren't known to be untagged. Cancel again once the router answers. Bringing the sessions back after the work is up to you. NOTES.md has the finer rules.

## Rehearse a window
Your tests get `FakeRouters`, whose traffic drains two minutes after it's tagged. Time is simulated, so this takes an instant.

```stet
// src/maintenance.tests
import ops/drain { FakeRouters, FakeSession, Planner, Routers }

with Routers = FakeRouters.new(network()), Planner = drain.new_planner(network())

test "north drains and closes" {
  expect maintain("north", Clock.now() + 8h) == :closed(:below_threshold)
  expect not Routers.is_up("north", "192.0.2.1") and Routers.stranded_sites().is_empty()
}

test "north is refused while south is down" {
  Routers.set("south", "192.0.2.1", FakeSession { is_up: false })
  expect maintain("north", Clock.now() + 8h) fails :strands(_)
}
```

## What's proved
- A plan is accepted, its routes are tagged, and its sessions are closed only if, each time, every site has an uplink that the routers reported up, that the plan leaves alone, and that no other started window has taken. The check names exactly the sites that have no such uplink to spare.
- Tagging never begins before the start, or once the deadline has passed.
- Sessions are closed only after the router confirmed the tag, and a poll then gave a load below the threshold or came at or after the deadline.
- No step of a window begins twice, so a window sends at most one tag and one close. Those and the untag name just the plan's sessions.
- A window that has been canceled begins no more steps, unless it was already closing. `cancel` and `wait` only succeed if the window never tagged, or the router confirmed the untag.

## What's only tested
Collecting the routers' reports, reading the clock, choosing the host to dial, working out the load from the counters, naming the last uplink, and refusing a plan that overlaps one that hasn't started. So is that a safe plan is accepted and runs to its end on time. Simulations run windows side by side with lost and late calls, failing routers and panics, and check that no site is stranded and no tag is left unreported. It hasn't been run against a real router.
