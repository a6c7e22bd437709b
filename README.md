# drain
drain is a Stet package for network operators who need to take a router out of service without dropping traffic. You import it into your maintenance tool and plan a *window*, which names a router, the BGP sessions to shed, a start and a deadline.

At the start, the package tags the routes on those sessions with the graceful-shutdown community (65535:0), so that neighbors prefer other paths. Once the traffic has drained or the deadline has passed, it closes the sessions and removes the tag. After your work, a *restore* reopens them with the tag on, and removes it once they've stayed up. A plan that would leave a site without a working uplink is refused, and the refusal says which uplink is the last.

To watch that happen on pretend routers, run `stet run examples/basic.stet` in this folder. It takes about three seconds.

## Your first night
**Add the package** to your tool with `stet add DIR ops/drain`, where DIR is this folder. As that command tells you, write `trusted` at the end of the package's line in package.stet.

**Describe your network, and plan the night.** Oslo has an uplink on each of two routers, and this works on them in turn.

```stet
// src/maintenance.stet
import ops/drain { Network, Plan, Router, Session, Site, Uplink }

pub fn network() -> Network {
  uplinks = ["north", "south"].map(router => Uplink {
    name: "oslo-{router}",
    sessions: [Session { router, neighbor: "192.0.2.1" }],
  })
  Network.new(
    [Router { name: "north", host: "north.example" }, Router { name: "south", host: "south.example" }],
    [Site { name: "oslo", uplinks }],
  )
}

pub fn plan_on(router: Str, start: Moment) -> Plan {
  // The threshold is in bits per second.
  Plan { router, sessions: ["192.0.2.1"], start, deadline: start + 30m, threshold: 1_000_000 }
}

// Plans both of the night's windows, and then sees each one through. `work` is the job itself.
pub fn night(midnight: Moment, work: fn(Str)) -> List<drain.Outcome> {
  drain.scope(() => {
    north = drain.plan(plan_on("north", midnight + 1h))
    south = drain.plan(plan_on("south", midnight + 3h))  // It's called off unless north is back.

    [("north", north), ("south", south)].map(((router, window)) => {
      outcome = drain.wait(window)
      if outcome is not :closed(_) { return outcome }

      work(router)
      drain.restore(window)
      drain.wait(window)
    })
  })
}
```

**Rehearse it** with `stet test`. Your tests get `FakeRouters`, on which traffic drains two minutes after it's tagged, and a session comes up 20 seconds after it's opened. Time is simulated, so the night takes an instant.

```stet
// src/maintenance.tests
import ops/drain { FakeRouters, FakeSession, Planner, Routers }

with Routers = FakeRouters.new(network()), Planner = drain.new_planner(network())

test "both routers are drained, worked on and restored" {
  outcomes = night(Clock.now(), router => expect not Routers.is_up(router, "192.0.2.1"))
  expect outcomes == [:restored([]), :restored([])]
}

test "north is refused while south is down" {
  Routers.set("south", "192.0.2.1", FakeSession { is_up: false })
  expect night(Clock.now(), _ => {}) fails why
    and "{why}" == "oslo would lose its last working uplink, oslo-north"
}

test "north keeps its tag if it doesn't come back" {
  Routers.set("north", "192.0.2.1", FakeSession { open_time: forever })
  expect night(Clock.now(), _ => {}) fails drain.StillTagged { outcome: :restore_failed(_), .. }
}
```

**Connect your routers.** The package only reaches them through your provider of the `Routers` port, and examples/basic.stet has one to start from. Yours may send HTTP requests and read the clock, but it can't wait for a router if it's a `shared type`. Call `night` inside `with drain.Routers = YourRouters {}, drain.Planner = drain.new_planner(network()) { … }`. Use one planner for the whole network, and let its windows end before you replace it.

## The calls
| Call | What it does |
|-|-|
| `scope(() => …)` | Runs your code, with its windows and restores in the background, and returns once they have all ended. |
| `plan(Plan { … })` | Stores a window and returns its id, or fails with a `Refusal`. |
| `wait(id)` | Waits for the window or its restore to end, and returns its `Outcome`. Only `:closed(_)` means that work can begin. |
| `restore(id)` | Says that the work is over, and begins to bring the sessions back. Until then no other window relies on them, so **call it even if you opened them by hand.** |
| `status(id)` | Returns the window's stage, its latest load, its start and its deadline. |
| `postpone(id, delay)` | Moves the start and the deadline of a window that has yet to tag. |
| `cancel(id)` | Stops the window or its restore, and untags its routes. |
| `settle(id)` | Gives your word that the router has finished with an ended window's unanswered commands, and then cancels. |

Traffic has drained once the load has stayed below the threshold for the plan's `quiet_for` (two minutes by default), as polled every `poll_every` (30 seconds). A restore succeeds once its sessions have stayed up for `stable_for` (two minutes), and fails after `give_up_after` (15 minutes). NOTES.md has the finer rules.

## When the night goes wrong
**The work runs late.** Postpone the next window before it starts. Whoever is waiting on it goes on waiting.

```stet
// src/maintenance.stet
pub fn give_north_another_hour(south: drain.WindowId) {
  drain.postpone(south, 1h)
  Log.line("south now starts at {drain.status(south).start}")
}
```

**A tag may still be on.** `wait`, `cancel` and `settle` then fail with `StillTagged`, and the window keeps its sessions. If its `has_unanswered_command` is false, a cancel is enough, and is safe to retry. Otherwise an engineer has to check that the router has no commands pending, and then call `settle`. Never call that from a retry loop, since a command that arrives afterward can strand a site.

**The tool is stopped.** A *stop* is a cancel or a deadline of the task that calls `drain.scope`. The windows and restores end as "interrupted" at once, and have five seconds to untag. Work that you shield with `tasks.uncanceled` is left to finish, but put that shield inside the scope, or it covers the windows too. Don't use `runs.scope`, in which windows go on tagging and closing until your own code has returned. Ctrl-C and SIGTERM kill the tool unless `sockets.until_signal` turns them into a stop, so give that a grace period that outlasts your shielded work.

**The tool is killed.** Windows are only kept in memory, so nothing more is sent. Tagged routes stay tagged, closed sessions stay closed, and a command that was on its way may still arrive. A new planner can't see or restore any of that. Before you plan again, check that the routers have no commands pending, and remove the tags by hand.

## Limits
- The only spare uplink may be on the router that's being worked on.
- A session that's down at the start, through a flap or a window on the link's other end, has to be opened by hand.
- A refusal in `night` leaves the earlier window running.
- Your provider's untag has to succeed for a session that has been deleted, or the others stay tagged and reserved.
- A panic in the tool's own code leaves the tags on, as one in the provider does.
- A window that starts just before its deadline hardly drains, and there's no latest time for a close.
- Many windows that start together can overload the routers' listings, and be called off.
- Spell each neighbor as its router does, and take a deleted session out of the network too, or nothing can be planned on that router.
- Counters that refresh less often than `quiet_for` can make a busy link look idle.
- A restore doesn't see a flap between two listings, or that someone shut a session on purpose after the start. If only some of its sessions aren't listed, it takes them to be deleted.
- When a tag or a close is sent, a spare's answer can be 30 seconds old for each `max_calls` routers of the affected sites, rounded up. That's an argument of `new_planner`, and is 64 by default. A spare that fails after its answer isn't noticed.

## What's proved
A window *reserves* a session from just before it tags it until the untag is confirmed. A *spare* is an uplink that the plan leaves alone, that its routers listed as up for that check, and that no other window has reserved, has closed and released during the check, or reports as `:closed`.

**No site is stranded**
- A plan is only accepted, and later tagged, if every site has a spare each time. Its sessions are only closed if every site that uses them still has one.
- Once the routers have answered, a plan is accepted exactly when all of these hold:
  - Its fields are valid, and its deadline hasn't passed.
  - Its router lists its sessions, and all that uplinks need there.
  - No other window has reserved its sessions, or is planned to take them at an overlapping time.
  - Every site has a spare. If the site uses the plan's sessions, it's one that no overlapping window is planned to take.
- The checks at the start and before the close ask no more than that, and ignore windows that are only planned.
- When `plan` refuses to strand a site, it names every such site and no other, each with the uplinks that it has left.

**Draining**
- A window only tags after a check that began at or after its start, and before its deadline.
- It only closes once the router has confirmed the tag, and then either the deadline has come, or polls in a row have measured a load below the threshold for all of `quiet_for`. A counter that's missing or went backward gives no load.
- It only reports `:closed` once the router has confirmed the close, and never after a restore is accepted.
- No step begins twice, so a drain sends at most one tag and one close. Its commands go to the plan's router, and name only the plan's sessions.

**Postponing**
- `postpone` succeeds exactly when the delay is more than zero and at most 365 days, the window has yet to tag or end, and the windows that are planned for its new times leave it its sessions and another uplink at each site that uses them.
- It changes only that window's start and deadline, and the old ones no longer count.

**Canceling**
- A canceled window begins no more steps until it's restored, unless it was already closing.
- `wait`, `cancel` and `settle` only succeed if the window never tagged, or the router confirmed the untag. No window untags another's routes.
- A window keeps its sessions until each of its commands has been answered, or written off by `settle`.

**Restoring**
- Once the router has given an up-to-date listing with one of the plan's sessions, a restore is accepted exactly when the window has sent a close, has ended, hasn't been restored and has no command outstanding. No other window may have reserved one of its sessions, or have since sent a close for one and had no restore.
- Only a restore opens sessions, and only once the router has confirmed their tag. It opens just those that were up at the window's start and are now down, and it closes none.
- It only succeeds if listings in a row showed each session that it reopened as up for all of `stable_for`.

The proofs are about what the routers answered, and about one planner and the network that you gave it. They assume that your tool and its provider send no commands of their own, and that the provider doesn't call back into the package. So an uplink that someone else has tagged counts as a spare, and two planners together can strand a site.

## What's only tested
- The steps run once, in order and on time, so that a safe plan reaches its end and a cancel sends the untag. That includes when each poll and listing is made, that the check at the start ends before the deadline, and what happens if the clock is set or the tool is stopped.
- A check misses no session that's up, and asks `max_calls` routers at a time.
- `restore` refuses nothing else, apart from bad times or a stop. A restore that fails leaves its tags on, and its outcome names the right sessions.
- The planner gets your network unchanged, a network with a repeated host or an unknown router is refused, and no two planners give the same id.
- Each refusal and outcome has the right reason and wording, `FakeRouters` behaves as described, and the rehearsal above passes.

Simulations run windows, postponements and restores side by side with lost calls, failing routers and panics. They check that no site is stranded and no tag goes unreported. That `max_calls` is at least 1, and that an id is the planner's own, are checked on every call, which panics otherwise. The package hasn't been run against a real router.

`stet prove` and `stet test --scripts` check all of this, and `stet prove --list-claims` gives each claim in full.
