# drain
A Stet package for taking routers out of service without dropping traffic. At a window's start it tags the routes announced over the chosen BGP sessions with the graceful-shutdown community (65535:0). It then polls the traffic counters until the load has stayed below a threshold for a while or the deadline passes, closes the sessions, and removes the tag. After the work it reopens them with the tag on, and removes it once they've stayed up. It refuses any plan that would leave a site without a working uplink, and says which uplink is the last.

## Use it
Add the package with `stet add DIR ops/drain`, and write `trusted` at the end of its line in package.stet. It needs that chiefly because its router operations name the hosts that they dial. It reaches the routers only through your provider of `Routers`.

```stet
// src/maintenance.stet
import ops/drain { Network, Plan, Router, Session, Site, Uplink }

pub fn network() -> Network {
  uplinks = ["north", "south"].map(router => Uplink {
    name: "oslo-{router}",
    sessions: [Session { router, neighbor: "192.0.2.1" }],
  })
  Network.new(
    [Router { name: "north", host: "north.example" }, Router { name: "south", host: "south.example" }],
    [Site { name: "oslo", uplinks }],
  )
}

// Plans both of the night's windows, and then sees each one through. `work` is the job itself.
pub fn night(midnight: Moment, work: fn(Str)) -> List<drain.Outcome> {
  // Windows and restores run in the background of this scope, which returns once they have ended.
  drain.scope(() => {
    windows = [("north", 1h), ("south", 3h)].map(((router, time)) => (router, drain.plan(Plan {
      router,
      sessions: ["192.0.2.1"],
      start: midnight + time,
      deadline: midnight + time + 30m,
      threshold: 1_000_000,  // bits per second
    })))

    windows.map(((router, window)) => {
      outcome = drain.wait(window)
      if outcome is not :closed(_) { return outcome }

      work(router)
      drain.restore(window)  // South's window is called off unless north is back by 03:00.
      drain.wait(window)
    })
  })
}
```

Call that inside `with drain.Routers = YourRouters {}, drain.Planner = drain.new_planner(network()) { … }`. Use one planner for the whole network, and let its windows end before you replace it. A call with another planner's id panics. examples/basic.stet is a complete program, with a provider to start from, and `stet run examples/basic.stet` runs it. Your provider may send HTTP requests and read the clock in any operation. It can't wait for a router if it's a `shared type`, so keep whatever it changes behind a shared port, as that one does.

| Call | What it does |
|-|-|
| `scope(() => …)` | Runs your code, and returns once it and its windows and restores have ended. A stop reaches those at once. |
| `plan(Plan { … })` | Stores a window and returns its id, or fails with a `Refusal` such as "oslo would lose its last working uplink, oslo-north". |
| `status(id)` | Returns the window's stage, its latest load, and its start and deadline as they now stand. |
| `postpone(id, delay)` | Moves the start and the deadline of a window that has yet to tag later by `delay`. Otherwise it changes nothing and fails with `CannotPostpone`. |
| `wait(id)` | Waits for the window or its restore to end, and returns its `Outcome`. Only `:closed(_)` means that the sessions are down and work can begin. |
| `restore(id, stable_for, give_up_after)` | Says that the window's work is over, and begins to bring its sessions back. Otherwise it changes nothing and fails with `CannotRestore`. |
| `cancel(id)` | Stops the window or its restore, untags its routes, and returns its `Outcome`. |
| `settle(id)` | Writes off an ended window's unanswered commands, and then acts as a cancel. If the window hasn't ended, or has a command under way, it changes nothing and fails with `CannotSettle`. |

`wait`, `cancel` and `settle` fail with `StillTagged` if the routes aren't known to be untagged, or a command got no answer and may still arrive. Its `has_unanswered_command` and its text say which, and the window keeps its sessions meanwhile. If every command was answered, even by failing, a cancel is enough, and is safe to retry. Otherwise no number of cancels or waits will do: an engineer has to check that the router has no commands pending, and then call `settle`. If its own untag gets no answer, that needs another `settle`. Never call it from a retry loop.

A plan is refused if its router doesn't list a session that an uplink needs there, as in "north doesn't list the session with 2001:DB8::1, which oslo-north needs". So spell each neighbor as its router does, and **take a session that's deleted from a router out of the network too,** or nothing can be planned on that router. A window that was already accepted isn't called off for this.

NOTES.md has the finer rules.

### When the night runs late
If the work on north overruns, south's window will be called off at its start. Postpone it before then:

```stet
// src/maintenance.stet
pub fn give_north_another_hour(south: drain.WindowId) {
  drain.postpone(south, 1h)
  status = drain.status(south)
  Log.line("south now drains from {status.start} to {status.deadline}")  // 04:00 to 04:30
}
```

The window keeps its id and the rest of its plan, and whoever is waiting on it goes on waiting. It may be postponed again, and the delays add up. New plans are checked against its new times. The call asks no router, and it doesn't matter if an uplink is down or being restored, since the uplinks are checked at the new start.

It's refused if:
- the delay is zero or less, or more than 365 days;
- the window has ended or is being restored;
- the window has begun to tag, since its tag can't be sent twice or come before its start. A cancel still stops it;
- at the new times, other planned windows are due to take one of its sessions, or the last spare of one of its sites. To move several, postpone the last one first.

### Bringing the sessions back
While a window says that it's closed, its sessions are no spare for any plan, start or close, even if a reboot has brought them up. They can still be planned again. Only that window's own `restore` ends this, so **call it even if you opened the sessions by hand.**

`restore` first asks the plan's router for its sessions, and needs no other router. Only the plan's sessions that were up at the window's start count, since the rest may have been shut on purpose. It *reopens* those that are now down, and *watches* them along with any others that count and may still have the window's tag. Then, skipping any step that has no sessions:
1. It tags the sessions to reopen, so that they come back without drawing traffic.
2. Once that's confirmed, it opens them.
3. Once that's confirmed, it lists the router's sessions at once, then every `poll_every`, and a last time `give_up_after` (15 minutes by default) after the first. A watched session is stable when its latest listings in a row show it up and span `stable_for` (two minutes by default). A listing that fails starts every count again.
4. When all are stable, it untags whatever the window has tagged. The outcome is `:restored`, with any of the plan's sessions that are still down, as in "restored, but left lima down".

Until that untag is confirmed, the watched sessions are reserved and are no spare. Once a restore is accepted the other calls report on it, and the window never again says that it's closed.

If the tag or the open isn't confirmed, or time runs out, `wait` fails with `StillTagged` and an outcome such as "restore failed: oslo didn't stay up". The tags stay on until a cancel or another restore. A cancel stops a restore and untags, and so does stopping the tool, but an unanswered open keeps the tags on until `settle`. A restore never closes anything, and one that didn't succeed may be asked for again.

It's refused if:
- `stable_for` is negative, or `give_up_after` isn't longer than it;
- the window hasn't ended, never sent a close, is being restored or has been restored;
- one of its commands is under way or unanswered;
- another window has reserved one of the plan's sessions, or has since sent a close for one and had no restore accepted;
- the router doesn't list its sessions;
- the router answers but lists none of the plan's sessions, as while it boots. Ask again once it does.

A restore only knows what the listings show:
- If only some of the plan's sessions are missing, they're taken to be deleted, and left down.
- A flap between two listings isn't seen.
- Nor is who shut a session after the window's start. If it was up then and is down now, it's reopened, even if someone has since shut it on purpose.
- A session that comes up between the first listing and the tag is tagged all the same.

### When traffic has drained
The counters are polled every `poll_every` (30 seconds by default). Traffic has drained once one or more polls in a row have each given a load below the threshold, and the intervals that they measured span at least the plan's `quiet_for` (two minutes by default). A poll that gives no load, or one at or above the threshold, starts the count again. With a `quiet_for` of zero one quiet poll is enough, and a negative one is refused. The deadline ends the wait however much of the count is left.

Counters that refresh less often than `quiet_for` can still make a busy link look idle, so set it to longer than your routers take.

### How old a spare's answer can be
A plan *touches* a site if it sheds a session that one of the site's uplinks needs. Planning and the start check every site, and the check before the close covers only those that are touched. For the tag and the close, the touched sites' routers are asked last, and their answers wait for no others. They're asked `max_calls` at a time (an argument of `new_planner`, 64 by default), and each has 30 seconds to answer.

So when a tag or a close is sent, a spare's answer can be up to 30 seconds old for each `max_calls` of those routers, rounded up: 30 seconds for up to 64 of them, and a minute for up to 128. The command can then take 30 seconds more, or longer if it gets no answer. A spare that fails in that time isn't noticed.

### If the tool is stopped
A *stop* is a cancel or a deadline of the task that calls `drain.scope`. The scope's windows and restores end as "interrupted" at once, and have five seconds to untag. Work that you shield with `tasks.uncanceled` is left to finish, but a window or a restore that it begins after the stop is interrupted before it tags. Runs of your own in that scope are stopped too, unless they shield themselves.

- **Use `drain.scope`, and not `runs.scope`.** Windows still run in a `runs.scope`, even one inside a `drain.scope`. But a stop only reaches them once your code in it has returned, and until then they go on tagging and closing.
- Put the shield inside the scope. One around it shields the windows too.
- Ctrl-C and SIGTERM kill a tool, unless `sockets.until_signal` turns them into a stop. Give it a grace period that's longer than your shielded work.

### If the tool is killed
Windows are only kept in memory. A tool that's killed forgets them all, and sends nothing more:
- Routes that were tagged keep 65535:0. Their sessions stay up and drained, unless they were already closed.
- Sessions that were closed stay closed, and a command that was on its way may still arrive.
- Sessions that a restore had opened stay open and tagged, and a new planner can't restore the old one's windows.
- Windows that hadn't started never do.

A new planner can't see those tags or commands, so it may take a tagged uplink for a spare. Before you plan again, check that the routers have no commands pending, and remove the tags by hand.

## Rehearse a window
Your tests get `FakeRouters`, whose traffic drains two minutes after it's tagged. A session that's opened comes up after its `open_time`, which is 20 seconds by default and may be `forever`. Time is simulated, so this takes an instant.

```stet
// src/maintenance.tests
import ops/drain { FakeRouters, FakeSession, Planner, Routers }

with Routers = FakeRouters.new(network()), Planner = drain.new_planner(network())

test "both routers are drained, worked on and restored" {
  outcomes = night(Clock.now(), router => expect not Routers.is_up(router, "192.0.2.1"))
  expect outcomes == [:restored([]), :restored([])]
  expect Routers.is_up("north", "192.0.2.1") and Routers.is_up("south", "192.0.2.1")
}

test "south's window can be put off by an hour" {
  start = Clock.now() + 3h
  drain.scope(() => {
    south = drain.plan(Plan {
      router: "south",
      sessions: ["192.0.2.1"],
      start,
      deadline: start + 30m,
      threshold: 1_000_000,
    })

    give_north_another_hour(south)
    expect drain.wait(south) is :closed(_) and Clock.now() > start + 1h
  })
}

test "north keeps its tag if it doesn't come back" {
  Routers.set("north", "192.0.2.1", FakeSession { open_time: forever })
  expect night(Clock.now(), _ => {}) fails drain.StillTagged { outcome: :restore_failed(_), .. }
  expect Routers.stranded_sites().is_empty()
}

test "north is refused while south is down" {
  Routers.set("south", "192.0.2.1", FakeSession { is_up: false })
  expect night(Clock.now(), _ => {}) fails :strands(_)
}
```

## What's proved
A *survey* asks routers to list their sessions, and only finds a session up, or down, if its router listed it so. A *spare* is an uplink that the plan leaves alone, that a survey taken for that check found up, that no other started window or restore has reserved, and that needs no session of a window that reports `:closed`. Sessions that a window closed and freed during the survey still count as reserved. A window's start and deadline are those that it has at the time, after any postponement.

**No site is stranded**
- A plan is accepted, and later tagged, only if every site has a spare each time. Its sessions are closed only if every site that it touches still has one.
- Once its survey is in, a plan is accepted exactly when all of these hold:
  - its own fields are valid, its deadline hasn't passed, and its router listed its sessions;
  - its router also listed every session that an uplink needs there;
  - no other window has reserved those sessions, or is planned to take them at an overlapping time;
  - every site has a spare. At a site that the plan touches, it has to be one that no overlapping window is planned to take.
- The check at the start is the same, but ignores windows that are only planned, and doesn't need the router to list other uplinks' sessions. The check before the close passes exactly when each touched site has a spare.
- The check at the start asks the touched sites' routers after all the others, and the check before the close asks only them.
- When `plan` refuses to strand a site, it names every such site and no other, each with the uplinks that it has left.

**Draining**
- Tagging only begins after a check that began at or after the start, and before the deadline. That it also ended before the deadline is only tested.
- Sessions are closed only after the router confirmed the tag, and then either the deadline came, or an unbroken run of polls each gave a load below the threshold and together spanned `quiet_for`.
- A load is what the plan's counters gained between two polls in a row, over the time between those readings. If either poll failed, or a counter is missing or went backward, there's none.
- A window reports `:closed` only after the router answered its close with `:done`, and goes on doing so until its own restore is accepted.
- No step of a drain begins twice, even after a restore, so a drain sends at most one tag and one close.
- The tag, the polls, the close and the untag go to the plan's router, and name only the plan's sessions. The tag and the untag both name 65535:0.

**Postponing**
- `postpone` succeeds exactly when all of these hold:
  - the delay is more than zero and at most 365 days;
  - the window has yet to tag or end;
  - the other planned windows that overlap its new times leave it its sessions, and another uplink at each site that it touches. That uplink needn't be up or free now.
- It moves the start and the deadline by the delay, and changes nothing else in the plan and no other window. A refusal changes nothing, and no other call changes a plan.
- A window is never closed at an old deadline, or refused for having passed one. A check that began before the new start can neither start the window nor refuse it.
- No two planned windows that overlap share a session.

**Canceling and untagging**
- A window that has been canceled begins no more steps until a restore is accepted, unless it was already closing.
- `cancel`, `settle` and `wait` only succeed if the window never tagged, or the router confirmed the untag.
- No window untags another's routes. No two have a session tagged at once, and each only untags once it has ended and while its sessions are still reserved.
- A window's sessions stay reserved until the router has answered each of its commands, or `settle` has written them off. No other call writes any off. `settle` only does so for a window that has ended and has no command under way, and never for its own untag.

**Restoring**
- Once the router has listed its sessions, a restore is accepted exactly when all of these hold:
  - the window has sent a close, has ended, and hasn't been restored;
  - none of its commands is under way, unanswered or still to be sent;
  - no other window has reserved one of the plan's sessions, or has since sent a close for one and had no restore accepted;
  - the listing has at least one of the plan's sessions.
- If one of those doesn't hold, the check changes no window.
- A restore isn't accepted on a listing that another window has put out of date. That's one that was asked for before a window began its drain's tag or close, or freed its sessions, on the plan's sessions or at a site that the plan touches.
- Only `restore` sends an open, and only once the router has confirmed its tag. Both name just the sessions that were listed as up at the window's start, and as down when the restore was accepted.
- A restore succeeds only if each session that it watches was up in an unbroken run of its latest listings that spans `stable_for`. A listing that failed breaks the run.
- The watched sessions are reserved while the restore runs, and until an untag is confirmed.
- A restore's steps send at most one tag and one open each time that they're run, and no close. Once a restore is accepted, the window never again reports `:closed`.

## Where the proofs stop
- They're about what the routers answered, and assume that your tool and its provider send no commands of their own, and that the provider doesn't call back into the package. Its own readings of the clock are left out. They can't see a link that fails or comes up after its router answered a survey, a router that's listed under two hosts, a counter that stays stale for all of `quiet_for`, or a command that the provider carries out wrongly.
- A command that got no answer may still arrive. `settle` tells the package that its router is done with such commands, so check that first. After it, a late tag would stay on, a late untag could remove a newer window's tag, a late close could take an uplink that a newer window relies on, and a late open could bring back a session that one has out for work.
- They take your network as you wrote it, and only know of this planner's tags. An uplink that someone else has tagged counts as a spare. One that you left out isn't protected, and one whose neighbor isn't spelled as its router lists it counts as down.
- They cover one planner. Two can't see each other's windows, so together they can strand a site.

## What's only tested
- That the steps of a drain or a restore are run once, in order and on time, so that a safe plan reaches its end and a cancel sends the untag. That includes a postponed window's waking at its new start, the moments at which the clock is read, and what happens if the clock is set or the tool is stopped, in shielded work or not.
- That a survey is only given up if its task is stopped, misses no session that's up, and asks `max_calls` routers at a time, and so how old a spare's answer can be.
- That the close comes at the first poll that completes `quiet_for`, that polls are `poll_every` apart, and that a reading's times span the whole call.
- That `restore` makes no refusal of its own but for its times or a stop. That a restore ends at the first listing that finds every session stable or else at the last, that a listing's times span the whole call, that the tags stay on after a failure, and which sessions its outcome names.
- That the planner is given your network unchanged, and that a network is refused for a repeated host or an unknown router.
- Which uplinks a refusal calls reserved. The reason that's given for any other refusal, or for a window that's called off or fails, and the wording of them all.
- That no two planners give the same id.
- `FakeRouters`.

Simulations run windows, postponements and restores side by side with lost and late calls, failing routers and panics. They check that no site is stranded, no tag is left unreported, and no window reports `:closed` while its session is up. That `max_calls` is at least 1, and that an id is the planner's own, are checked on every call. The package hasn't been run against a real router.
