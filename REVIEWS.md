# Reviews

## 2027-01-07, at fed70c5
Tried, through tests and callers that aren't committed:
- The edges of `postpone`: an endless deadline, a delay of a year that's then run to its close, past and onto another window, three uplinks, and after the tag.
- Stopping the tool, or only the caller, during a plan, a wait, a restore and a cancel.
- 1,000 random nights in which four engineers plan, postpone, cancel, settle and restore at once, on routers that are slow, fail or don't answer. No site was stranded, no tag was left, and no window closed before its start or by an old deadline.
- Size, in built programs: 80,000 sessions to a router took 5 s, and 1,000 plans on 10,000 sites took 22 s.

The cases below use the network and `plan_on` of tests/europe.tests, where Oslo is on routers a and b.

### Bugs
1. **A tool that has been stopped still starts windows and closes sessions, for as long as the body of its `runs.scope` hasn't returned.** That body is where README.md's `night` does the work on a router, which a tool may well shield from a stop.
   ```stet
   id = tasks.limit_waits(10m, () => runs.scope(() => {  // The tool is stopped at 00:10.
     window = drain.plan(plan_on("a", from: 30m))
     _ = tasks.uncanceled(2h, () => tasks.sleep(1h))  // An upgrade that mustn't be cut off.
     window
   }))
   ```
   - Right: `wait(id)` is "interrupted", and no command is sent. NOTES.md says "If the task around the windows is canceled, they and their restores end as `:interrupted`", with no exception.
   - Seen: the window tags and closes a's session, though its start is 20 minutes after the stop, and is "closed once traffic had drained". A built program does the same on the real clock. With a plain `tasks.sleep` in place of the shielded one, it's "interrupted".

### For the owner to decide
Each of these was seen. They follow from README.md or NOTES.md, or neither rules them out, but they could hurt a user. The worst come first.

**A site can be stranded:**
1. **A misspelled uplink goes unnoticed.** The network gives a's neighbor as 2001:DB8::1, and the router lists 2001:db8::1. A plan for the router's spelling is accepted, but doesn't touch Oslo, so Oslo isn't checked before the close. If b fails during the wait, a is still closed. Should an uplink's session that its router doesn't list be reported?
2. **A spare that someone else has tagged counts as working.** With 65535:0 put on b by hand, or left by a killed tool, a is tagged and closed.
3. **Two planners, or a close that arrives after `settle`,** each strand Oslo, as README.md warns.

**A session stays down, or comes up when it shouldn't:**

4. **A flap at the start loses the session.** It's down for ten seconds around the start, and then up until the window closes it. The restore is "restored, but left oslo down". A second restore is refused, and a new window's restore leaves it down too, so only opening it by hand will do (rule 8).
5. **One empty listing uses up the restore,** as from a router that's still booting. It's "restored, but left oslo down" at once, with no open sent, and asking again is refused with "the window has been restored".
6. **A refusal in README.md's `night` leaves the earlier window running.** With two plans made in that way and a typo in the second, the first still closes its session. The refusal reaches the caller only then, 64 minutes later, and the id that could restore it is lost.
7. **An old window's restore reopens a session that has since been shut on purpose.**

**Traffic is cut without draining:**

8. **A window can't be postponed once it has tagged,** though the ticket asks for that until the close. A link that's still full at 00:20 is closed at 00:30 unless the window is canceled. This is the first open question in NOTES.md.
9. **A window that starts just before its deadline closes at once.** With one second left, the close follows the tag by one second.
10. **Counters that refresh every five minutes** make a full link "closed once traffic had drained", at the default `quiet_for`.

**Smaller:**

11. A stop cuts off the untag that a `cancel` sends for an ended window, without the five seconds that a window's own untag gets. An untag of two seconds is lost, and the tag stays on.
12. With a `poll_every` of 15 minutes, a session that comes up 20 seconds after its open and stays up gives "restore failed: oslo didn't stay up".
13. After a restore is canceled five seconds into a session's being up, another is "restored" at once, with nothing watched.
14. An outage at Rome calls off Oslo's window, though they share no router.
15. On three uplinks, with c planned for 01:00 to 05:00 and then a for 02:00 and b for 04:00, c can't be postponed by even a minute, though a spare would always be left.

## 2027-01-07, at 077d33a
The code is the same as in the review above, so its findings stand. This one looked elsewhere, through tests and callers that aren't committed:
- Importing the package into new tools, with providers that use HTTP, `ssh`, a socket or another provider. README.md's code passes its tests there, and releases.
- Ctrl-C and SIGTERM in built programs, a stop during a tag, a close and an untag, and a panic in the tool's own code. Calls outside `runs.scope`, and providers set inside it, rightly don't compile.
- Links with both ends in the network, sessions that come back or are deleted during the work, spellings of hosts, and extreme times and thresholds.
- Many windows that start together. On 1,000 routers that take 200 ms to answer, 2,000 windows all closed within 21 s of their start, using 2.8 GB.

The cases use tests/europe.tests, unless they give another network.

### Bugs
1. **A tool doesn't compile if its provider uses Stet's HTTP client, or reads the date, to list sessions or read counters.** Add this as the first line of `neighbors` in examples/basic.stet, and run `stet run examples/basic.stet`:
   ```stet
   Log.line("{Clock.now()} asking {router}")
   ```
   - Right: it runs. The package reaches routers only through the importer's provider, and README.md only asks that this send no commands of its own and not call back into the package.
   - Seen: "error: other-route: This breaks a claim about `Clock.now`", also from `stet build` and `stet test`. A tool that adds the package as README.md says gets the same error for that line, or for `_ = web.send("https://a.example/restconf/data/{router}")`, in either `neighbors` or `counters`. So a plain RESTCONF provider can't be written.
   - Both lines compile in `tag`, and `Net.connect` and `ssh` by `exec.output` compile in `neighbors`. The first line ran in `neighbors` before 441ca58, though not in `counters`. Providers in .tests files aren't refused, so the tests don't show it.
2. **A stop during a close or a tag is blamed on the router.** The provider's `close` takes four seconds, and returns `:canceled` if it's interrupted. The tool is stopped two seconds into it:
   ```stet
   id = tasks.limit_waits(4m + 2s, () => runs.scope(() => drain.plan(plan_on("a"))))
   ```
   - Right: `wait(id)` fails with `StillTagged` and the outcome "interrupted". NOTES.md says that windows end so if the task around them is canceled.
   - Seen: the outcome is "closing failed: the router didn't answer". A stop during the tag gives "tagging failed: the router didn't answer" if the provider returns `:timed_out`, as drain.stet tells it to for a command that may yet be carried out. The advice to settle is right in both.
3. **The provider that README.md offers to start from can't talk to a router.** It's a `shared type`, as drain.stet says that a provider should be, and its comment says that a real tool would speak NETCONF there. Add `_ = Net.connect(router, 830)` to its `neighbors`.
   - Right: a provider that's written as the package says can wait for a router.
   - Seen: "error: waits: A shared value's method can't wait". A provider that isn't shared can, but nothing says to use one.

### For the owner to decide
Each of these was seen, and none is in the list above. The worst come first.

**A site can be stranded:**
1. **A router that's still out for work counts as a spare once its session is up.** a's window closes at 01:04 and is never restored. At 02:54 its session comes up, as after a reboot that lost the shutdown, so b is closed at 03:04. `wait` still says that a is closed and work can begin, and a's next reboot strands Oslo. Should a closed window's sessions be no spare until a restore?
2. **The only spare can be on the router that's being worked on.** Both of a site's uplinks are on a, and the plan names just one. It's accepted and closed with no warning, though taking a out of service cuts the site off.

**A session stays down or tagged:**

3. **Working on both ends of a link leaves it down.** An uplink lists its sessions on a and on x, as network.stet advises, and is only up while neither is shut. a's window starts at 01:00 and x's at 01:10, and both close. x's restore is "restored, but left a down", since a's close had taken it down by x's start, and can't be asked for again. Each of a's is "restore failed: x didn't stay up". This is rule 8, as in case 4 above, but it needs no fault.
4. **Ctrl-C and SIGTERM leave the tags on.** README.md says that stopping the tool untags, but a tool that's written as it shows is killed by either, and sends nothing. One that's wrapped in `sockets.until_signal` does untag, and README.md doesn't mention that.
5. **Deleting one session can leave the others tagged and reserved for good.** A plan sheds oslo and lima, and its restore fails because lima stays down. Lima is then deleted from the router, which rejects an untag that names it. Another restore, a cancel and a `settle` all fail with "cancel the window to untag them". Oslo stays tagged on a, and b can't be planned.
6. **A panic in the tool's own code, caught by `tasks.isolated` around the scope, sends no untag.** The session was still tagged and reserved five hours later, and the id that could cancel it was lost with the scope. NOTES.md only warns of a panic in the provider.

**Smaller:**

7. **Windows that start together can call each other off.** Each one lists every router, and `max_calls` only limits one check. Take 40 sites, each with two healthy routers of its own that answer one listing a second, and a window for each at 01:00. 18 are called off, with reasons such as "s0 has no working uplink". With 25, none is.
8. **There's no latest time for a close.** If the clock jumps nine hours during the wait, as after a laptop's sleep, a full link is "closed at the deadline" over eight hours after it.
9. A cancel also removes a 65535:0 that someone had put on the session by hand before the window, so traffic returns to a link that was drained on purpose.
