# Reviews

## 2027-01-07, at fed70c5
Tried, through tests and callers that aren't committed:
- The edges of `postpone`: an endless deadline, a delay of a year that's then run to its close, past and onto another window, three uplinks, and after the tag.
- Stopping the tool, or only the caller, during a plan, a wait, a restore and a cancel.
- 1,000 random nights in which four engineers plan, postpone, cancel, settle and restore at once, on routers that are slow, fail or don't answer. No site was stranded, no tag was left, and no window closed before its start or by an old deadline.
- Size, in built programs: 80,000 sessions to a router took 5 s, and 1,000 plans on 10,000 sites took 22 s.

The cases below use the network and `plan_on` of tests/europe.tests, where Oslo is on routers a and b.

### Bugs
1. **A tool that has been stopped still starts windows and closes sessions, for as long as the body of its `runs.scope` hasn't returned.** That body is where README.md's `night` does the work on a router, which a tool may well shield from a stop.
   ```stet
   id = tasks.limit_waits(10m, () => runs.scope(() => {  // The tool is stopped at 00:10.
     window = drain.plan(plan_on("a", from: 30m))
     _ = tasks.uncanceled(2h, () => tasks.sleep(1h))  // An upgrade that mustn't be cut off.
     window
   }))
   ```
   - Right: `wait(id)` is "interrupted", and no command is sent. NOTES.md says "If the task around the windows is canceled, they and their restores end as `:interrupted`", with no exception.
   - Seen: the window tags and closes a's session, though its start is 20 minutes after the stop, and is "closed once traffic had drained". A built program does the same on the real clock. With a plain `tasks.sleep` in place of the shielded one, it's "interrupted".

### For the owner to decide
Each of these was seen. They follow from README.md or NOTES.md, or neither rules them out, but they could hurt a user. The worst come first.

**A site can be stranded:**
1. **A misspelled uplink goes unnoticed.** The network gives a's neighbor as 2001:DB8::1, and the router lists 2001:db8::1. A plan for the router's spelling is accepted, but doesn't touch Oslo, so Oslo isn't checked before the close. If b fails during the wait, a is still closed. Should an uplink's session that its router doesn't list be reported?
2. **A spare that someone else has tagged counts as working.** With 65535:0 put on b by hand, or left by a killed tool, a is tagged and closed.
3. **Two planners, or a close that arrives after `settle`,** each strand Oslo, as README.md warns.

**A session stays down, or comes up when it shouldn't:**

4. **A flap at the start loses the session.** It's down for ten seconds around the start, and then up until the window closes it. The restore is "restored, but left oslo down". A second restore is refused, and a new window's restore leaves it down too, so only opening it by hand will do (rule 8).
5. **One empty listing uses up the restore,** as from a router that's still booting. It's "restored, but left oslo down" at once, with no open sent, and asking again is refused with "the window has been restored".
6. **A refusal in README.md's `night` leaves the earlier window running.** With two plans made in that way and a typo in the second, the first still closes its session. The refusal reaches the caller only then, 64 minutes later, and the id that could restore it is lost.
7. **An old window's restore reopens a session that has since been shut on purpose.**

**Traffic is cut without draining:**

8. **A window can't be postponed once it has tagged,** though the ticket asks for that until the close. A link that's still full at 00:20 is closed at 00:30 unless the window is canceled. This is the first open question in NOTES.md.
9. **A window that starts just before its deadline closes at once.** With one second left, the close follows the tag by one second.
10. **Counters that refresh every five minutes** make a full link "closed once traffic had drained", at the default `quiet_for`.

**Smaller:**

11. A stop cuts off the untag that a `cancel` sends for an ended window, without the five seconds that a window's own untag gets. An untag of two seconds is lost, and the tag stays on.
12. With a `poll_every` of 15 minutes, a session that comes up 20 seconds after its open and stays up gives "restore failed: oslo didn't stay up".
13. After a restore is canceled five seconds into a session's being up, another is "restored" at once, with nothing watched.
14. An outage at Rome calls off Oslo's window, though they share no router.
15. On three uplinks, with c planned for 01:00 to 05:00 and then a for 02:00 and b for 04:00, c can't be postponed by even a minute, though a spare would always be left.
