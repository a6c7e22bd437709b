# Notes

## Open questions
None.

## Rules that must always hold
1. No window or restore tags or closes a site's last working uplink, alone or together with others. A plan that would is refused, and the refusal names every such site and its last uplink.
2. While a window says that work can begin, no other window relies on its sessions.
3. Sessions are closed only after their routes were tagged. Before the deadline, they close only after traffic was measured below the threshold for all of `quiet_for`.
4. Each step of a window's drain runs at most once, and none runs before the window's start. Each restore sends at most one tag and one open, and no close.
5. Canceling a window untags the routes that it tagged, and no others. If that can't be confirmed, the engineer is told.
6. A window reports `:closed` only if its router confirmed the close, and never once a restore has been accepted.
7. While a command may still arrive, only the engineer's explicit word frees its window's sessions.
8. Only `restore` reopens a session, and never one that was down at its window's start, or that a later window still has out for work.
9. A restore succeeds only after each session that it watches was seen up for all of `stable_for`.
10. A postponed window is never closed or called off because its old deadline has passed, and postponing it never changes another's times.
11. A call that's refused changes nothing.

## Other rules
### Plans and checks
- A network is refused if two routers have the same DNS name or IP address, in any standard spelling. Names aren't looked up, and 192.0.2.001 counts as a name, so list each router once.
- A plan's sessions needn't be uplinks, or be up. A start in the past means now.
- A window whose check fails at its start or before its close, or that can't start before its deadline, is called off and untagged. Nothing is checked during the wait, when the tagged routes still work as a fallback.
- A site with no working uplink blocks every plan and every start. To work during such an outage, make a new planner without that site.
- An uplink counts as down if a router that it needs doesn't answer within 30 seconds. So does a session that's listed more than once, unless every entry is up.
- At the start, the routers of the sites that use the plan's sessions are asked after all the others. Before the close, only they are asked.
- Planning is cautious. While a window has one of a site's two uplinks tagged or closed, the other can't be planned, even for next week. Of three uplinks, the third can't be planned across two windows that take the others in turn.
- A closed window's sessions can be planned again. A refusal names its uplinks as reserved, up or down, and never as working. A window whose close failed only keeps its sessions until it has untagged.
- An uplink's session that its router doesn't list only refuses a plan that nothing else refuses, and calls no window off. The reason names the first such session in the network's order.
- If the caller's task is stopped while `plan` or `restore` waits for a router, the call fails with `:check_interrupted`. A silent router takes 30 seconds, so allow longer. A `wait` that's stopped fails with `NoAnswer`, and leaves the window running.

### Draining
- The load is the sessions' total between two polls in a row, and must be strictly below the threshold, so a threshold of 0 waits for the deadline.
- A run of quiet polls spans from the answer to the reading before its first load, to the request for its latest. A poll that gives no load, or too much, starts the count again. With a `quiet_for` of zero one quiet poll is enough, and a negative one is refused.
- The start and the deadline go by the date, and a change to the clock is noticed within a minute. `poll_every`, `quiet_for`, `stable_for` and `give_up_after` are real time, which setting the clock doesn't shorten.

### Postponing
- A delay is added to the window's times, and not to the present. Delays add up, and the limit of 365 days is on each one.
- `postpone` asks no router, and only windows that are still planned can stand in its way. To move several, postpone the last one first.
- A window can be postponed during the check at its start. That check is dropped if it began before the new start. The next begins at the new start, or when that one ends if that's later.

### Commands and cancels
- A *command* is a tag, a close, an open or an untag. It's unanswered unless the provider returned a plain `:done` or `:failed`, so one that a stop or a panic cut off is too.
- A close is never retried, a tag or an open only by another restore, and an untag only by a cancel, a `settle` or a restore.
- If the drain's tag fails or gets no answer, an untag is sent. If a close or a restore fails, or the provider panics, the tags stay on until a cancel or a restore.
- While a command is unanswered, each cancel fails with `StillTagged`. It still untags, unless that command was a close or an open.
- A cancel waits for a command, a poll, a listing or a check that's under way. It can't call back a close or an open, and doesn't reopen sessions.
- `settle` is refused until the window has ended, and while one of its commands is under way. If its own untag gets no answer, that needs another `settle`.

### Restoring
- A restore asks only the plan's router, and only if nothing else refuses it. It's refused if `stable_for` is negative, or `give_up_after` isn't longer. One that didn't succeed may be asked for again.
- It's also refused if the router doesn't answer, or lists none of the plan's sessions, as while it boots. So a window whose sessions have all been deleted can't be restored.
- It asks again if, while it waited for the answer, a window tagged, closed or gave up a session of the plan, or of a site that uses one. Otherwise it could tag a session that has just come up, and that the other window relies on.
- A window that's only planned doesn't hold up a restore, and is called off if it starts too soon. One window is later than another if it sent its close later.
- A restore *watches* the sessions that it reopens, and any others that were up at the start and may still have the window's tag. They're reserved until it has untagged. It skips any step that has no sessions, and a session that comes up between its first listing and its tag is tagged all the same.
- Once the open is confirmed, it lists the sessions at once, then `poll_every` after each answer, and a last time `give_up_after` after the first request. That last listing can still make it succeed.
- A run of listings spans from the answer to its first, to the request for its latest. A listing that fails starts every count again.
- `:restored` names the plan's sessions that weren't up in the latest listing, as in "restored, but left lima down". It stands even if the untag then fails, which calls for a cancel or a `settle`, and not another restore.

### Stops and panics
- A stop gives a cancel's untag that's under way the same five seconds as a window's. It also stops the tool's own runs in the scope, unless they shield themselves.
- Shielded code can still call `plan` and `restore` after a stop. They're accepted as usual, and then interrupted before they tag. Such a restore may still send an untag.
- A panic in one of a shared provider's `edit self` methods ends the whole tool.

### The fake routers
- `FakeRouters` accepts any community, but only 65535:0 drains a session or counts as a tag. A session that's opened with the tag on carries only its `residual_load`. A close or a `set` calls off an open that has yet to take effect.
