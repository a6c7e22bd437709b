# Notes

## Open questions
None.

## Rules that must always hold
1. No window or restore tags or closes a site's last working uplink, alone or together with others. A plan that would is refused, and the refusal names every such site and its last uplink.
2. While a window says that work can begin, no other window relies on its sessions.
3. Sessions are closed only after their routes were tagged. Before the deadline, they close only after traffic was measured below the threshold for all of `quiet_for`.
4. Each step of a window's drain runs at most once, and none runs before the window's start. Each restore sends at most one tag and one open, and no close.
5. Canceling a window untags the routes that it tagged, and no others. If that can't be confirmed, the engineer is told.
6. A window reports `:closed` only if its router confirmed the close, and never once a restore has been accepted.
7. While a command may still arrive, only the engineer's explicit word frees its window's sessions.
8. Only `restore` reopens a session, and never one that was down at its window's start, or that a later window still has out for work.
9. A restore succeeds only after each session that it watches was seen up for all of `stable_for`.
10. A postponed window is never closed or called off because its old deadline has passed, and postponing it never changes another's times.
11. A call that's refused changes nothing.

## Other rules
- The deadline only stands in for the traffic falling. If tagging fails, nothing is closed.
- Only the routes that are announced over the sessions to shed are tagged, since tagging the rest would drain uplinks that the plan relies on.
- The uplinks are checked when a window is planned, at its start, and just before its teardown. If a later check fails, the window is called off and untagged. They aren't checked during the wait, when the tagged routes still work as a fallback.
- Planning and the start check every site, so one that has no working uplink blocks every plan. To work during such an outage, make a new planner without that site, once the old one's windows have ended. The check before the close covers only the sites that the plan touches.
- At the start, the routers that the touched sites use are asked after all the others, so the check can take one round of answers longer than it does when planning.
- An uplink counts as down if a router that it needs doesn't answer within 30 seconds. So does a session that's listed more than once, unless every entry is up.
- An uplink that's on a started window's sessions is no spare, until that window has untagged, and the same goes for the sessions that a restore watches. When planning, nor is one that a window with overlapping times will take, if the new plan touches that site. Windows at different times may take a site's uplinks in turn, and the later one is called off if the first uplink isn't back by its start.
- A refusal names a closed window's uplinks as reserved, up or down, and never as working, even to a plan on the same sessions. A window whose close failed only keeps its sessions until it has untagged.
- Planning is cautious. While a window has one of a site's two uplinks tagged or closed, the other can't be planned, even for next week. Of three uplinks, the third can't be planned across two windows that take the others in turn.
- Windows that overlap can't share a session.
- A network is refused if two routers have the same DNS name or IP address, in any standard spelling. Names aren't looked up, and 192.0.2.001 counts as a name. So list each router once, or a plan under its second entry would get past the checks.
- A plan has to name a router in the network, and sessions spelled as that router lists them. They needn't be uplinks, or be up.
- A plan is only refused for an uplink's session that its router doesn't list if nothing else refuses it. The reason names the first such session, going by the order of the network's sites, uplinks and sessions.
- If the caller's task is canceled or runs out of time during the check, `plan` fails with `:check_interrupted` and stores nothing. A silent router makes that check take 30 seconds, so allow it longer.
- A start in the past means now. A window that can't start before its deadline is called off.
- A delay is added to the window's times, and not to the present, so a new start that's still in the past means now. The limit of 365 days is on each delay, and not on their sum.
- `postpone` checks the new times as planning would if every uplink were up and no window had started, and only at the sites that the plan touches. So only windows that are still planned can stand in its way.
- A window can be postponed during the check at its start. That check runs to its end, and is dropped if it began before the new start, so it can't call the window off. The next begins at the new start, or when that one ends if that's later.
- The load is the sessions' total between two polls in a row, and must be strictly below the threshold, so a threshold of 0 waits for the deadline. A counter that's unreadable, missing or has gone backward gives no load.
- A run of quiet polls spans from the answer to the reading before its first load, to the request for its latest. So after a poll that fails, the count begins at the next one that's answered.
- The start and the deadline go by the date, and a change to the clock is noticed within a minute. The time between polls, `quiet_for`, `stable_for` and `give_up_after` are real time, which setting the clock doesn't shorten.
- A close is never retried, a tag or an open only by another restore, and an untag only by a cancel, a `settle` or a restore.
- If a close fails, the tags stay on until a cancel or a restore. If a close or an open gets no answer, they stay on until a `settle`. If the drain's tag gets no answer, an untag is sent, but not if a restore's does.
- While a command is unanswered, each cancel fails with `StillTagged`, and untags unless the command was a close or an open. A command counts as unanswered unless the provider returned a plain `:done` or `:failed`, so one that was cut off by a stop or a panic does too.
- Only a tag, a close, an open or an untag is a command. `settle` on a window that was canceled during a poll, a listing or a check waits for that, as a cancel does.
- A cancel waits for a command or a check of the uplinks that's under way. It can't call back a close or an open, and doesn't reopen sessions.
- A window that's only planned doesn't hold up a restore. It's called off if its start finds its session, or its only spare, still reserved. One window is later than another if it sent its close later, whichever was planned first.
- `restore` only asks the router if nothing else refuses it. It fails with `:check_interrupted` if the caller's task is stopped meanwhile, and with `:command_under_way` if the window has ended but has yet to untag.
- `restore` asks again if, while it waited for the answer, a window tagged, closed or gave up sessions of the plan or of a site that the plan touches. Otherwise it could tag a session that has just come up, and that the other window relies on.
- A listing with none of the plan's sessions only refuses a restore if nothing else does, and isn't asked for again. So a window whose sessions have all been deleted can't be restored.
- A session that the router no longer lists isn't reopened, and doesn't count as up. "Left down" names the plan's sessions that weren't up in the restore's latest listing.
- A run of listings spans from the answer to its first, to the request for its latest. `poll_every` is counted from one's answer to the next one's request, and `give_up_after` from the first request. The last listing can still make the restore succeed.
- A restore whose sessions were stable has succeeded even if its untag fails. That's reported by `StillTagged`, and calls for a cancel or a `settle`, not another restore.
- `FakeRouters` accepts any community, but only 65535:0 drains a session or counts as a tag. A session that's opened with the tag on carries only its `residual_load`. A close or a `set` calls off an open that has yet to take effect.
- If the task around a `drain.scope` is canceled, its windows and restores end as `:interrupted` at once, whatever the tool's own code is doing, and have five seconds to untag. So has a cancel's untag that's under way. In a plain `runs.scope`, that only happens once the tool's code there has returned, and the windows go on until then.
- Shielded code can still call `plan` and `restore` after a stop. They're accepted as usual, and then interrupted before they tag. Such a restore may still send an untag.
- After a panic in the routers' provider, the tags stay on until a cancel, a `settle` or a restore. But a panic in one of a shared provider's `edit self` methods ends the whole tool.
