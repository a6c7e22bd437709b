# Notes

## Open questions
- **Does the deadline close sessions that were never tagged?** SPEC.md's "only after tagging succeeded and traffic fell below the threshold, or after the deadline" can be read either way. We take the safer one: the deadline only stands in for the traffic falling. If tagging fails, nothing is closed.
- **Should an outage at one site stop maintenance everywhere?** SPEC.md says that no plan starts if "some site" would have no working uplink, so a site that already has none blocks every plan, even one that doesn't touch it. To work during such an outage, leave that site out of the network.
- **Are all of the router's routes tagged?** We tag only those that it announces over the sessions to shed. Tagging the rest would drain uplinks that the plan is relying on.
- **Must windows survive a restart?** We take "stored" to mean in memory. A tool that's killed forgets its windows, and leaves their tags on the routers.

## Rules that must always hold
1. No window tags or closes a site's last working uplink, alone or together with other windows.
2. A plan that would strand a site is refused, and the refusal names the site and its last uplink.
3. Sessions are closed only after their routes were tagged, and then only once traffic fell below the threshold or the deadline passed.
4. Each of a window's steps runs at most once, and none runs before the window's start.
5. Canceling a window untags the routes that it tagged, and no others. If that can't be confirmed, the engineer is told.
