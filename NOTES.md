# Notes

## Open questions for the owner
None.

## Rules that must always hold
1. The approved windows never take a protected service down, however large the estate. That holds
   whether they're approved singly or scheduled, whatever calls race, and even if an owner changes what
   a service needs afterward.
2. A spare never counts as working while something that it needs has failed, or while it restarts,
   even if either is renamed meanwhile.
3. A minute of downtime is counted once, however many windows overlap in it.
4. The windows that are blamed for an outage do cause it together, and none of them is a bystander.
5. The next safe slot is safe and permitted, and no earlier one is both. A harmless window is never
   called a clash, and nothing is approved while the approved windows have one.
6. Only a change manager approves a window or lifts a protection, and nobody else changes another
   person's service or window.
7. Only a manager's or admin's change to a service, or deletion of one, can make a service that's down
   count as working sooner. That goes by the windows as they stand at the change. So an owner may move a
   server that's down onto something that's down for longer, and it's back sooner if that window is then
   finished early.
8. Every approved window that hasn't begun is permitted, even when approvals, scheduling, freezes and
   changes to services race. A freeze goes by what its services need at the time. So an owner can take
   something out of it, by dropping a need or deleting a named service, and a manager still has to
   approve the work. The need can't be put back until that work has begun or is withdrawn.
9. Only scheduling moves a window, and only a request: never earlier, never past its `latest_end`, and
   never changing its length or services.
10. Scheduling leaves no request unplaced that would still fit. Where hours apply, that only goes for
    the 366 days in which a slot is looked for.
11. A rename is saved everywhere or nowhere, and never changes a window's times, status, requester or
    `decided_by`. Even when it races with other calls, no group, freeze, request or approved window that
    hasn't ended is left with the old name.
12. A call never changes anything while ignoring part of its query or body.
13. A service is never deleted while a request for it could still be scheduled.

## Other rules

### Calls and their fields
- A name has 1 to 100 of `a-z 0-9 - _ .`, and doesn't start with a dot. A title has up to 200
  characters, a restart takes up to a week, and a request's body has up to 256 KiB.
- A time is RFC 3339 in any offset, on a whole minute before the year 3000. Others are refused, and
  never rounded, though a leap second is read as the next minute. Replies are in UTC. An offered slot
  may be past 2999, and then can't be requested.
- In `hours`, a period whose `until` is its `from` lasts 24 hours, and a zone's name is case-sensitive.
- A null `hours`, `latest_end` or freeze's `services` counts as left out. An empty `services` gets 400.
- A bare `?` isn't a query parameter. `{}` may have spaces in or around it, but a body of just spaces
  isn't empty. A path whose id or name is malformed may get its 404 before the 400 for a query or a body.

### Services
- `PUT /services/:name` replaces the whole description, so leaving out `hours` removes them. It ignores
  `If-Match`, so a manager who sends an earlier copy can lift a protection that was added since.
- A changed service is judged as if it had always been that way. So a new need on something that was
  just worked on can be refused until the restarts would be over.
- An owner may protect their service, and may weaken a protected one's needs, down to none, within
  rule 7.
- Any owner can stop all work on another team's server, by recording a protected service that needs it.
  Requests on it are then a `clash` with no slot, until that owner or a manager changes that service.
- If a service's owner is an engineer, only a manager can change it.
- A request keeps its services from being deleted until its `latest_end`, even once it's too long to fit
  before then. Every other refusal of a deletion comes before `still_down`.

### Windows and approvals
- A window includes its first minute and not its `ends_at`. Restarts come after that, so engineers
  shouldn't add them to the window.
- A window can be requested and approved until its first minute is over. After that it's `too_late`,
  and is offered a slot from the next minute on.
- Work on a protected service itself is refused. A manager has to lift the protection first.
- A manager may approve their own request. Approving a window that's already approved changes nothing
  and succeeds, even while it's `blocked`.
- A window whose approval was refused stays `requested`. `rejected` and `canceled` are final.
- A window can't be edited, so a manager approves what they saw. To take an offered slot without a
  `latest_end`, or to run late, request another. One for running late is a `clash` if the spare is booked
  next. The overrun then isn't recorded, and the spare's window still says `safe`.
- A window that scheduling has moved keeps its `latest_end`, but not the time that was first asked for.

### Reports
- If several combinations would each cause the same minutes of outage, one of them is named, usually
  the one that lasts longest. So assess again after withdrawing a window. One long request on a
  protected service itself hides that service's other clashes in `/clashes`, though approvals still
  check each.
- Neither an offered slot nor a preview is reserved, and a slot takes no account of other requests.
- An approved window's slot is its own time, even if it has begun and a freeze now covers it. A rejected
  or canceled window is assessed as if it had been requested again.

### Freezes, renames and names that are used again
- A freeze may already be over. It's still listed, and a rename still reaches it, until it's lifted.
- After a rename, a `PUT` of the old name records a second service. A window that goes on showing that
  name is still about the renamed one, in its restarts and its assessment.
- A deleted service's name stays in its freezes and windows, and another service can take it.
  - The freezes and the open windows then apply to that service, as does a late request whose service an
    older build deleted, which can still be scheduled. So the `PUT` or the rename gets 409 `clash` if the
    approved windows would cause an outage, or else `not_permitted` if one wouldn't be permitted. Those
    come after its other refusals. Lift the freeze or withdraw the window, and try again.
  - A service that's recorded under the name also takes on the ended and withdrawn windows, and so their
    restart. One that's renamed to it doesn't, and after that no service does.
  - In a list that has both of a rename's names, the new one takes the old one's position.

### When the saved windows already break a rule
- If another program saves windows that clash, no change to a service or rename is saved while an outage
  would remain, but windows can be withdrawn. A request that's `too_late` is still offered a slot, which
  adds no outage, but can't be approved until that clash is cleared or over.
- If another program, or a zone's new rules, leave an approved window unpermitted, no freeze, change to a
  service or rename is saved while it would stay so. That ends when it begins or is withdrawn.

### Running it
- `/healthz` only says that this copy is running. It gives 200 even while the database can't be reached.
- Each copy trusts its own clock. One that's a minute slow lets a window be canceled in its first
  minute, and then counts its services as spares.
- A call that began up to a few seconds before its token was replaced may still go through.
- There's no quota. About 600 requests that each name 5,000 services make `/clashes` fail for a period
  that has them all. About 70 of the largest services leave no memory to record another. A manager
  can reject or delete them.
