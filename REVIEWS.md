# Reviews

## 2027-01-08, at 1e14906

I found two bugs. Both are calls that fail on a large estate, and neither loses data or approves an
outage.

I tried these over HTTP, on Postgres:
- Strangers, each role, odd names, titles, times and JSON, and repeats with an `Idempotency-Key`.
- Renaming and swapping the names of a server while it restarted, on the real clock.
- 400 rounds of ten calls that raced, three of them renames, and killing the server during a rename.
- 2,399 slots in every zone, at its clock changes in 2027, 2040 and 2998, against Python. 34 differed,
  all in Canada, Morocco, Western Sahara and Moldova. Python had the rules of 2025b and the program
  has 2026f, so I took those for changed rules, and couldn't confirm it.
- 400 previews of 600 requests on 700 services (under 2 s each), a chain of 10,000 services, and
  several estates of 5,000.

### Bugs

**1. A schedule can succeed and leave the service unable to approve anything.**
- Input, all through the API: two switches, `sa` and `sb`, and `lab`, which nothing needs. For each N of
  1,665, `aN` needs `sa`, `bN` needs `sb`, and the protected `sN` needs either of those two. Switches and
  servers restart in 5 minutes. Request a one-hour window every 12 hours from 2040-03-05, on each
  switch in turn, and schedule 9,000 of them, 1,000 at a time. Then approve a request on `lab`.
- Right answer: 200, since it's harmless. README.md gives 20 ms for an approval among 5,000 services
  and 10,000 approved windows. The memory limits that it and NOTES.md give are for huge reports,
  requests and services, and there are none here.
- What it did: all nine schedules got 200. Then the approval got 500, "this needs more than a
  request's memory limit". So did scheduling that request, renaming `lab` and recording a new service.
  Its assessment and a single day's `/clashes` got 507. Approving worked again once the last 1,000
  windows had been rejected, one call each. That's far more work on shared switches than most estates
  would book. With 3,000 windows, such calls took under a second.

**2. A large schedule fails while another manager approves unrelated work.**
- Input: `lab`, which nothing needs, and 1,250 protected services that each need two of their own
  three servers, with 10,000 approved windows among those. Schedule 1,000 requests, each on one server,
  for the same hour and with a distant `latest_end`. Meanwhile, request and approve a window on `lab`
  once a second.
- Right answer: 200, with all 1,000 placed, as it gives in about 2 s by itself. Work on `lab` can't
  change the plan.
- What it did: it got 503, "it can't be done now", after 19 s, and saved nothing. Another try got
  through in 6 s. A like estate failed after 22 s. New requests alone, or approvals 2 s apart, did no
  harm.

### For the owner to decide

I saw each of these happen.

- **A request can end up on a server that its engineer never named.** A request on `old` is too late,
  but has a `latest_end`, and `old` is deleted. A manager renames the live `p1` to `old`, by mistake,
  and straight back. The request now names `p1`, and `/schedule` approves it, with no warning. Without
  the rename, `/schedule` approves it for a service that doesn't exist. Should a request that can still
  be scheduled keep its service from being deleted?
- **A repeated rename can rename another service.** The route ignores `Idempotency-Key`, so a retry of
  one that was saved gets 404. After `blue` and `green` were swapped by way of `tmp`, a repeat of the
  first call, with its key, got 200 and renamed the other server.
- **An owner who hasn't heard of a rename records a second service.** Their `PUT` of the old name, with a
  longer restart, gets 201. Approvals go on using the renamed service's shorter one.
- **`POST /schedule?preview=true` approves the windows.** Only the body's `preview` counts. An unknown
  field in a body gets 400, but one in a query is ignored.
- **A `PUT` that leaves out `hours` removes them,** so a client from before hours lifts them unnoticed.
- **A deleted service's freeze can refuse a rename,** with 409 `not_permitted`. That's the open question
  in NOTES.md.

These limits are already settled, and work as NOTES.md and README.md say. Each turned a `clash` into
`safe` while the other spare was down or booked:
- A manager takes a server off a stopped switch, and it's a spare at once.
- An owner moves it onto something that's down for longer, and then finishes that window early.
- An owner drops a protected service's needs, which also takes them out of its freeze.

### What's called proved

I made these five slips together in a scratch copy, and all 268 claims were still proved. The committed
code has none of them.
- A rename's check for outages leaves out the protected services (`Rename.services`).
- Its check for permitted work leaves out the freezes that name services (`Rename.freezes`).
- A window's last minute may be in a freeze (`Span.overlaps`).
- A schedule skips every request that has a `latest_end` (`try_to_schedule`).
- Ended and withdrawn windows show the new name (`Window.view`).
