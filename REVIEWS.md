# Reviews

## 2027-01-08, at 1e14906

I found two bugs. Both are calls that fail on a large estate, and neither loses data or approves an
outage.

I tried these over HTTP, on Postgres:
- Strangers, each role, odd names, titles, times and JSON, and repeats with an `Idempotency-Key`.
- Renaming and swapping the names of a server while it restarted, on the real clock.
- 400 rounds of ten calls that raced, three of them renames, and killing the server during a rename.
- 2,399 slots in every zone, at its clock changes in 2027, 2040 and 2998, against Python. 34 differed,
  all in Canada, Morocco, Western Sahara and Moldova. Python had the rules of 2025b and the program
  has 2026f, so I took those for changed rules, and couldn't confirm it.
- 400 previews of 600 requests on 700 services (under 2 s each), a chain of 10,000 services, and
  several estates of 5,000.

### Bugs

**1. A schedule can succeed and leave the service unable to approve anything.**
- Input, all through the API: two switches, `sa` and `sb`, and `lab`, which nothing needs. For each N of
  1,665, `aN` needs `sa`, `bN` needs `sb`, and the protected `sN` needs either of those two. Switches and
  servers restart in 5 minutes. Request a one-hour window every 12 hours from 2040-03-05, on each
  switch in turn, and schedule 9,000 of them, 1,000 at a time. Then approve a request on `lab`.
- Right answer: 200, since it's harmless. README.md gives 20 ms for an approval among 5,000 services
  and 10,000 approved windows. The memory limits that it and NOTES.md give are for huge reports,
  requests and services, and there are none here.
- What it did: all nine schedules got 200. Then the approval got 500, "this needs more than a
  request's memory limit". So did scheduling that request, renaming `lab` and recording a new service.
  Its assessment and a single day's `/clashes` got 507. Approving worked again once the last 1,000
  windows had been rejected, one call each. That's far more work on shared switches than most estates
  would book. With 3,000 windows, such calls took under a second.

**2. A large schedule fails while another manager approves unrelated work.**
- Input: `lab`, which nothing needs, and 1,250 protected services that each need two of their own
  three servers, with 10,000 approved windows among those. Schedule 1,000 requests, each on one server,
  for the same hour and with a distant `latest_end`. Meanwhile, request and approve a window on `lab`
  once a second.
- Right answer: 200, with all 1,000 placed, as it gives in about 2 s by itself. Work on `lab` can't
  change the plan.
- What it did: it got 503, "it can't be done now", after 19 s, and saved nothing. Another try got
  through in 6 s. A like estate failed after 22 s. New requests alone, or approvals 2 s apart, did no
  harm.

### For the owner to decide

I saw each of these happen.

- **A request can end up on a server that its engineer never named.** A request on `old` is too late,
  but has a `latest_end`, and `old` is deleted. A manager renames the live `p1` to `old`, by mistake,
  and straight back. The request now names `p1`, and `/schedule` approves it, with no warning. Without
  the rename, `/schedule` approves it for a service that doesn't exist. Should a request that can still
  be scheduled keep its service from being deleted?
- **A repeated rename can rename another service.** The route ignores `Idempotency-Key`, so a retry of
  one that was saved gets 404. After `blue` and `green` were swapped by way of `tmp`, a repeat of the
  first call, with its key, got 200 and renamed the other server.
- **An owner who hasn't heard of a rename records a second service.** Their `PUT` of the old name, with a
  longer restart, gets 201. Approvals go on using the renamed service's shorter one.
- **`POST /schedule?preview=true` approves the windows.** Only the body's `preview` counts. An unknown
  field in a body gets 400, but one in a query is ignored.
- **A `PUT` that leaves out `hours` removes them,** so a client from before hours lifts them unnoticed.
- **A deleted service's freeze can refuse a rename,** with 409 `not_permitted`. That's the open question
  in NOTES.md.

These limits are already settled, and work as NOTES.md and README.md say. Each turned a `clash` into
`safe` while the other spare was down or booked:
- A manager takes a server off a stopped switch, and it's a spare at once.
- An owner moves it onto something that's down for longer, and then finishes that window early.
- An owner drops a protected service's needs, which also takes them out of its freeze.

### What's called proved

I made these five slips together in a scratch copy, and all 268 claims were still proved. The committed
code has none of them.
- A rename's check for outages leaves out the protected services (`Rename.services`).
- Its check for permitted work leaves out the freezes that name services (`Rename.freezes`).
- A window's last minute may be in a freeze (`Span.overlaps`).
- A schedule skips every request that has a `latest_end` (`try_to_schedule`).
- Ended and withdrawn windows show the new name (`Window.view`).

## 2027-01-08, at d7cbb65

This looked where the review above didn't. I found one more bug, a report that runs out of time. I saw
no lost data, wrong approval or panic.

I tried these over HTTP, on Postgres:
- Upgrading a database with data from the builds before hours and before renaming, with the second
  still running. The data, tokens and an `Idempotency-Key` survived. The first build then wouldn't start.
- Cutting two copies' database connections at random, while eight callers requested, approved and
  scheduled 600 windows, with over 2,000 retries. Each was saved once, as its caller was told, and none
  clashed. A few of the failures were 500 and not 503.
- 4 to 32 callers at once who recorded, requested, approved, canceled or deleted, on up to 5,000
  services. No call failed.
- Paging through 272 odd names, and through over 100 windows and 100 freezes of 5,000 services each.
  Odd cursors, filters, ids, zones and times of day, and one key from 16 callers at once.
- `/clashes` and `/schedule` on about 70 estates, with pools that restart, shared switches, or many apps
  on one pool. Every schedule of 600 requests took under 3 s.

### Bug

**`/clashes` gives no answer for one patch night on a shared pool.**
- Input, all through the API: 600 hosts, `h0` to `h599`, which restart in 10 minutes. For each N from 0
  to 29, the protected `appN` restarts in 5, and has one group of all 600, with `at_least` 400 + 3N.
  Each `hI` has a request from 2040-03-05T00:00Z, for 30 + (I mod 150) minutes. Call `GET /clashes`.
- Right answer: 200, with the 30 apps at risk and the windows responsible. The owner's trial month had
  608 requests, and their ticket plans for 700 services. They let the limit on huge reports stay, but
  README.md's example of that is 1,000 services with 1,000 windows each. This is 30, with at most 201.
- What it did: 504, "the request took too long", after 30 s. With 20 apps (400 + 5N) it took 17 s, for
  under 2 MB. With 100 (400 + N), narrowing it didn't help: four of the night's six half hours got 504.
  `/schedule` placed all 600 there in 0.75 s. After that, approving ten hours from the same start on `h0`
  to `h99` got 503 after 30 s, in place of a 409 with the next safe slot.

### For the owner to decide

I saw each of these happen. In them, the protected `shop` needs either of `w1` and `w2`.

- **`finish` and `approve` ignore a body.** Finishing two hours on `w1` with an `ends_at` an hour ahead
  gets 200, and ends it this minute, which can't be undone. Work on `w2` five minutes later is then
  approved. Approving with other times, or with `"preview": true`, approves the window as it stands.
  The replies show what was saved. Should a body get 400, as an unknown field does elsewhere?
- **Work that runs late can't be recorded when it matters most.** NOTES.md says to request another
  window. If `w2` is booked next, the one on `w1` is refused as a `clash`, and `w2`'s assessment still
  says `safe`.
- **One bad request hides the other clashes.** An engineer requests a month on `shop` itself, which
  can't be approved. `/clashes` then blames that alone, and no longer shows that requests on `w1` and
  `w2` overlap in that month. Approvals still check each one.
- **A manager's stale `PUT` lifts a protection.** An owner protects `shop`, and a manager then changes its
  restart time from an earlier copy. That gets 200, and it's unprotected. `If-Match` is ignored.
- **Any owner can stop all work on another team's server,** by recording a protected service that needs
  it. Requests on it are then a `clash` with no slot, until that owner or a manager changes it.
- **`/healthz` says 200 while the database can't be reached,** though calls that need it get 503.
