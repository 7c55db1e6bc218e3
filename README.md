# Maintenance Window Clashes

Two teams can each take down a spare server, and find out too late that they took both. This is an HTTP
service on Postgres that finds such maintenance windows, which are harmless alone but cause an outage
together.

Owners record what their services need, and engineers request windows. A change manager can approve a
window only if every protected service stays up. A refusal names the services at risk, the windows
responsible and the next safe slot. A manager can also schedule many requests together, within each
service's hours and around freezes.

It's proved that an approval is only saved if no protected service would go down, as long as the SQL
reads and writes what it should. That SQL, and who may call each route, are only tested.
[What's proved and what's tested](#whats-proved-and-whats-tested) has the whole account.

## Running it

You need Stet, Postgres 14 or later, and curl. The last command waits until the server is ready.

    stet build
    export ADMIN_TOKEN=$(openssl rand -hex 16)
    kit/bin/with-database tmp/main &
    curl -s --retry 30 --retry-delay 1 --retry-connrefused -o /dev/null 127.0.0.1:8080/healthz

That listens on 127.0.0.1:8080, and starts a development database, which it keeps between runs.

## An example

A shop needs any two of three web servers, and one of those needs a switch. Run this in the same shell,
on an empty database, so that the windows get the ids 1 and 2.

    api() { curl -s -w '\n' -X "$1" "127.0.0.1:8080$2" -H "Authorization: Bearer $ADMIN_TOKEN" ${3:+--json "$3"}; }

    api PUT /services/switch '{"protected": false, "restart_minutes": 10, "needs": []}'
    api PUT /services/web-1 '{"protected": false, "restart_minutes": 5, "needs": []}'
    api PUT /services/web-2 '{"protected": false, "restart_minutes": 5, "needs": []}'
    api PUT /services/web-3 '{"protected": false, "restart_minutes": 5, "needs": [{"members": ["switch"]}]}'
    api PUT /services/shop '{"protected": true, "restart_minutes": 0,
      "needs": [{"members": ["web-1", "web-2", "web-3"], "at_least": 2}]}'

    api POST /windows '{"title": "Firmware", "services": ["switch"],
      "starts_at": "2040-03-02T02:00:00Z", "ends_at": "2040-03-02T03:00:00Z"}'
    api POST /windows '{"title": "Kernel", "services": ["web-1"],
      "starts_at": "2040-03-02T03:00:00Z", "ends_at": "2040-03-02T04:00:00Z"}'
    api POST /windows/1/approve
    api POST /windows/2/approve

The windows don't overlap, but the switch and then web-3 take until 03:15 to restart. So the last
call gets a 409, in which `windows` has the details of both:

    {"error": "This window can't go ahead at that time.", "code": "clash", "verdict": "clash",
     "at_risk": [{"service": "shop", "outage_minutes": 15, "outages": [
       {"starts_at": "2040-03-02T03:00:00Z", "ends_at": "2040-03-02T03:15:00Z", "responsible_windows": [1, 2]}]}],
     "windows": […],
     "next_safe_slot": {"starts_at": "2040-03-02T03:15:00Z", "ends_at": "2040-03-02T04:15:00Z"}}

## Services and downtime

Servers, databases and business services are all **services**. The business services are the
**protected** ones, and only those are reported as being at risk. What a service needs is a list of
groups, each of which has other services as its members. It can't need itself through any layers, so
record the members first.

A service is **down** while a window covers it or one of its groups has too few working members, and
then for its `restart_minutes`. A member that's down for any reason isn't working, so restart times add
up through the layers. A service is **back** at the first minute, from this one on, in which the approved
windows leave it up.

A change to a service is refused if it would make approved windows clash. The reply names them, and one
has to be withdrawn first.

An owner can't change or delete a service if any service, in any layer, would then be back sooner.
That gets a 409 with the code `still_down`, and their names in `services`. **A manager or an admin
still can,** and it counts as a correction: the service is taken to have always been that way. So if
it was really moved off a stopped switch, it may count as a spare while it's still restarting.

## Routes

The roles are `engineer`, `owner`, `manager` and `admin`, and each may also do what those before it
may. Every route but `GET /healthz` needs a bearer token.

| Route | Who | What it does |
|-|-|-|
| `GET /accounts`, `GET /accounts/:id` | Any role | Shows each account's `id`, `name` and `role`, in order of id |
| `POST /accounts` | Admin | Adds an account, from `name` and `role` |
| `POST /accounts/:id/token` | Admin | Returns a new token, and ends the last one. It's refused for account 1, whose only token is `ADMIN_TOKEN` |
| `PUT /services/:name` | Any owner adds one. Its owner or a manager changes it | Records `protected`, `restart_minutes`, `needs` and optionally `hours`. Every group has to be met, and one with no `at_least` needs all its members |
| `PUT /services/:name/owner` | Manager | Hands it to `owner_id`, who has to be an owner, a manager or an admin. Any other id gets 422 `not_an_owner` |
| `POST /services/:name/rename` | Manager | Gives it a new `name`, and replies with the service. Another service's name gets 409 `name_taken` |
| `DELETE /services/:name` | Its owner, or a manager | Deletes it, unless another service needs it (409 `needed`), or a window does (409 `has_window`). An approved window does until it ends, and a request until its `latest_end`, or else its end |
| `GET /services`, `GET /services/:name` | Any role | Shows services |
| `POST /windows` | Any role | Requests a window, from `title`, `services`, `starts_at`, `ends_at` and optionally `latest_end` |
| `GET /windows`, `GET /windows/:id` | Any role | Shows windows. Filter by `status`, `service`, `from` and `until` |
| `GET /windows/:id/assessment` | Any role | Says what it would do beside the approved windows. `verdict` is `safe`, `not_permitted`, `clash`, `blocked` or `too_late`. `next_safe_slot` is null if it's blocked, causes an outage by itself, or has hours and no slot within 366 days |
| `GET /clashes` | Any role | Says what would happen if every request were approved. Narrow it by `from` and `until` |
| `POST /windows/:id/approve` | Manager | Approves it, or replies 409 with the assessment |
| `POST /windows/:id/reject` | Manager | Rejects a request, or takes back an approval before it begins |
| `POST /windows/:id/cancel` | Its requester, or a manager | Calls off a request, or an approved window before it begins |
| `POST /windows/:id/finish` | Its requester, or a manager | Ends a window that's under way. Restarts still follow |
| `POST /schedule` | Manager | Approves as many of 1 to 1,000 `windows` as fit, in order. With `"preview": true`, it saves nothing |
| `POST /freezes` | Manager | Adds a freeze, from `title`, `starts_at`, `ends_at` and optionally `services` |
| `GET /freezes` | Any role | Shows freezes, in order of id |
| `DELETE /freezes/:id` | Manager | Lifts it |

A POST, PUT or DELETE gets 400, and changes nothing, if it has any query parameter, or a field that its
route doesn't take. A route that takes no body only accepts an empty one, or `{}`. 401, and 403 for too
low a role, come first. A GET ignores a parameter that it doesn't know.

Another program could save approved windows that clash. While those would take a protected service
down from now on, nothing is approved, and every verdict but `too_late` becomes `blocked`. `at_risk`
and `windows` then describe just the approved windows' outages, which a manager has to clear.

The lists of accounts, services, windows and freezes have up to 100 `items`, and a `next` to pass as
`after`. A failure has an `error`, and may have a `code`, and the `field`, `services` or `windows` at
fault. To retry a request for a window or a freeze safely, send an `Idempotency-Key`. NOTES.md has the
rules that must always hold, and the smaller ones.

## Hours, freezes and scheduling

A service's `hours` have 1 to 50 weekly periods, on the clocks of an IANA zone. `until` is excluded,
and falls on the next day unless it's later than `from`. The zones' rules are built into the program,
so a change to them needs a new build.

    {"zone": "Europe/London", "weekly": [{"day": "sat", "from": "22:00", "until": "02:00"}]}

A freeze covers its `services` and all that they currently need, spares included, or everything if it
names none. A window is **permitted** if all its minutes are within the hours of each service that it
names, and outside every freeze that covers one. Restarts don't count. Every assessment lists what the
window breaks, in `outside_hours` and `freezes`, and a request's slot is both safe and permitted.

A freeze or a change to a service gets 409 `not_permitted` if it would leave approved windows
unpermitted, with their details in `windows`. Work that has begun carries on.

`POST /schedule` takes the most important id first. It approves each request that fits as it stands.
Then it moves each of the rest to its next safe slot, if that ends by its `latest_end`. The reply has
`placed`, with each `id`, `starts_at` and `ends_at`, and the `unplaced` ids, which stay requests. It's
all saved together. The whole call is refused for an unknown id (404), a withdrawn window (409
`closed`), or a clash among the approved windows (409 `blocked`, with `at_risk` and `windows`).

## Renaming a service

    api POST /services/web-1/rename '{"name": "web-a"}'

**A rename ignores `Idempotency-Key`, so repeating one can rename another service.** A repeat gets 404
while the old name is free, but renames whatever has taken it since, as after a swap. If a reply is
lost, look at the services before you send it again.

The new name takes the old one's place in every group, freeze and request, and in the approved windows
that haven't ended. It's all saved together, and the old name is then free. Ended, canceled and
rejected windows go on showing the name that they had, and the `service` filter goes by that. They
still count for the renamed service, so it isn't a spare until it has restarted. NOTES.md says what
happens if the new name was a deleted service's.

## What's proved and what's tested

src/row_rules.stet says what "down" means for the saved rows, minute by minute, and src/core/rules.stet
says the same of the services in layers. The two are proved to agree. src/core/permits.stet says what
"permitted" means. It shares the code's test of whether a window's time overlaps a freeze's, so wherever
a freeze counts below, that part is only tested.

### What's saved

These are **proved** for every route, including any that's added later. The claims are in
src/main.stet, with the list of the only functions that may write.

- Nothing is saved until the call has passed the checks of its query and its body. That those refuse
  every query, and every body that wouldn't be used, is only tested.
- A call that changes a service, a window or a freeze waits for its turn before it reads any of those.
  A preview doesn't wait.
- An approval, a schedule, or a new or changed service is only saved if the approved windows then take
  no protected service down from now on. That includes restarts after windows that have ended.
- A window is only approved or scheduled at a time when it's permitted. A freeze or a service is only
  saved if every approved window that hasn't begun is then permitted.
- A rename has to pass both of those checks, for outages and for permitted work. That it gives them
  every service and freeze, correctly renamed, is only tested.
- A rename never takes another service's name. One to its own name saves nothing.
- Only scheduling changes a window's start, and only a request's. It never moves it earlier, into the
  past or beyond its `latest_end`, and it keeps its length and services.
- Unless a manager or an admin does it, adding, changing or deleting a service never brings any
  service back sooner. That goes by the approved windows at the time, and not by what's left if one
  is later withdrawn or finished early.
- A service is only recorded if all of its members exist, and it doesn't need itself through any layers.
  It's only deleted if no other needs it, so deleting can't cause an outage.
- Canceling, rejecting or finishing a window only takes work away, so it can't cause one either.
  Approved work that has begun still counts up to the end of this minute. A canceled or rejected window
  stays that way.
- A new service belongs to whoever added it. Only its owner or a manager changes its description or
  deletes it, and only a manager lifts its protection or deletes a protected one.
- A window is only ended by its requester, by a manager, or through a route for managers.

It's also proved that `approve`, `/schedule`, `rename` and `PUT /services/:name` only report success
for what has been saved, apart from a preview, which saves nothing.

**Who can call a route is only tested.** So it isn't proved that only a manager can approve, schedule,
reject, rename, hand a service over, or add or lift a freeze.

**These proofs stop at the SQL.** They trust that:

- each query returns the rows that it should, and each write saves just what it's given
- a new window is only a request, and handing a service over changes only its owner
- a rename finds and saves every row that it should change
- only one transaction has the turn at a time, it sees all that was saved before, and the clock
  doesn't go back.

They don't cover migrations or another program's writes, though an assessment reports a clash that got
in that way.

### What's worked out

These are **proved** for any services and windows, once they've been loaded.

- The checks go by every recorded service and no other, each with its protection, restart time, hours,
  members and `at_least`. A window takes down each recorded service that it's for, for all its minutes.
- Renaming changes nothing in a service, a freeze or a window but the names. It takes the old name out
  of each group, freeze, request and unfinished approved window that it's given.
- Once every row is renamed, whatever was down before is still down, in the same minutes, restarts
  included. Nothing else is, unless a request or an unfinished approved window already had the new name.
- A request is only refused approval if its start has passed, it isn't permitted, or a protected
  service would be down from now on. That includes a clash that the approved windows already have.
- The check for `still_down` finds exactly the services that would be back sooner.
- The assessment route reports on the stored window, with the loaded services and approved windows.
- A request's verdict is the first of these that applies:
  1. `too_late`, if its start has passed.
  2. `blocked`, if the approved windows alone cause an outage from now on. It then lists just their
     outages, and has no slot.
  3. `clash`, if it adds an outage of its own.
  4. `not_permitted`, if it's outside hours or in a freeze.
  5. `safe`.
- An approved window's verdict is `blocked` in that same case, and otherwise `safe`.
- `outside_hours` and `freezes` have exactly what the window breaks, through any change of the clocks.
  That trusts the library for each zone's offsets.
- The services at risk are exactly the protected ones that would be down, each listed once. Each one's
  outages are in order, don't overlap, cover just the minutes in which it's down, and add up to its
  total. So no minute is counted twice. A request that's `too_late` lists none.
- The responsible windows cause the whole of their outage by themselves. Leave out any one, and
  the rest of them don't cause its first minute.
- A request's next safe slot is permitted and adds no outage, and no earlier start is both safe and
  permitted. The search begins at the requested start, or at the next minute if that has passed. Where
  hours apply, it ends 366 days on. Unless the request is `blocked`, it only has no slot if no such
  start was there to find.
- A schedule's plan leaves out no request that would still fit, as it stands or by its `latest_end`,
  within that same search. That the plan is given every request that was listed is only tested.

**These proofs stop before the reply is written as JSON.** They don't say that a call finishes, or has
enough time and memory. A time after the year 9999 is given as the end of that year.

### What isn't proved

The rest is **only tested**.

- For every route, tests cover the SQL, signing in, the HTTP statuses, that valid calls succeed, and the
  details in a reply's `windows` and `services`. Calls that race are tested with lost replies and with
  two real copies.
- For accounts, they check that reading one shows nothing of a token, and who can be handed a service.
- For services, they check reading and showing hours, and that a sound one isn't refused as a cycle or
  for an unknown member. They also check that one isn't deleted while a window still needs it, or a
  request for it could still be scheduled.
- For reports, they check the period and the requests that `/clashes` looks at, and a safe approved
  window's slot.
- For schedules, they check which requests are favored, that each moves no further than it must, that the
  reply lists every id in order, and that a preview's is the same.
- For renames, they check that one reaches every row or none, keeps the order of a freeze's or a window's
  names and lists none twice, and that ended, canceled and rejected windows go on showing the old name.

The whole server is compared with a separate minute-by-minute simulation, on generated histories.
They record, change and delete services as an owner and as an admin, rename them, request, approve,
withdraw and finish windows, set hours, add and lift freezes, schedule, let time pass and ask for
`/clashes`. In some, another program saves clashes. Each reply is checked, down to the responsible
windows, and so are the saved rows after every step.

Inputs, the caller's role and arithmetic overflow are **checked at run time**.

## Deploying and upgrading

In production, run the program itself with `DATABASE_URL`, `ADMIN_TOKEN`, `HOST`, `PORT` and `HOSTS`,
which lists the names that it answers to. It upgrades the database as it starts. Any number of copies
can share one, as long as their clocks agree.

**When you upgrade, stop any copy from before hours and freezes,** since it would ignore them. It won't
start again on the upgraded database. Later builds can go on running beside this one:

- One from before renaming judges windows correctly, but shows the new names in ended and withdrawn
  ones too.
- One from before changes took turns can't approve a clash by racing with this one, but its writes may
  get 503 while this one is busy.

## Sizes and limits

With 5,000 services and 10,000 approved windows, on four cores, an approval or a refusal usually takes
a fraction of a second. A schedule of 1,000 requests takes a few seconds.

A call that passes one of the limits below fails with a 5xx, and saves nothing. It never skips a check,
so size alone can't get an outage approved.

**A report fails if it needs over 30 s or 256 MiB.** An approval that's refused then gets a 5xx in place
of its 409. The cost goes with the number of outages, and of windows blamed for each. A report failed for
1,000 apps that each list 3,000 hosts, and for a request that clashes 4,500 times in each of 1,665
services.

**Checking the approved windows may take 2 s.** The cost goes with the number of windows, times the
services that each takes down. On switches with 1,665 servers each, 50,000 windows worked and 70,000
didn't. Past that limit, no approval, schedule, rename or new or changed service is saved until windows
end or are withdrawn, and a schedule can still take the calendar past it. The check can also run out of
memory, if several thousand such windows start within the estate's slowest chain of restarts.

**A schedule fails if one request's slot takes over 2 s to find.**

**Changes take turns, and each call has 30 s, which includes its wait.** After that it gets 503. Every
write to a service, a window or a freeze, even a new request, waits in order of arrival across all
copies, so it waits for a schedule that's under way. A rename can be slow too: one took 10 s for a
service with 100,000 windows. Reads and previews take no turn, but some wait for a connection once 14
writes are queued on their copy. `SQL_POOL` raises that number.
