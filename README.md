# Footage transfer reservations

An HTTP service that reserves a film lab's network links and staging disks. Given a transfer's size,
source, destination, ready time and deadline, it finds a route, builds a stepped schedule of speeds
around earlier bookings, and holds disk space until both backup copies should be finished. It only
keeps the bookings, and moves no footage itself.

## Running it

    stet build
    ADMIN_NAME=ada ADMIN_PASSWORD='a long password' tmp/main

It listens on `HOST` and `PORT` (127.0.0.1:8080), and keeps its data in the folder `DATA` (data).
Log in, describe a link and a disk, and book two terabytes:

    TOKEN=$(curl -s 127.0.0.1:8080/login --json '{"name":"ada","password":"a long password"}' |
      sed 's/.*"token":"\([^"]*\)".*/\1/')
    api() { curl -s -X "$1" "127.0.0.1:8080$2" -H "Authorization: Bearer $TOKEN" --json "$3"; }

    api PUT /links/fiber '{"from":"set","to":"lab","bytes_per_second":1000000000}'
    api PUT /disks/lab '{"capacity_bytes":8000000000000,"backup_bytes_per_second":400000000}'
    api POST /transfers '{"size_bytes":2000000000000,"source":"set","destination":"lab",
      "ready":"2040-05-01T20:00:00Z","deadline":"2040-05-01T21:00:00Z"}'

That gets 201 and the plan, which includes:

    "status": "scheduled", "flagged": false, "route": ["fiber"],
    "completion": "2040-05-01T20:33:20Z", "backups_due": "2040-05-01T23:20:00Z",
    "steps": [{"from": "2040-05-01T20:00:00Z", "until": "2040-05-01T20:33:20Z",
               "bytes_per_second": 1000000000}]

A second such transfer can't make the deadline, so it gets 409 and nothing is booked:

    {"error": "too_late", "message": "no plan was found that meets the deadline",
     "earliest_completion": "2040-05-01T21:06:40Z"}

If there's no completion to offer, that field is null, and the error is `no_route`, `no_disk`,
`too_large` or `no_room`. The last usually means that overdue backups hold the disk. To retry a
request without booking twice, send an `Idempotency-Key` header.

## Routes

Members are `crew`, `engineer` or `admin`, and each role includes those before it.

| Route | Who | What it does |
|-|-|-|
| `POST /transfers` | crew | Books a transfer |
| `GET /transfers/:id` | crew | Shows the plan. If it's `flagged`, `blocked_by` has the overdue bookings |
| `GET /transfers` | crew | Lists them. `show` is `open` (the default), `overdue`, `flagged` or `history`. `limit` is up to 200, and `from` is the last page's `next` |
| `PUT /transfers/:id/copies/first`, `…/second` | crew | Confirms a backup copy |
| `POST /transfers/:id/cancel` | its owner, engineer | Cancels a transfer that hasn't arrived |
| `GET /links`, `/disks`, `/members` | crew | Lists them |
| `PUT`, `DELETE /links/:name` | engineer | Describes or removes a one-way link |
| `PUT`, `DELETE /disks/:site` | engineer | Describes or removes a site's staging disk |
| `POST /members` | engineer | Takes a `name`, and returns an invitation's `code` to hand over |
| `PUT /members/:id/role`, `DELETE /members/:id` | engineer | Sets the `role` of someone in a lower one, or removes them |
| `POST /join` | anyone | Takes the `code` and a `password` |
| `POST /login`, `GET /healthz` | anyone | Returns a token, or says whether the service is up |
| `POST /logout`, `PUT /password` | crew | Ends the session, or takes `old_password` and `password` |

A booking's `status` is `scheduled`, `transferring`, `backing_up`, `overdue`, `backed_up` or
`canceled`. NOTES.md has the open questions, the finer rules and the limits.

## What's proved, and what isn't

**Proved,** for every input:
- A plan's speeds multiplied by their durations cover the footage, and every step lies between the
  ready time and the deadline.
- Added to the bookings that the planner is given, a plan takes none of its links, nor its disk,
  beyond capacity at any second. It holds the footage's whole size from its first step until the
  time for both copies has passed.
- Unless it's canceled, a booking holds its space until both copies are confirmed. Confirming one
  never counts for the other, and canceling does nothing once the planned completion has come.
- Given what's held on a disk, a transfer's period is flagged exactly if the disk is over capacity at
  some second of it, and the bookings that have room as they start all fit on the disk together.

**Checked on every change:** that a new route joins the source to the destination, that a new
booking overbooks nothing that's stored, that no link or disk is cut below its bookings, that no plan
is moved or removed, and who may change the network or cancel.

**Only tested:**
- That a plan is found when there is one, and that it's the earliest. On small networks it's compared
  with trying every route and start. The search goes on from at most 16 routes to each site, so in a
  large mesh it may miss the best.
- Gathering the stored bookings for the planner and the flags, rounding times to whole seconds, and
  turning plans and flags into replies.
- Signing in, simultaneous requests, and keeping bookings through crashes and retries.
