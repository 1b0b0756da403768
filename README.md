# Footage transfer reservations

The people who copy a film's daily footage share network links and a limited staging disk. This HTTP
service reserves both for them. Given a transfer's size, source, destination, ready time and deadline,
it finds a route, builds a stepped schedule of speeds around earlier bookings, and holds disk space
until both backup copies should be finished. It only keeps the bookings, and moves no footage itself.

## From an empty lab to a backed-up transfer

Build the server and start it:

    stet build
    ADMIN_NAME=ada ADMIN_PASSWORD='a long password' tmp/main

It listens on `HOST` and `PORT` (127.0.0.1:8080), and keeps its data in the folder `DATA` (data).
In another shell, log in, and describe a link and a disk:

    field() { sed "s/.*\"$1\":\"\([^\"]*\)\".*/\1/"; }
    TOKEN=$(curl -s 127.0.0.1:8080/login --json '{"name":"ada","password":"a long password"}' |
      field token)
    api() { curl -s -X "$1" "127.0.0.1:8080$2" -H "Authorization: Bearer $TOKEN" --json "$3"; echo; }

    api PUT /links/fiber '{"from":"set","to":"lab","bytes_per_second":1000000000}'
    api PUT /disks/lab '{"capacity_bytes":8000000000000,"backup_bytes_per_second":400000000}'

Book two gigabytes, and look at the plan. A ready time that has passed means now.

    book_now() {
      api POST /transfers '{"size_bytes":2000000000,"source":"set","destination":"lab",
        "ready":"2020-01-01T00:00:00Z","deadline":"2040-01-01T00:00:00Z"}' | field id
    }
    ID=$(book_now)
    api GET /transfers/$ID

Its `steps` say how fast to send and when, which here is at full speed for two seconds. Its
`backups_due` is ten seconds after its `completion`, since that's how long the two copies should take,
one after the other. Once the footage has arrived, make each copy and confirm it:

    sleep 4
    api PUT /transfers/$ID/copies/first
    api PUT /transfers/$ID/copies/second

The last reply has `"status":"backed_up"`, and the disk space is free again. Had the copies not been
confirmed by `backups_due`, the booking would be `overdue`. It would keep its space, and any booking
that needed that space would be `flagged`.

The commands in the rest of this page go on in the same shell, with the same link and disk.

## If a deadline can't be met

Book two terabytes for an evening in 2040:

    api POST /transfers '{"size_bytes":2000000000000,"source":"set","destination":"lab",
      "ready":"2040-05-01T20:00:00Z","deadline":"2040-05-01T21:00:00Z"}'

That gets 201 and the plan, which includes:

    "status": "scheduled", "flagged": false, "route": ["fiber"],
    "completion": "2040-05-01T20:33:20Z", "backups_due": "2040-05-01T23:20:00Z",
    "steps": [{"from": "2040-05-01T20:00:00Z", "until": "2040-05-01T20:33:20Z",
               "bytes_per_second": 1000000000}]

A second such transfer can't make the deadline, so it gets 409 and nothing is booked:

    {"error": "too_late", "message": "no plan was found that meets the deadline",
     "earliest_completion": "2040-05-01T21:06:40Z"}

That completion isn't held for you, and can be stale a second later, so ask again with time to spare.
If there's no completion to offer, the field is null, and the error is `no_route`, `no_disk`,
`too_large` or `no_room`. The last usually means that overdue backups hold the disk.

Near the quota of steps, a slow machine can answer 422 `over_cpu`, which saves nothing. To retry a
request without booking twice, send an `Idempotency-Key` header, which is remembered for a day.

## Footage that can wait

Book it with `"flexible":true`. It's planned as usual, but you agree that it may be moved for footage
with an earlier deadline. Here the camera originals take the whole link from 20:00, and the proxies
are needed by 20:15:

    api POST /transfers '{"size_bytes":2000000000000,"source":"set","destination":"lab",
      "ready":"2040-05-02T20:00:00Z","deadline":"2040-05-04T08:00:00Z","flexible":true}'
    api POST /transfers '{"size_bytes":60000000000,"source":"set","destination":"lab",
      "ready":"2040-05-02T20:10:00Z","deadline":"2040-05-02T20:15:00Z"}'

The proxies get 201, and run from 20:10 to 20:11. That reply's `moved` has the originals' id, and
`GET /transfers/:id` now shows them with:

    "flexible": true, "times_moved": 1, "moved_for": "…the proxies' id…",
    "completion": "2040-05-02T20:34:20Z", "backups_due": "2040-05-02T23:21:00Z",
    "steps": [{"from": "2040-05-02T20:00:00Z", "until": "2040-05-02T20:10:00Z", …},
              {"from": "2040-05-02T20:11:00Z", "until": "2040-05-02T20:34:20Z", …}]

**Whoever sends flexible footage has to keep reading its plan,** until its completion. Nobody is sent
a message when it's moved, and that can happen while it's being sent, from the next second on. Sending
at the old speeds would take the link from the footage that it gave way to.

A request that already fits moves nothing. Any other that would get `too_late` tries to make room.
Below, "now" is rounded up to a whole second.

1. A booking is movable if it's open, flexible and not flagged, completes after now, and has a later
   deadline than the request.
2. The request is planned as if the movable bookings had no speed reserved from now on. Their disk
   space counts as it stands.
3. They then take turns, in order of deadline and then of booking. One keeps its plan if that still
   fits beside the request, the bookings that aren't movable and those that have had their turn.
   Otherwise what's left of its footage is planned around them, to finish as early as it can.

A moved booking keeps its id, its route, its steps before now and the time allowed for its backups,
and never starts sooner than it did. Its status and flag, and when it can be canceled, confirmed or
missed, follow its new plan. Canceling the request moves nothing back.

If the request and the moved bookings all meet their deadlines and have disk space, and at most 20 are
moved, it's all saved together. Otherwise nothing changes, and the answer is `too_late`. Its
`earliest_completion` is always after the request's deadline. It's the one from step 2 if that's after
the deadline and asking for it would be booked, and otherwise the earliest that moves nothing.

## If you held off, or ran late

Keep the camera cards, and **never confirm a copy that doesn't exist.** Two confirmations show the
booking as `backed_up`, which can't be undone, and while it has even one it can't be marked missed.

- **Before the planned completion,** delete any partial files, cancel the booking and book again.
  Canceling frees its space at once, even while it's being sent.
- **From then on,** it can't be canceled. Delete any partial files, ask an engineer to mark it missed,
  and then book again. Until it's marked, it holds its space, and can flag or block other bookings.
- **If the footage did arrive, only late,** it isn't missed. Make both copies and confirm them.

By marking it, the engineer says that the footage didn't arrive and that none is left on the disk.
The command needs a booking that's past its planned completion and has no confirmed copy, so this
makes a new one:

    ID=$(book_now); sleep 4
    api POST /transfers/$ID/missed '{"reason":"cards never left the set"}'

The reason is 1 to 200 characters, and not all spaces. The booking's `status` becomes `missed`, and it
gains a field `missed`, with `member`, `at` and `reason`. Its space is free at once, and it's listed
only under `history`. That can't be undone: marking it again keeps the first record, confirming a copy
gets 409 `not_arrived`, and canceling gets 409 `missed`.

Marking gets 409 with the first of these that applies: `canceled`, `arrived` if either copy is
confirmed, or `too_early` before the planned completion.

## If a copy was confirmed by mistake

Ask an engineer to withdraw the confirmation, before anyone confirms the other copy. The command
needs an open booking with one confirmed copy, so this makes a new one:

    ID=$(book_now); sleep 4
    api PUT /transfers/$ID/copies/first
    api DELETE /transfers/$ID/copies/first

That gets 200 and the booking, as if that copy had never been confirmed, also when it wasn't. Nothing
else changes, so the booking keeps its disk space and its due time. The copy can be confirmed again, or
the booking marked missed if its footage never came. A booking that's canceled, missed or backed up gets
409 `closed`, and doesn't change.

## If the backups are slow

An overdue backup holds its space for all time to come, so it can block and flag bookings that are
weeks away. An engineer who knows when the copies will be done can give them a new due time. The
command needs an open booking that's past its planned completion, such as the one in the last section.
This uses GNU `date` to allow two more hours:

    DUE=$(date -u -d '+2 hours' +%FT%TZ)
    api POST /transfers/$ID/postpone "{\"backups_due\":\"$DUE\"}"

**Check the time before you send it,** since a mistyped postponement can't be shortened. It's rounded up
to a whole second. The reply is 200 and the booking, which now has:

    "status": "backing_up", "backups_due": "…the new time…",
    "postponed": {"member": "…the engineer's id…", "at": "…now…", "first_due": "…the old time…"}

Its space is reserved until then, and it's `overdue` only from then on. Flags, lists and new requests
follow at once. Its steps, completion and `times_moved` don't change, and confirming both copies or
marking it missed still frees the space straight away. It can be postponed again: `member` and `at` are
those of the latest time, and `first_due` stays.

Postponing gets 409, and changes nothing, with the first of these that applies:
- `closed` if the booking is canceled, missed or backed up.
- `too_early` before its planned completion.
- `not_later` unless the rounded time is after both now and its present `backups_due`.
- `no_room` if that would overbook the disk, because other bookings have reserved the space at some
  second between the two due times. Choose an earlier time, add disk space or close those bookings
  first. Otherwise the backups go overdue as usual, and the bookings that need the space are flagged.

## Routes

Members are `crew`, `engineer` or `admin`, and each role includes those before it.

| Route | Who | What it does |
|-|-|-|
| `POST /transfers` | crew | Books a transfer, which may be `flexible`. `moved` has the bookings that gave way |
| `GET /transfers/:id` | crew | Shows the plan. If it's `flagged`, `blocked_by` has the overdue bookings |
| `GET /transfers` | crew | Lists them. `show` is `open` (the default), `overdue`, `flagged` or `history`. `limit` is up to 200, and `from` is the last page's `next` |
| `PUT /transfers/:id/copies/first`, `…/second` | crew | Confirms a backup copy |
| `DELETE /transfers/:id/copies/first`, `…/second` | engineer | Withdraws an open booking's confirmation |
| `POST /transfers/:id/cancel` | its owner, engineer | Cancels a transfer before its planned completion |
| `POST /transfers/:id/missed` | engineer | Takes a `reason`, and closes a transfer that never arrived |
| `POST /transfers/:id/postpone` | engineer | Takes `backups_due`, and gives slow backups that later due time |
| `GET /links`, `/disks`, `/members` | crew | Lists them |
| `PUT`, `DELETE /links/:name` | engineer | Describes or removes a one-way link |
| `PUT`, `DELETE /disks/:site` | engineer | Describes or removes a site's staging disk |
| `POST /members` | engineer | Takes a `name`, and returns an invitation's `code` to hand over |
| `PUT /members/:id/role`, `DELETE /members/:id` | engineer | Sets the `role` of someone in a lower one, or of their own invitee, or removes them |
| `POST /join` | anyone | Takes the `code` and a `password` |
| `POST /login`, `GET /healthz` | anyone | Returns a token, or says whether the service is up |
| `POST /logout`, `PUT /password` | crew | Ends the session, or takes `old_password` and `password` |

If a code is lost or leaks, its inviter can invite the same name again. The invitee keeps their id and
role, and the old code stops working. Until the invitee joins, the inviter can also demote or remove
them, whatever their role. All three need the inviter to still be an engineer or an admin.

A booking's `status` is `scheduled`, `transferring`, `backing_up`, `overdue`, `backed_up`,
`canceled` or `missed`. NOTES.md has the finer rules and the limits.

The service trusts the machine's clock. If that's set back, footage that has arrived can be canceled
unless a copy is confirmed, and a link that was cut since can be overbooked with no flag.

## What's proved, and what isn't

The brief, SPEC.md, makes five promises. The first four are proved, and the last is mostly tested.

1. **A plan's speeds multiplied by their durations cover the whole footage.**
2. **No link or disk is booked beyond its capacity.** For moved bookings, and for cuts to a link or a
   disk, the proof rests on a check that's made each time. It trusts the machine's clock, and an overdue
   backup can still leave a disk short, which is what flags are for.
3. **An overdue backup keeps its disk space** until both copies are confirmed, or an engineer marks the
   booking missed.
4. **An open booking is flagged exactly if its disk is short of space** during its transfer.
5. **A request gets a plan, or the earliest completion that could be found.** It's proved that a plan
   meets its deadline, and that an offered completion is after it. That a plan is found when there is
   one, and that it's the earliest, is only tested. On a large network the search can miss a long route.

`stet prove` checks the proofs, and `stet test --scripts` runs the tests. The proofs take the word of
Stet's store for what its tables and indexes do. In the detail below, "an engineer" includes an admin,
and a booking is open until it's canceled or missed, or both copies are confirmed.

### Proved of every change

These hold whichever route makes the change.
- A new or moved booking's speeds multiplied by their durations cover its size, and every step lies
  between its ready time and its deadline. A new booking never starts in the past.
- Its route is made of stored links that lead from its source to its destination. That rests on a
  check of the search's answer on every call, as the search itself isn't proved.
- It holds its whole size on the destination's disk, from its first step until its backups are due.
  Unless they're postponed, that allows just the time for two copies at the disk's full backup speed.
  A move leaves the length of that time as it was.
- No disk is ever overbooked, and no link is from now on, unless the clock is set back to before the
  link was cut. That counts each open booking only until its `backups_due`, so an overdue backup can
  still leave a disk short. For the links of moved bookings, it rests on a check of the new plans on
  every call.
- No booking is removed, and a closed one never changes. A booking belongs to whoever made it. Only
  they or an engineer can cancel it, and only before its planned completion.
- A booking is moved only if it was booked as flexible, is open, has no flag, confirmed copy or
  postponement, and completes after now. The same change has to add a booking with an earlier deadline,
  which `moved_for` names. Each move is counted, and a change moves 20 bookings at most.
- A move keeps the booking's route, what it asked for, and its speed in every second that has begun. It
  never starts sooner than it did.
- A copy can't be confirmed before the planned completion, or once the booking is canceled. Copies are
  confirmed one at a time, though one member may confirm both. A confirmation says who made it and
  when.
- A confirmation stays unless an engineer withdraws it from an open booking. That changes nothing else
  in the booking, so it frees no disk space.
- From its planned completion on, a booking keeps its disk space until both copies are confirmed or
  an engineer marks it missed.
- A booking can't be marked missed before its planned completion, or once it's canceled or has a
  confirmed copy. A missed one never has a confirmed copy.
- A missed booking says who marked it and when. Neither those nor its reason ever change.
- Only an engineer postpones backups, from the planned completion on, and only to a time after both
  now and their present due time. That changes nothing else in the booking.
- A postponed booking keeps who last postponed it and when, and when its backups were first due.

### Proved of the functions that the routes call

These hold for any stored rows.
- A new plan is for the size, sites and times in the request. It fits on the disk even if the backups
  that are already overdue are never confirmed. One that goes overdue later can still flag it.
- Booking a transfer flags nobody, whether or not it makes room, and a refused one changes nothing.
  The ids that it returns for `moved` are just those of the bookings that it moved.
- A completion that's offered with `too_late` is after the request's deadline.
- The planner and the flags count every open booking once, and an overdue backup's space as held for
  all time to come.
- A copy can be confirmed from the planned completion on, unless the booking is canceled or missed. An
  open booking with no confirmed copy can be canceled until then, and marked missed from then on.
- A confirmation can be withdrawn exactly if its booking is open, and then it's the one that was named.
- An open booking's backups can be postponed from its planned completion on, to any time after both now
  and their present due time, exactly if its disk has room for the added seconds. The time is rounded
  up. Here another overdue backup counts only until its own due time, so a postponement can leave the
  disk short, and flag another booking.
- A booking is shown with its `missed` or `postponed` record exactly if it has one, and as `backed_up`
  only if both copies are confirmed.
- A booking is shown as `flagged`, alone or in a list, exactly if it's open and its disk is over
  capacity at some second from its start to its completion.
- Its `blocked_by` then names exactly the overdue bookings on that disk that were due before its
  completion. As no change overbooks a disk, there's at least one. Without a flag, it names none.
- A disk never overflows if only the bookings that have room at their start go ahead.

### Checked on every change

These aren't proved, but a change that would break one isn't saved.
- A new or moved booking fits beside the overdue backups.
- No link or disk is cut below its bookings, and no link is moved from under them. That check is proved
  to let no overbooking through.
- Any change to a link or a disk is an engineer's.
- An invitation stays with its maker, and within their role.
- The quotas are kept.

The server library also lets a request about a transfer save only one change, so one request can't
confirm both copies.

### Only tested

Most of these are tested against a model of a lab with two disks, a choice of routes and a changing
network.
- A plan is found when there is one, and it's the earliest. On small networks it's compared with trying
  every route and start. However large the network, a new plan or an offered completion is never later
  than the best route of one or two links would give.
- Longer routes have a limit. The search leaves none out until it has tried about 24,000, or fewer on
  busy links. Nine sites that are all linked to one another can reach that. It then follows only a few
  routes to each site, so it may miss a route of three links or more, and say `too_late` though that's
  in time. Once it has left one out and read 12 million changes of speed or disk space, it just goes on
  by the links that would be quickest by themselves.
- Room is made whenever the three steps allow it. They move no other booking, and give the order, the
  new plans and the `earliest_completion` that they should.
- Planning at the quotas takes up to about half of the second that the store allows, even if it makes
  room. That's timed on seven shapes of network, so another could be slower. It only takes that long
  with nearly all 200,000 steps in the way of large footage.
- A fair change to a link or a disk is accepted.
- Each route hands the proved functions the right request, booking, reason and time.
- The rest of each reply is right. That covers the steps and times that it shows, a status such as
  `overdue`, which refusal it gives, and which bookings are on which page of a list.
- Data from before bookings could be missed, flexible or postponed still opens, and shows them as it
  did, with any new fields. An invitation from before codes could be withdrawn still works.
- A code stops working after a week, or when it's replaced, its invitee is removed, or its maker is
  removed or demoted. Only the right people can invite, demote or remove a member, before and after
  they join.
- Signing in and out works, and so do simultaneous requests. Bookings, moves, confirmations,
  withdrawals, missed marks and postponements are kept through crashes and retries.
