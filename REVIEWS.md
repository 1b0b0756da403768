# Reviews

## 2027-01-08, at 2a0494b
One bug, in invitations. None was found in planning, moves, flags, postponements or the stored data.

### What was tried
All of it on the built server, except the clock, which was set back in a test that isn't committed.
- About 34,000 random requests to 36 small labs, in real time, against a separate second-by-second
  model. They included 2,100 moves, 1,400 postponements and 120 kills and restarts. Every plan,
  refusal, flag and list agreed.
- Odd times, sizes, names, reasons and page cursors. Strangers, other crew, and demoted or removed
  members. Repeated keys, 32 callers at once, and a kill while they were booking.
- A second server on the same data, data behind a link, and each data file cut short.
- 2,000 open bookings on a mesh, a grid and a 99-hop chain. The slowest request took 0.53 s, and moved
  20 bookings. A network built to strain the search took the server to 250 MB, and was still answered.

### Bug: an admin can't replace a code once they've made its invitee an admin
- **Input.** The admin sends `POST /members {"name":"bo"}`, and then `PUT /members/:id/role
  {"role":"admin"}`, which gets 204. The code is lost, or goes to the wrong person. So before anyone
  has joined, the same admin sends `POST /members {"name":"bo"}` again.
- **Right answer.** 201 with a new code, and the old one stops working, as it does for a crew invitee.
  NOTES.md says that a code's maker can replace it. It advises giving a role only after the person has
  joined, but allows any that the inviter could give before then.
- **What it did.** 403 `outranked`, which is also what removing or demoting the invitee gets. So nobody
  can withdraw the code. It still joined, and logged in as an admin, whom nobody can remove (see 4).
  An engineer whose invitee has been made an engineer can't replace that code either.

### For the owner to decide
Each was seen, and is as README.md, NOTES.md or the ticket has it, but could hurt a user. Times are in
seconds.
1. **Backups can't be postponed when the disk is busiest** (the open question in NOTES.md). A and B are
   300 bytes each, on a disk of 400, and B starts as A falls due. Postponing A by even a second gets
   `no_room`, which the ticket doesn't list. It still does once B's own due time has passed. A stays
   overdue, flags a booking 11 days away, and gets a new one refused. Should the engineer be allowed to
   postpone it, and have B flagged?
2. **A postponement can flag someone else, and the reply doesn't say so.** A, B and C are 200 bytes
   each, on a disk of 400. A is overdue, and C starts at 50. Postponing B to 80 gets 200 and flags C,
   whose `blocked_by` names only A.
3. **A mistyped postponement can't be put right.** After 2207 for 2027, the right time gets `not_later`.
   The booking stays off the overdue list, and a request that needs its space is offered a completion
   in 2207, until both copies are confirmed.
4. **An admin can never be removed or demoted,** even by one added through a new `ADMIN_NAME`. So one
   who leaves the lab keeps their access.
5. **The search can refuse footage that would be in time.** Nine sites, h0 to h8, are all linked to one
   another at 10 bytes a second. h1 → x (10) is booked from 10 to 1,010, x → lab (10) is booked from 0
   to 10, and h0 → x (5) is idle. 100 bytes from h0 to lab, ready at 0 with a deadline of 40, get
   `too_late` with 1,020. With eight sites they go h0 → x → lab, and complete at 30.
6. **The offered completion goes stale in a second,** if the footage is ready already and the link is
   free. Sent back as the deadline 1.1 s later, it got `too_late` again, with a time a second later.
7. **Any one crew member can confirm both copies of anyone's booking,** and that can't be undone. It
   then shows `backed_up`, which is when a crew wipes the cards.

These limits were also seen, and the owner has already accepted them. One member can take all of the
open bookings. A removed engineer keeps an account that they invited and joined themselves. A flag
clears even after the planned completion. With the clock set back by minutes, footage that has arrived
can be canceled, and a link that was cut is overbooked with no flag.

## 2027-01-08, second review, at 26da008
One new bug, in the time that planning takes near the quotas. No wrong plan or lost data was found.
The invitation bug above is still there.

### What was tried
All of it on the built server, except the expiry of codes, which was a test that isn't committed.
- 160,000 random steps in 1,000 labs, against a separate model that tries every route. Sizes went up
  to a petabyte, and times to the end of 9999. Links and disks were cut, redirected and removed between
  bookings. There were 20,000 moves and 2,900 kills, and every plan, offer and refusal agreed. All of
  these bookings were in the future, so none was overdue.
- Large footage on a disk with 2,000 gaps that are too short for it, on eleven shapes of network.
- Repeated keys on inviting, joining, logging in and changing a password. Odd and look-alike names,
  changing one's own role, and codes just before and after their week is up.
- Writes that fail for lack of space (507), and the data folder replaced or removed while in use (503).
  None was answered as saved. A history of 100,000 bookings restarted in 0.3 s.
- Memory filled by booking and canceling, which took one member 29 s with `STET_MEMORY=256M`. Copies
  could still be confirmed. With 128M, a network built to strain the search got 503, and the server
  stayed up.

### Bug: a request within the quotas gets 422 `over_cpu`, and no earliest completion
It takes an unusual network and nearly 2,000 open bookings, and depends on the machine's speed.
- **Input.** T is 2100-01-01T00:00:00Z, and E is 1,990 hours later. A GB is 10^9 bytes.
  1. Link set → h0 at 1 GB/s, each of h0 → h1 … h23 → h24 by eight links of 10 GB/s, and h24 → lab at
     0.5 GB/s. That's 194 links. Give lab and h0 disks of 8,000 GB, which back up at 10 GB/s.
  2. For each of the 1,990 hours from T, book 200 GB from set to lab, ready as that hour begins, with
     its end as the deadline. That uses about a quarter of the quota of steps.
  3. Book a flexible 2,000 GB from set to h0, ready at E, with a deadline 10,000,000 s later.
  4. Ask for 7,900 GB from set to lab, ready at T, with a deadline of E.
- **Right answer.** 409 `too_late` with `earliest_completion` 2100-03-25T01:30:40Z. Asking for that as
  the deadline gets 201. SPEC.md promises the plan or the earliest completion, and README.md says that
  planning takes under about a second at the quotas, even if it makes room.
- **What it did.** In 14 of 16 tries, before and after a restart, it gave up after a second with 422
  `over_cpu`, "nothing was saved, so ask for less at once". The other two got the right answer.
- **How far it reaches.** It also failed with 20, 30, 40 or 48 hubs, and 10, 6, 5 or 4 links to a hop.
  Fourteen fully linked hubs were answered, in up to 0.86 s. Requests that could be booked were, but
  took up to 1.02 s, so a slower machine may refuse those too.

### For the owner to decide
These are numbered on from the last review's. Each was seen, and breaks no rule as it's written.

8. **One mistaken confirmation can only be cleared by a false one.** Confirm the first copy of a booking
   whose footage never came, as by pasting the wrong id. Canceling it and marking it missed both get
   `arrived`, even from an admin. It stays overdue, and flags and blocks others for good. All that frees
   its space is to confirm a second copy that doesn't exist, which README.md says never to do.
9. **Removing a member loses who did what.** An engineer marks a booking missed, and is later removed.
   The booking keeps only their id, and neither `GET /members` nor the log has a name for it. Rule 10
   says that who marked it is kept. Should a removed member's name be kept too?
10. **A forgotten password can't be reset.** Inviting the name again gets `taken`. Once they're removed
    and invited afresh, the member has a new id, and gets 403 on canceling their own bookings.
11. **A broken link can't be taken out of use while it's booked.** Cutting it below its bookings or
    removing it gets 409, and new bookings are still planned over it. The refusal names no booking, and
    lists show no routes, so the engineer has to open the bookings one by one to find those to cancel.
12. **A queue of 21 flexible bookings gives way to nothing at its head.** Each is 1,000 bytes, on a link
    of 10 bytes a second, with a week to spare. Ten bytes that are needed in the first minute would
    shift all 21, so they get `too_late`, with a time 35 minutes on. With a queue of 20 they're booked.
13. **A canceled request leaves flexible footage with no slack.** 100 bytes run from 0 to 10, with a
    deadline of 1,000. Someone books 9,900 bytes by 990, and cancels. The 100 bytes now run from 990
    to 1,000, though the link is idle until then.
