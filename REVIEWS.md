# Reviews

## 2027-01-08, at 2a0494b
One bug, in invitations. None was found in planning, moves, flags, postponements or the stored data.

### What was tried
All of it on the built server, except the clock, which was set back in a test that isn't committed.
- About 34,000 random requests to 36 small labs, in real time, against a separate second-by-second
  model. They included 2,100 moves, 1,400 postponements and 120 kills and restarts. Every plan,
  refusal, flag and list agreed.
- Odd times, sizes, names, reasons and page cursors. Strangers, other crew, and demoted or removed
  members. Repeated keys, 32 callers at once, and a kill while they were booking.
- A second server on the same data, data behind a link, and each data file cut short.
- 2,000 open bookings on a mesh, a grid and a 99-hop chain. The slowest request took 0.53 s, and moved
  20 bookings. A network built to strain the search took the server to 250 MB, and was still answered.

### Bug: an admin can't replace a code once they've made its invitee an admin
- **Input.** The admin sends `POST /members {"name":"bo"}`, and then `PUT /members/:id/role
  {"role":"admin"}`, which gets 204. The code is lost, or goes to the wrong person. So before anyone
  has joined, the same admin sends `POST /members {"name":"bo"}` again.
- **Right answer.** 201 with a new code, and the old one stops working, as it does for a crew invitee.
  NOTES.md says that a code's maker can replace it. It advises giving a role only after the person has
  joined, but allows any that the inviter could give before then.
- **What it did.** 403 `outranked`, which is also what removing or demoting the invitee gets. So nobody
  can withdraw the code. It still joined, and logged in as an admin, whom nobody can remove (see 4).
  An engineer whose invitee has been made an engineer can't replace that code either.

### For the owner to decide
Each was seen, and is as README.md, NOTES.md or the ticket has it, but could hurt a user. Times are in
seconds.
1. **Backups can't be postponed when the disk is busiest** (the open question in NOTES.md). A and B are
   300 bytes each, on a disk of 400, and B starts as A falls due. Postponing A by even a second gets
   `no_room`, which the ticket doesn't list. It still does once B's own due time has passed. A stays
   overdue, flags a booking 11 days away, and gets a new one refused. Should the engineer be allowed to
   postpone it, and have B flagged?
2. **A postponement can flag someone else, and the reply doesn't say so.** A, B and C are 200 bytes
   each, on a disk of 400. A is overdue, and C starts at 50. Postponing B to 80 gets 200 and flags C,
   whose `blocked_by` names only A.
3. **A mistyped postponement can't be put right.** After 2207 for 2027, the right time gets `not_later`.
   The booking stays off the overdue list, and a request that needs its space is offered a completion
   in 2207, until both copies are confirmed.
4. **An admin can never be removed or demoted,** even by one added through a new `ADMIN_NAME`. So one
   who leaves the lab keeps their access.
5. **The search can refuse footage that would be in time.** Nine sites, h0 to h8, are all linked to one
   another at 10 bytes a second. h1 → x (10) is booked from 10 to 1,010, x → lab (10) is booked from 0
   to 10, and h0 → x (5) is idle. 100 bytes from h0 to lab, ready at 0 with a deadline of 40, get
   `too_late` with 1,020. With eight sites they go h0 → x → lab, and complete at 30.
6. **The offered completion goes stale in a second,** if the footage is ready already and the link is
   free. Sent back as the deadline 1.1 s later, it got `too_late` again, with a time a second later.
7. **Any one crew member can confirm both copies of anyone's booking,** and that can't be undone. It
   then shows `backed_up`, which is when a crew wipes the cards.

These limits were also seen, and the owner has already accepted them. One member can take all of the
open bookings. A removed engineer keeps an account that they invited and joined themselves. A flag
clears even after the planned completion. With the clock set back by minutes, footage that has arrived
can be canceled, and a link that was cut is overbooked with no flag.
