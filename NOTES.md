# Notes

## Open questions
None.

## What must always hold
1. My reserved speeds, multiplied by their durations, cover all of my footage.
2. My plan leads from my source to my destination, starts no earlier than my footage is ready, and
   finishes by my deadline. Otherwise nothing is booked.
3. No link is booked beyond its capacity, at any second.
4. No disk is booked beyond its capacity, at any second.
5. From its planned completion on, my booking keeps its disk space until both copies are confirmed or
   an engineer marks it missed, however late.
6. If an overdue backup leaves no room for my footage, my booking is flagged.
7. A booking that I was given is never lost, and only I or an engineer can cancel it. It's moved only
   if I made it flexible, and only for a new booking with an earlier deadline. What was planned before
   that moment never changes, and every other rule holds however often it's moved.
8. Until my invitee joins, I can stop their code, and it gives no access that I couldn't give when it's
   used.
9. A booking with a confirmed copy is never missed, and a missed one never has a confirmed copy.
10. Who marked a booking missed, when and why, is kept and never changes.
11. Making room overbooks no link or disk and flags nobody, and a refused request moves nothing.
12. Only an engineer or an admin postpones my backups, and only to a later time. That isn't a move, and
    changes nothing else in my plan.
13. However often my backups are postponed, I can still see when they were first due.
14. A confirmation stays unless an engineer or an admin withdraws it from an open booking, which frees
    no disk space.
15. If I'm told that I'm too late, the completion that I'm offered is after my deadline.

## Other rules
- Each destination has its own staging disk. Sites along the way store nothing.
- The deadline and the "earliest completion" are about when the last byte arrives, not the backups.
- Until they're postponed, backups are due once there's been time to make two copies, one after the
  other, at the disk's backup speed. That speed is an estimate, and isn't shared out between bookings.
- A postponement needs room at every second from the old due time to the new one, even those that have
  passed. Each other open booking counts from its start until its own `backups_due`, even if it's
  overdue. So a postponement can add to a shortage that an overdue backup causes, and flag a booking.
- A new due time that rounds up past the year 9999 gets 400. One before 1970 is just `not_later`.
- The machine's clock is trusted. README.md says what can go wrong if it's set back.
- Plans are in whole seconds. The ready time is rounded up, and is now if it has passed. The deadline
  is rounded down. A plan's last second may have more room than the footage needs.
- A transfer finishes as early as it can, so it takes all the speed that's left, and pauses when
  there's none. Unless it's flexible, a later request can't displace it, however urgent.
- To say which booking gives way, deadlines are compared as they were sent, and aren't rounded.
- Room on a disk is checked one move at a time, beside the new holds of the bookings that have been
  moved and the old holds of the rest. Giving way never frees disk space for the request itself.
- A moved booking that hasn't started may wait for disk room, as a new booking would.
- A booking with a confirmed copy or postponed backups is never moved, even if the clock has been set
  back. Nor is any room made while such a clock leaves a link overbooked.
- A request whose moves would pass a quota gets the quota's refusal, and not `too_late`. If its own plan
  or the moved ones alone pass it, that's the answer even if a later move would have failed.
- A moved plan's steps are joined where they meet at the same speed, even in its past. A plan that has
  never been moved can still have two such steps. A moved plan may finish sooner than it did.
- A transfer keeps to one route. Of those found to finish together, the one with fewest links wins.
- A backup is overdue from `backups_due`. Its space then counts as taken for all time to come, so it
  blocks and flags even bookings that are weeks away.
- A booking is flagged if the disk is short of space at any time from its start to its completion.
  It keeps its plan, and the flag clears by itself once there's room, even if the rest of the plan
  is then too short for the footage. Nobody is sent a message.
- `blocked_by` is in the order that the bookings were made. Confirming only some may clear the flag.
- Copies can be confirmed from the planned completion on, in either order, and one person may
  confirm both. The second frees the space at once, and then neither can be withdrawn.
- A booking keeps no record of a withdrawn confirmation, or of who withdrew it.
- Canceling during a transfer frees its space at once, so whoever cancels deletes the partial files.
- The reason for marking a booking missed is kept as it was sent, and every member can read it. Its
  characters are counted as Unicode code points. Tabs, line breaks and Unicode's other spaces count
  as spaces. A bad reason gets 400 even if the id is unknown or the booking is already missed.
- Crew who cancel someone else's booking get 403, even if it's missed.
- A link or a disk can't be cut below its bookings, moved or removed while they need it. A new backup
  speed applies only to later bookings.
- Engineers may invite. One can use a code that they made, and that account outlasts their own. So
  give a role only once its person says that they've joined, and look through the members when an
  engineer leaves.
- An invitation's code works once, within a week, and only while whoever made it is an engineer or
  an admin. Only they can replace it. Anyone else has to remove that member and invite them afresh.
- Until they join, a member can only be given a role that their inviter could give. An inviter who is
  demoted to crew has no say over them, and the code works again if that's undone within its week.
- A removed member's bookings stay.
- Names of sites and links are 1 to 64 lower-case letters, digits, `-` or `_`.
- Sizes go up to a petabyte, speeds to a terabyte a second, and times to the end of the year 9999.
- A lab may have 200 links, 200 disks and 2,000 open bookings, which may have 200,000 steps between
  them, counting a step once for each link of its route. Closed bookings are kept for good.
- Members have no quota of their own. So one can take all of the open bookings, or fill the server's
  memory by booking and canceling over and over.
