# Notes

## Open questions
None.

## What must always hold
1. My reserved speeds, multiplied by their durations, cover all of my footage.
2. My plan leads from my source to my destination, starts no earlier than my footage is ready, and
   finishes by my deadline. Otherwise nothing is booked.
3. No link is booked beyond its capacity, at any second.
4. No disk is booked beyond its capacity, at any second.
5. From its planned completion on, my booking keeps its disk space until both copies are confirmed or
   an engineer marks it missed, however late.
6. If an overdue backup leaves no room for my footage, my booking is flagged.
7. A booking that I was given is never lost or moved, and only I or an engineer can cancel it.
8. An invitation's code gives no access that its maker couldn't give at the time that it's used.
9. A booking with a confirmed copy is never missed, and a missed one never has a confirmed copy.
10. Who marked a booking missed, when and why, is kept and never changes.

## Other rules
- Each destination has its own staging disk. Sites along the way store nothing.
- The deadline and the "earliest completion" are about when the last byte arrives, not the backups.
- Backups are due once there's been time to make two copies, one after the other, at the disk's
  backup speed. That speed is an estimate, and isn't shared out between bookings.
- The machine's clock is trusted. README.md says what can go wrong if it's set back.
- Plans are in whole seconds. The ready time is rounded up, and is now if it has passed. The deadline
  is rounded down. A plan's last second may have more room than the footage needs.
- A transfer finishes as early as it can, so it takes all the speed that's left, and pauses when
  there's none. A later request can't displace it, however urgent.
- A transfer keeps to one route. Of those found to finish together, the one with fewest links wins.
- A backup is overdue from `backups_due`. Its space then counts as taken for all time to come, so it
  blocks and flags even bookings that are weeks away.
- A booking is flagged if the disk is short of space at any time from its start to its completion.
  It keeps its plan, and the flag clears by itself once there's room, even if the rest of the plan
  is then too short for the footage. Nobody is sent a message.
- `blocked_by` is in the order that the bookings were made. Confirming only some may clear the flag.
- Copies can be confirmed from the planned completion on, in either order, and one person may
  confirm both. The second frees the space at once. A confirmation can't be undone.
- Canceling during a transfer frees its space at once, so whoever cancels deletes the partial files.
- The reason for marking a booking missed is kept as it was sent, and every member can read it. Its
  characters are counted as Unicode code points. Tabs, line breaks and Unicode's other spaces count
  as spaces. A bad reason gets 400 even if the id is unknown or the booking is already missed.
- Crew who cancel someone else's booking get 403, even if it's missed.
- A link or a disk can't be cut below its bookings, moved or removed while they need it. A new backup
  speed applies only to later bookings.
- Engineers may invite. One can use a code that they made, and that account outlasts their own. So
  give a role only once its person says that they've joined, and look through the members when an
  engineer leaves.
- An invitation's code works once, within a week, and only while whoever made it is an engineer or
  an admin. Only they can replace it. Anyone else has to remove that member and invite them afresh.
- Until they join, a member can only be given a role that their inviter could give.
- A removed member's bookings stay.
- Names of sites and links are 1 to 64 lower-case letters, digits, `-` or `_`.
- Sizes go up to a petabyte, speeds to a terabyte a second, and times to the end of the year 9999.
- A lab may have 200 links, 200 disks and 2,000 open bookings, which may have 200,000 steps between
  them, counting a step once for each link of its route. Closed bookings are kept for good.
- Members have no quota of their own. So one can take all of the open bookings, or fill the server's
  memory by booking and canceling over and over.
