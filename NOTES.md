# Notes

## Open questions
None.

## What must always hold
1. My reserved speeds, multiplied by their durations, cover all of my footage.
2. My plan leads from my source to my destination, starts no earlier than my footage is ready, and
   finishes by my deadline. Otherwise nothing is booked.
3. No link or disk is booked beyond its capacity, at any second.
4. From its planned completion on, my booking keeps its disk space until both copies are confirmed or
   an engineer marks it missed, however late.
5. If an overdue backup leaves no room for my footage, my booking is flagged.
6. A booking that I was given is never lost, and only I or an engineer can cancel it.
7. My booking is moved only if I made it flexible, and only for a new booking with an earlier deadline.
   What was planned before that moment never changes, and every other rule holds however often it's
   moved. Making room flags nobody, and a refused request moves nothing.
8. If I'm told that I'm too late, the completion that I'm offered is after my deadline.
9. A confirmation stays unless an engineer or an admin withdraws it from an open booking, which frees
   no disk space.
10. A booking is never both missed and confirmed, even by one copy. Who marked it missed, when and why,
    is kept and never changes.
11. Only an engineer or an admin postpones my backups, and only to a later time. That isn't a move and
    changes nothing else in my plan, and I can always see when they were first due.
12. Until my invitee joins, I can stop their code, and it gives no access that I couldn't give when it's
    used.

## Other rules

### Plans
- Each destination has its own staging disk. Sites along the way store nothing.
- The deadline and the "earliest completion" are about when the last byte arrives, not the backups.
- Plans are in whole seconds. The ready time is rounded up, and is now if it has passed. The deadline
  is rounded down. A plan's last second may have more room than the footage needs.
- A transfer keeps to one route and finishes as early as it can, so it takes all the speed that's left,
  and pauses when there's none. Of the routes found to finish together, the one with fewest links wins.
- A disk's backup speed is an estimate, and isn't shared out between bookings. A new one applies only
  to later bookings.

### Moves
- To say which booking gives way, deadlines are compared as they were sent, and aren't rounded.
- Room on a disk is checked one move at a time, beside the new holds of the bookings that have been
  moved and the old holds of the rest. A moved booking that hasn't started may wait for that room.
- A moved plan may finish sooner than it did. Its steps are joined where they meet at the same speed,
  even in its past.
- A request whose moves would pass a quota gets the quota's refusal, and not `too_late`. If its own plan
  or the moved ones alone pass it, that's the answer even if a later move would have failed.
- No room is made while a clock that was set back leaves a link overbooked.

### Backups and flags
- A backup is overdue from the very second of its `backups_due`.
- A flagged booking keeps its plan, and nobody is sent a message. The flag clears by itself once
  there's room, even if the rest of the plan is then too short for the footage.
- `blocked_by` is in the order that the bookings were made. Confirming only some may clear the flag.
- Copies can be confirmed in either order. A booking keeps no record of a withdrawn confirmation, or
  of who withdrew it.
- A postponement needs room even in those seconds between the two due times that have passed. A new
  due time that rounds up past the year 9999 gets 400.
- The reason for marking a booking missed is kept as it was sent, and every member can read it. Its
  characters are counted as Unicode code points. Tabs, line breaks and Unicode's other spaces count
  as spaces. A bad reason gets 400 even if the id is unknown or the booking is already missed.

### Links and disks
- A link or a disk can't be removed while bookings need it. So a broken link still takes new bookings
  until those on it are canceled and it's removed.

### Members
- An invitation's code works once, within a week, and only while whoever made it is an engineer or an
  admin. If they're demoted to crew and that's undone within the week, it works again. Anyone but its
  maker has to remove that member and invite them afresh to get a new one. Until they join, a member
  can only be given a role that their inviter could give.
- An engineer can use a code that they made, and that account outlasts their own. So give a role only
  once its person says that they've joined, and look through the members when an engineer leaves.
- An admin who has joined can't be removed or demoted, and a forgotten password can't be reset.
- A removed member's bookings stay, with their id, but their name isn't kept. If they're invited afresh
  they get a new id, so those bookings are no longer theirs to cancel.

### Names, sizes and quotas
- Names of sites and links are 1 to 64 lower-case letters, digits, `-` or `_`. A bad name in a path
  gets 404, and a made-up `from` in a list's query gets a page and not an error.
- Sizes go up to a petabyte, speeds to a terabyte a second, and times to the end of the year 9999.
- A lab may have 200 links, 200 disks and 2,000 open bookings, which may have 200,000 steps between
  them, counting a step once for each link of its route. Closed bookings are kept for good.
- Members have no quota of their own. So one can take all of the open bookings, or fill the server's
  memory by booking and canceling over and over.
