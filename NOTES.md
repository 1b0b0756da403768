# Notes

## Open questions
- **Is there one staging disk, or one at each destination?** Taken as one at each site that receives
  footage. A lab with one disk has one such site. Sites along the way store nothing.
- **Does the deadline cover the backups?** Taken as no. The deadline and the "earliest completion"
  are both about when the last byte arrives.
- **When should both copies be finished?** The engineer gives each disk the speed at which one copy
  is made, and the two are made one after the other once the footage has arrived. That speed is an
  estimate, and isn't shared out between bookings.
- **What frees the disk if a transfer never took place?** Until its planned completion it can be
  canceled. After that the service has to assume that the footage is there, so only confirming both
  copies frees the space. That goes even for a flagged transfer whose crew held off. The owner may
  want an engineer's override, which the spec doesn't allow.
- **Should a flag stay once the shortage has cost a transfer some of its time?** Taken as no. It
  clears as soon as there's room, even if the rest of the plan is then too short for the footage.
- **Should each member have a quota, and should history expire?** Taken as no, since members are
  invited. So one of them can take all of the open bookings, or fill the server's memory by booking
  and canceling over and over.
- **Can the machine's clock be trusted?** Taken as yes. If it's set back, footage that has arrived can
  be canceled until a copy is confirmed, and a link that was cut since can be overbooked with no flag.
  The alternative is to never let time go back, but then one wrong jump forward would be for good.
- **Should only an admin invite?** Taken as no. But an engineer can use a code that they made, and that
  account outlasts their own. So give a role only once its person says that they've joined, and look
  through the members when an engineer leaves.

## What must always hold
1. My reserved speeds, multiplied by their durations, cover all of my footage.
2. My plan leads from my source to my destination, starts no earlier than my footage is ready, and
   finishes by my deadline. Otherwise nothing is booked.
3. No link is booked beyond its capacity, at any second.
4. No disk is booked beyond its capacity, at any second.
5. Footage that has arrived keeps its disk space until someone confirms both copies, however late.
6. If an overdue backup leaves no room for my footage, my booking is flagged.
7. A booking that I was given is never lost or moved, and only I or an engineer can cancel it.
8. An invitation's code gives no access that its maker couldn't give at the time that it's used.

## Other rules
- Plans are in whole seconds. The ready time is rounded up, and is now if it has passed. The deadline
  is rounded down. A plan's last second may have more room than the footage needs.
- A transfer finishes as early as it can, so it takes all the speed that's left, and pauses when
  there's none. A later request can't displace it, however urgent.
- A transfer keeps to one route. Of those found to finish together, the one with fewest links wins.
- A backup is overdue from `backups_due`. Its space then counts as taken for all time to come, so it
  blocks and flags even bookings that are weeks away.
- A booking is flagged if the disk is short of space at any time from its start to its completion.
  It keeps its plan, and the flag clears by itself once there's room. Nobody is sent a message.
- `blocked_by` is in the order that the bookings were made. Confirming only some may clear the flag.
- Copies can be confirmed from the planned completion on, in either order, and one person may
  confirm both. The second frees the space at once. A confirmation can't be undone.
- Canceling during a transfer frees its space at once, so whoever cancels deletes the partial files.
- A link or a disk can't be cut below its bookings, moved or removed while they need it. A new backup
  speed applies only to later bookings.
- An invitation's code works once, within a week, and only while whoever made it is an engineer or
  an admin. Only they can replace it. Anyone else has to remove that member and invite them afresh.
- Until they join, a member can only be given a role that their inviter could give.
- A removed member's bookings stay.
- Names of sites and links are 1 to 64 lower-case letters, digits, `-` or `_`.
- Sizes go up to a petabyte, speeds to a terabyte a second, and times to the end of the year 9999.
- A lab may have 200 links, 200 disks and 2,000 open bookings, which may have 200,000 steps between
  them, counting a step once for each link of its route. Closed bookings are kept for good.
