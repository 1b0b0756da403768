# Notes

## Open questions
- **Is there one staging disk, or one at each destination?** Taken as one at each site that receives
  footage. A lab with one disk has one such site. Sites along the way store nothing.
- **Does the deadline cover the backups?** Taken as no. The deadline and the "earliest completion"
  are both about when the last byte arrives.
- **When should both copies be finished?** The engineer gives each disk the speed at which one copy
  is made, and the two are made one after the other once the footage has arrived. That speed is an
  estimate, and isn't shared out between bookings.
- **What frees the disk if a transfer never took place?** Until its planned completion it can be
  canceled. After that the service has to assume that the footage is there, so only confirming both
  copies frees the space. The owner may want an engineer's override, which the spec doesn't allow.

## What must always hold
1. My reserved speeds, multiplied by their durations, cover all of my footage.
2. My plan leads from my source to my destination, starts no earlier than my footage is ready, and
   finishes by my deadline. Otherwise nothing is booked.
3. No link is booked beyond its capacity, at any second.
4. No disk is booked beyond its capacity, at any second.
5. Footage that has arrived keeps its disk space until someone confirms both copies, however late.
6. If an overdue backup leaves no room for my footage, my booking is flagged.
7. A booking that I was given is never lost or moved, and only I or an engineer can cancel it.
