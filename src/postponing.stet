// Gives a booking's backups a later due time, and reserves its disk space until then.
import ./booking { Act, Booking, Postponement }
import ./state { State }
import ./timeline { Span }
import ./totals { disk_capacity, is_closed, space_held }
import ./units { end_of_time }
import ./usage

// In seconds since the start of 1970. An earlier time can be asked for, though it's never later.
pub type DueTime = Int where it <= end_of_time

pub type Refusal = closed | too_early | not_later | no_room

// Returns the booking as it should be saved, or fails with the first refusal that applies.
pub fn postpone(state: State, was: Booking, due: DueTime, act: Act) -> Booking {
  claim succeeds
    == (not is_closed(was)
      and act.at.seconds() >= was.reserved.completion()
      and due * 1_000_000 > act.at.micros()
      and due > was.reserved.hold.until
      and has_room_until(state, was, due))
  claim if succeeds { result.reserved.hold.until == due }

  hold = was.reserved.hold
  if not was.is_open() { fail Refusal.closed }
  if not was.has_arrived(act.at) { fail Refusal.too_early }
  if due <= act.at.seconds() or due <= hold.until { fail Refusal.not_later }

  // Nothing is overdue at the epoch, so this has each hold just as it's reserved.
  disk = usage.disk_ledger(state, was.reserved.transfer.destination, Moment.epoch())
  crowded = disk.free().filter(span => span.amount < hold.amount)
  added = Span { ..hold, from: hold.until, until: due }
  if timeline.any_overlap(crowded, [added]) { fail Refusal.no_room }

  first_due = was.postponed?.first_due else hold.until
  var booking = was
  booking.reserved.hold.until = due
  booking.postponed = Postponement { member: act.member, at: act.at, first_due }
  booking
}

// The booking fits beside what's reserved on its disk, from its present due time to the new one.
spec fn has_room_until(state: State, booking: Booking, due: Int) -> Bool {
  (site, hold) = (booking.reserved.transfer.destination, booking.reserved.hold)
  every second in hold.until..due {
    space_held(state, site, 0, second) + hold.amount <= disk_capacity(state, site)
  }
}
