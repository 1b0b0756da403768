// Gives a booking's backups a later due time, and reserves its disk space until then.
import ./booking { Act, Booking, Objection, Postponement }
import ./state { State }
import ./timeline { Span }
import ./totals { disk_capacity, is_closed, space_held }
import ./units { end_of_time }
import ./usage

// In seconds since the start of 1970. An earlier time can be asked for, though it's never later.
pub type DueTime = Int where it <= end_of_time

// `state` has the booking as it was, and is only read for the room on its disk.
pub fn postpone(edit booking: Booking, state: State, due: DueTime, act: Act) {
  claim succeeds
    == (not is_closed(old booking)
      and act.at.seconds() >= (old booking).reserved.completion()
      and due * 1_000_000 > act.at.micros()
      and due > old booking.reserved.hold.until
      and has_room_until(state, old booking, due))
  claim if succeeds { booking.reserved.hold.until == due }

  hold = booking.reserved.hold
  if not booking.is_open() { fail Objection.closed }
  if not booking.has_arrived(act.at) { fail Objection.too_early_to_postpone }
  if due <= act.at.seconds() or due <= hold.until { fail Objection.not_later }

  // Nothing is overdue at the epoch, so this has each hold just as it's reserved.
  disk = usage.disk_ledger(state, booking.reserved.transfer.destination, Moment.epoch())
  crowded = disk.free().filter(span => span.amount < hold.amount)
  added = Span { ..hold, from: hold.until, until: due }
  if timeline.any_overlap(crowded, [added]) { fail Objection.no_room }

  first_due = booking.postponed?.first_due else hold.until
  booking.reserved.hold.until = due
  booking.postponed = Postponement { member: act.member, at: act.at, first_due }
}

// The booking fits beside what's reserved on its disk, from its present due time to the new one.
spec fn has_room_until(state: State, booking: Booking, due: Int) -> Bool {
  (site, hold) = (booking.reserved.transfer.destination, booking.reserved.hold)
  every second in hold.until..due {
    space_held(state, site, 0, second) + hold.amount <= disk_capacity(state, site)
  }
}
