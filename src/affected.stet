// The flag that a member is shown, and the backups that it's blamed on, from the stored rows.
import ./booking { Booking, Reservation }
import ./capacity { disk_fits }
import ./flags { Outlook }
import ./state { State }
import ./totals { disk_capacity, is_closed, space_held }
import ./units { end_of_time }
import ./usage

// The booking is open, and its disk is over capacity at some second of its transfer.
pub spec fn lacks_room(state: State, booking: Booking, now: Moment) -> Bool {
  site = booking.reserved.transfer.destination
  not is_closed(booking) and any second in booking.reserved.start()..booking.reserved.completion() {
    space_held(state, site, now.seconds(), second) > disk_capacity(state, site)
  }
}

spec fn is_outlook_of(outlook: Outlook, state: State, site: Str, now: Moment) -> Bool {
  every second in 0..end_of_time {
    outlook.disk.free_at(second)
      == disk_capacity(state, site) - space_held(state, site, now.seconds(), second)
  }
}

pub spec fn are_current(outlooks: Map<Text, Outlook>, state: State, now: Moment) -> Bool {
  every site, outlook in outlooks { is_outlook_of(outlook, state, site, now) }
}

fn outlook_of(state: State, site: Str, now: Moment) -> Outlook {
  claim is_outlook_of(result, state, site, now)

  Outlook(usage.disk_ledger(state, site, now))
}

pub fn outlooks_by_site(state: State, now: Moment) -> Map<Text, Outlook> {
  claim are_current(result, state, now)

  Map.of(state.disks.all().keys(), site => (site, outlook_of(state, site, now)))
}

// `outlooks` only saves work when there are many bookings to show, and may be empty.
pub fn is_flagged(
  state: State,
  booking: Booking,
  outlooks: Map<Text, Outlook>,
  now: Moment,
) -> Bool {
  claim if are_current(outlooks, state, now) { result == lacks_room(state, booking, now) }

  if not booking.is_open() { return false }
  reserved = booking.reserved
  site = reserved.transfer.destination
  match outlooks.get(site) {
    some(outlook) => outlook.flags(reserved.start(), reserved.completion())
    none => outlook_of(state, site, now).flags(reserved.start(), reserved.completion())
  }
}

// The other booking is overdue on the same disk, and should have left before this one is complete.
pub spec fn blocks(other: Booking, reserved: Reservation, now: Moment) -> Bool {
  not is_closed(other)
    and other.reserved.transfer.destination == reserved.transfer.destination
    and other.reserved.hold.until <= now.seconds()
    and other.reserved.hold.until < reserved.completion()
}

pub fn blocking_ids(state: State, reserved: Reservation, now: Moment) -> List<Text> {
  claim every id: Text {
    result.has(id) == (state.bookings.row(id) is some(other) and blocks(other, reserved, now))
  }

  usage.open_bookings_at(state, reserved.transfer.destination).filter_map(((id, other)) => {
    if other.status(now) is :overdue and other.reserved.hold.until < reserved.completion() {
      some(id)
    } else {
      none
    }
  })
}

// Nobody is flagged unless there's an overdue backup to blame.
pub proof fn every_flag_has_a_cause(state: State, booking: Booking, now: Moment) {
  require disk_fits(state, booking.reserved.transfer.destination), lacks_room(state, booking, now)
  claim any row in state.bookings.entries() { blocks(row.1, booking.reserved, now) }

  site = booking.reserved.transfer.destination
  if every row in state.bookings.entries() { not blocks(row.1, booking.reserved, now) } {
    // The disk would then hold just what was booked on it, which fits.
    prove every second in 0..booking.reserved.completion() {
      space_held(state, site, now.seconds(), second) == space_held(state, site, 0, second)
    }
  }
}

// Every booking that has a flag after a change had one before it.
pub spec fn flags_nobody(before: State, after: State, now: Moment) -> Bool {
  every id: Text {
    if after.bookings.row(id) is some(booking) and lacks_room(after, booking, now) {
      before.bookings.row(id) is some(was) and lacks_room(before, was, now)
    }
  }
}
