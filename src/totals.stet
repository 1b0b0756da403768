// What the stored bookings add up to, as the claims about capacity and flags mean it. These go
// through every row, and use neither the indexes nor the code that the planner's input comes from.
import ./booking { Booking, Reservation }
import ./state { State }
import ./timeline { total_at }

pub spec fn is_closed(booking: Booking) -> Bool {
  booking.canceled is not none
    or booking.missed is not none
    or (booking.first_copy is not none and booking.second_copy is not none)
}

pub spec fn speed_on(reserved: Reservation, link: Str, second: Int) -> Int {
  claim if every step in reserved.steps { step.amount >= 0 } { result >= 0 }

  reserved.route.sum(name => if name == link { total_at(reserved.steps, second) } else { 0 })
}

pub spec fn speed_of(booking: Booking, link: Str, second: Int) -> Int {
  if is_closed(booking) { 0 } else { speed_on(booking.reserved, link, second) }
}

pub spec fn speed_booked(state: State, link: Str, second: Int) -> Int {
  state.bookings.entries().sum(row => speed_of(row.1, link, second))
}

// A hold that has run out by the second `now` is overdue, and has no end.
pub spec fn space_of(booking: Booking, site: Str, now: Int, second: Int) -> Int {
  if is_closed(booking) or booking.reserved.transfer.destination != site { return 0 }
  hold = booking.reserved.hold
  if hold.from <= second and (second < hold.until or hold.until <= now) { hold.amount } else { 0 }
}

pub spec fn space_held(state: State, site: Str, now: Int, second: Int) -> Int {
  state.bookings.entries().sum(row => space_of(row.1, site, now, second))
}

pub spec fn link_capacity(state: State, link: Str) -> Int { state.links.row(link)?.capacity else 0 }

pub spec fn disk_capacity(state: State, site: Str) -> Int { state.disks.row(site)?.capacity else 0 }

pub spec fn has_distinct_ids(rows: [(Text, Booking)]) -> Bool {
  every j in 0..rows.size {
    every i in 0..j { rows[i].0 != rows[j].0 }
  }
}

// Some of the rows, in any order, add up to as much as all of them if the rest count for nothing.
pub proof fn found_rows_add_up(
  found: [(Text, Booking)],
  all: [(Text, Booking)],
  amount: fn(Booking) -> Int,
) {
  require has_distinct_ids(found), has_distinct_ids(all)
  require every row in found {
    any other in all { identical(row, other) }
  }

  require every row in all {
    amount(row.1) == 0 or any other in found { identical(row, other) }
  }

  decreases all.size
  claim found.sum(row => amount(row.1)) == all.sum(row => amount(row.1))

  if all.last() is some(last) {
    if found.find_where(row => identical(row, last)) is some(at) {
      found_rows_add_up(found.without(at), all[..all.size - 1], amount)
    } else {
      found_rows_add_up(found, all[..all.size - 1], amount)
    }
  }
}
