// What booking a transfer does to the stored rows, as requests.stet claims it. The proofs of the
// rules in rules.stet rest on these.
import ./affected { lacks_room }
import ./booking { Booking, Transfer }
import ./promises
import ./rules
import ./state { State }
import ./totals { speed_booked }

// The booking `id` has been added, those in `moved` have given way to it, and nothing else has
// changed.
pub spec fn books(
  before: State,
  after: State,
  id: Str,
  transfer: Transfer,
  owner: Str,
  moved: [Text],
  now: Moment,
) -> Bool {
  only_counts_moves(before, after, moved.size)
    and moved.size <= rules.max_moves
    and before.bookings.row(id) is none
    and after.bookings.row(id) is some(new)
    and is_new(before, new, transfer, owner, now)
    and every other: Text {
      if moved.has(other) {
        has_given_way(before, after, other, id, now)
          and before.bookings.row(other) is some(was)
          and is_movable(before, was, transfer.deadline, now)
      } else {
        other == id or identical(after.bookings.row(other), before.bookings.row(other))
      }
    }
}

// Those in `moved` have given way to `urgent`, and nothing else has changed.
pub spec fn only_moves(
  before: State,
  after: State,
  moved: [Text],
  urgent: Str,
  now: Moment,
) -> Bool {
  only_counts_moves(before, after, moved.size) and every id: Text {
    if moved.has(id) {
      has_given_way(before, after, id, urgent, now)
    } else {
      identical(after.bookings.row(id), before.bookings.row(id))
    }
  }
}

spec fn only_counts_moves(before: State, after: State, count: Int) -> Bool {
  identical(after, State { ..before, bookings: after.bookings })
    and after.bookings.sum_change(before.bookings, rules.moves_of) == count
    and after.bookings.sum_change(before.bookings, rules.copies_of) == 0
}

spec fn is_new(state: State, new: Booking, transfer: Transfer, owner: Str, now: Moment) -> Bool {
  new == Booking { reserved: new.reserved }
    and new.reserved.transfer == transfer
    and new.reserved.owner == owner
    and promises.is_covered(new.reserved)
    and promises.is_in_time(new.reserved)
    and promises.is_to_come(new.reserved, now)
    and promises.holds_footage(state, new.reserved)
    and promises.joins_sites(state, new.reserved)
}

pub spec fn is_movable(state: State, booking: Booking, deadline: Moment, now: Moment) -> Bool {
  promises.may_be_moved(booking, now)
    and not lacks_room(state, booking, now)
    and booking.reserved.transfer.deadline > deadline
}

spec fn has_given_way(before: State, after: State, id: Str, urgent: Str, now: Moment) -> Bool {
  before.bookings.row(id) is some(was)
    and after.bookings.row(id) is some(moved)
    and gave_way(was, moved, urgent, now)
    and promises.joins_sites(before, was.reserved)
}

pub spec fn gave_way(was: Booking, moved: Booking, urgent: Str, now: Moment) -> Bool {
  promises.is_good_move(was.reserved, moved.reserved, now)
    and moved.times_moved == was.times_moved + 1
    and moved.moved_for == urgent
    and (moved.first_copy, moved.second_copy) == (was.first_copy, was.second_copy)
    and (moved.canceled, moved.missed) == (was.canceled, was.missed)
    and moved.postponed == was.postponed
}

// Nothing more or less is booked on a link that has been removed.
pub spec fn uses_no_missing_link(before: State, after: State) -> Bool {
  every name: Text, second: Int {
    before.links.row(name) is not none
      or speed_booked(after, name, second) == speed_booked(before, name, second)
  }
}
