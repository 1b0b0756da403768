// What a reservation owes the member who asked for it. These are written in terms of what's saved,
// and use none of the planner's code.
import ./booking { Booking, Reservation }
import ./state { State }
import ./timeline { Ledger, Span, total_at }
import ./units { end_of_time }

// Each step really moves something, and together they move all of the footage.
pub spec fn is_covered(reserved: Reservation) -> Bool {
  (every step in reserved.steps { step.amount > 0 })
    and reserved.steps.sum(step => step.amount * (step.until - step.from)) >= reserved.transfer.size
}

pub fn covers_size(reserved: Reservation) -> Bool {
  claim result == is_covered(reserved)

  reserved.steps.all(step => step.amount > 0)
    and reserved.steps.sum(step => step.amount * (step.until - step.from)) >= reserved.transfer.size
}

// The start and the completion are the times that a member is shown, and no step is outside them.
pub fn is_in_time(reserved: Reservation) -> Bool {
  Moment.from_seconds(reserved.start()) >= reserved.transfer.ready
    and Moment.from_seconds(reserved.completion()) <= reserved.transfer.deadline
    and reserved.steps.all(
      step => reserved.start() <= step.from and step.until <= reserved.completion()
    )
}

pub fn is_to_come(reserved: Reservation, now: Moment) -> Bool {
  Moment.from_seconds(reserved.start()) >= now
}

// The whole size is held from the start, until there's been time to make two copies of it. A
// longer hold would hide an overdue backup.
pub fn holds_footage(state: State, reserved: Reservation) -> Bool {
  Reservation { transfer, hold, .. } = reserved
  disk = state.disks.get(transfer.destination) else return false
  hold.amount == transfer.size
    and hold.from == reserved.start()
    and hold.until - reserved.completion() == (2 * transfer.size).ceil_div(disk.backup_speed)
}

// The route names stored links, which join up from the source to the destination.
pub fn joins_sites(state: State, reserved: Reservation) -> Bool {
  Reservation { transfer, route, .. } = reserved
  route.size > 0
    and state.links.get(route[0])?.from == transfer.source
    and state.links.get(route[route.size - 1])?.to == transfer.destination
    and every hop in 1..route.size {
      state.links.get(route[hop - 1]) is some(link) and state.links.get(route[hop])?.from == link.to
    }
}

// Its owner agreed to a move, and a whole second of its plan is still to come.
pub fn may_be_moved(booking: Booking, now: Moment) -> Bool {
  booking.reserved.transfer.flexible
    and booking.canceled is none
    and booking.missed is none
    and booking.first_copy is none
    and booking.second_copy is none
    and booking.postponed is none
    and Moment.from_seconds(booking.reserved.completion()) >= now + 1s
}

// A move changes only the steps, and the times that follow from them.
pub fn is_fair_move(was: Reservation, moved: Reservation, now: Moment) -> Bool {
  moved.owner == was.owner
    and moved.transfer == was.transfer
    and moved.route == was.route
    and moved.start() >= was.start()
    and Moment.from_seconds(moved.completion()) >= now + 1s
    and moved.hold.amount == moved.transfer.size
    and moved.hold.from == moved.start()
    and moved.hold.until - moved.completion() == was.hold.until - was.completion()
}

// The speed is the same in every second that has begun.
pub spec fn has_same_past(was: [Span], moved: [Span], now: Moment) -> Bool {
  every second in 0..end_of_time {
    second * 1_000_000 >= now.micros() or total_at(moved, second) == total_at(was, second)
  }
}

pub fn keeps_past(was: [Span], moved: [Span], now: Moment) -> Bool {
  claim result == has_same_past(was, moved, now)

  difference = Ledger {
    capacity: 0,
    booked: was.map(step => Span { ..step, amount: -step.amount }) + moved,
  }

  spans = difference.free()
  prove every span in spans {
    span.amount == total_at(was, span.from) - total_at(moved, span.from)
  }

  spans.all(span => span.amount == 0 or Moment.from_seconds(span.from) >= now)
}

// All that a move owes the booking's owner, for the claims on the code that makes one.
pub spec fn is_good_move(was: Reservation, moved: Reservation, now: Moment) -> Bool {
  is_covered(moved)
    and is_in_time(moved)
    and is_fair_move(was, moved, now)
    and has_same_past(was.steps, moved.steps, now)
}

// The backups are due later than they were, and that's the only difference.
pub fn is_only_due_later(was: Reservation, postponed: Reservation) -> Bool {
  due = postponed.hold.until
  due > was.hold.until and postponed == Reservation { ..was, hold: Span { ..was.hold, until: due } }
}
