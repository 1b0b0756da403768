// What it means that no link or disk is overbooked. rules.stet proves it of every change.
import ./booking { Booking, Reservation }
import ./promises
import ./state { State }
import ./timeline { total_at }
import ./totals { disk_capacity, link_capacity, space_held, speed_booked }
import ./units { end_of_time }

// Otherwise, closing a booking could raise a total.
pub spec fn has_no_negative_amounts(state: State) -> Bool {
  every id: Text {
    if state.bookings.row(id) is some(booking) {
      booking.reserved.hold.amount >= 0
        and every step in booking.reserved.steps { step.amount >= 0 }
    }
  }
}

// The past is left out, since a link can be slowed or removed once it has been used.
pub spec fn link_fits(state: State, link: Str, now: Moment) -> Bool {
  every second in 0..end_of_time {
    second < now.seconds() or speed_booked(state, link, second) <= link_capacity(state, link)
  }
}

// At the second 0 nothing is overdue, so this counts each hold as it was booked.
pub spec fn disk_fits(state: State, site: Str) -> Bool {
  every second in 0..end_of_time {
    space_held(state, site, 0, second) <= disk_capacity(state, site)
  }
}

pub spec fn all_fits(state: State, now: Moment) -> Bool {
  has_no_negative_amounts(state)
    and (every link: Text { link_fits(state, link, now) })
    and (every site: Text { disk_fits(state, site) })
}

pub proof fn new_lab_fits(now: Moment) { claim all_fits(State {}, now) }

pub proof fn still_fits_later(state: State, now: Moment, later: Moment) {
  claim if all_fits(state, now) and now <= later { all_fits(state, later) }
}

pub proof fn overdue_holds_only_add(state: State, now: Int) {
  claim if has_no_negative_amounts(state) {
    every site: Text, second: Int {
      space_held(state, site, 0, second) <= space_held(state, site, now, second)
    }
  }
}

// Each link of the route has room for the steps, on top of what's stored.
pub spec fn links_have_room(state: State, reserved: Reservation) -> Bool {
  every link: Text, second: Int {
    added = totals.speed_on(reserved, link, second)
    added == 0 or speed_booked(state, link, second) + added <= link_capacity(state, link)
  }
}

// A route that has no link twice puts its steps on each link just once.
pub proof fn room_on_each_link(state: State, reserved: Reservation) {
  require every hop in 0..reserved.route.size { not reserved.route[..hop].has(reserved.route[hop]) }
  require every link in reserved.route {
    every second: Int {
      total_at(reserved.steps, second) == 0
        or speed_booked(state, link, second) + total_at(reserved.steps, second)
          <= link_capacity(state, link)
    }
  }

  claim links_have_room(state, reserved)

  prove every link: Text, second: Int {
    totals.speed_on(reserved, link, second)
      == if reserved.route.has(link) { total_at(reserved.steps, second) } else { 0 }
  }
}

// The disk has room for the hold, even if no overdue backup is ever confirmed.
pub spec fn disk_has_room(state: State, reserved: Reservation, now: Int) -> Bool {
  site = reserved.transfer.destination
  every second in reserved.hold.from..reserved.hold.until {
    space_held(state, site, now, second) + reserved.hold.amount <= disk_capacity(state, site)
  }
}

// The change leaves no disk overbooked that wasn't.
pub spec fn keeps_disks_fitting(before: State, after: State) -> Bool {
  not has_no_negative_amounts(before)
    or (has_no_negative_amounts(after)
      and every site: Text { not disk_fits(before, site) or disk_fits(after, site) })
}

// Only stored links have any of a plan's speed.
pub proof fn uses_stored_links(state: State, reserved: Reservation) {
  require promises.joins_sites(state, reserved)
  claim every name: Text, second: Int {
    state.links.row(name) is not none or totals.speed_on(reserved, name, second) == 0
  }
}
