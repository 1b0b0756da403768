// What the stored bookings take up on each link and disk.
import ./booking { Booking, Reservation }
import ./routing { BookedLink }
import ./state { State }
import ./timeline { Ledger, total_at }
import ./totals {
  disk_capacity, has_distinct_ids, is_closed, space_held, space_of, speed_booked, speed_of,
}
import ./units { end_of_time }

// These are the stored rows that pass the test, each of them once.
spec fn are_rows_where(rows: [(Text, Booking)], state: State, test: fn(Booking) -> Bool) -> Bool {
  has_distinct_ids(rows)
    and (every row in rows {
      test(row.1) and any other in state.bookings.entries() { identical(row, other) }
    })
    and (every row in state.bookings.entries() {
      not test(row.1) or any other in rows { identical(row, other) }
    })
}

pub fn open_bookings(state: State) -> List<(Text, Booking)> {
  claim are_rows_where(result, state, booking => not is_closed(booking))

  // The map is how a proof knows that no booking comes twice.
  state.bookings.all_by(it => it.open_by_start).to_map().into_list()
}

pub fn open_bookings_at(state: State, site: Str) -> List<(Text, Booking)> {
  claim are_rows_where(result, state, booking => {
    not is_closed(booking) and booking.reserved.transfer.destination == site
  })

  state.bookings.all_with_key(it => it.open_by_disk, site).to_list()
}

// Every link, by name and in order of name.
pub fn booked_links(state: State) -> Map<Text, BookedLink> {
  claim every name, link in result { link.name == name and is_stored(state, link) }
  claim every name: Text { result.has(name) == (state.links.row(name) is not none) }
  claim every name, link in result {
    every second: Int {
      total_at(link.ledger.booked, second) == speed_booked(state, name, second)
    }
  }

  var links = Map<Text, BookedLink>()
  for (name, link) in state.links.all().to_list() {
    links[name] = BookedLink {
      name,
      from: link.from,
      to: link.to,
      ledger: Ledger { capacity: link.capacity },
    }
  }

  open = open_bookings(state)
  for done, (_, booking) in open {
    invariant every key, link in links {
      every second: Int {
        total_at(link.ledger.booked, second)
          == open[..done].sum(row => speed_of(row.1, key, second))
      }
    }

    Reservation { route, steps, .. } = booking.reserved
    for hop, name in route {
      invariant every key, link in links {
        every second: Int {
          total_at(link.ledger.booked, second)
            == open[..done].sum(row => speed_of(row.1, key, second))
              + route[..hop].sum(each => if each == key { total_at(steps, second) } else { 0 })
        }
      }

      // A link can be removed once the steps over it are in the past.
      if edit links.get(name) is some(link) { link.ledger.booked.extend(steps) }
    }
  }

  prove every name: Text, second: Int {
    open.sum(row => speed_of(row.1, name, second)) == speed_booked(state, name, second)
  } by {
    totals.found_rows_add_up(
      open,
      state.bookings.entries(),
      booking => speed_of(booking, name, second),
    )
  }

  links
}

pub spec fn is_stored(state: State, link: BookedLink) -> Bool {
  state.links.row(link.name) is some(row)
    and (row.from, row.to, row.capacity) == (link.from, link.to, link.ledger.capacity)
}

// A site without a disk has no capacity.
pub fn disk_ledger(state: State, site: Str, now: Moment) -> Ledger {
  claim result.capacity == disk_capacity(state, site)
  claim every second in 0..end_of_time {
    total_at(result.booked, second) == space_held(state, site, now.seconds(), second)
  }

  open = open_bookings_at(state, site)
  prove every second: Int {
    open.sum(row => space_of(row.1, site, now.seconds(), second))
      == space_held(state, site, now.seconds(), second)
  } by {
    totals.found_rows_add_up(
      open,
      state.bookings.entries(),
      booking => space_of(booking, site, now.seconds(), second),
    )
  }

  Ledger {
    capacity: state.disks.get(site)?.capacity else 0,
    booked: open.filter_map(((_, booking)) => booking.held_space(now)),
  }
}
