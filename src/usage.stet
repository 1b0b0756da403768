// What the stored bookings take up on each link and disk.
import ./booking { Booking, Reservation }
import ./routing { BookedLink }
import ./state { State }
import ./timeline { Ledger }

pub fn open_bookings(state: State) -> List<Booking> {
  state.bookings.all_by(it => it.open_by_start).values()
}

// Every link, by name and in order of name.
pub fn booked_links(state: State) -> Map<Text, BookedLink> {
  claim every name, link in result { link.name == name and is_stored(state, link) }

  var links = Map<Text, BookedLink>()
  for (name, link) in state.links.all().to_list() {
    links[name] = BookedLink {
      name,
      from: link.from,
      to: link.to,
      ledger: Ledger { capacity: link.capacity },
    }
  }

  for booking in open_bookings(state) {
    for name in booking.reserved.route {
      // A link can be removed once the steps over it are in the past.
      if edit links.get(name) is some(link) { link.ledger.booked.extend(booking.reserved.steps) }
    }
  }

  links
}

pub spec fn is_stored(state: State, link: BookedLink) -> Bool {
  state.links.row(link.name) is some(row)
    and (row.from, row.to, row.capacity) == (link.from, link.to, link.ledger.capacity)
}

// A site without a disk has no capacity.
pub fn disk_ledger(state: State, site: Str, now: Moment) -> Ledger {
  bookings = state.bookings.all_with_key(it => it.open_by_disk, site).values()
  Ledger {
    capacity: state.disks.get(site)?.capacity else 0,
    booked: bookings.filter_map(booking => booking.held_space(now)),
  }
}

// The ids of the overdue bookings that should have left the disk before this transfer is complete.
pub fn overdue_before(state: State, reserved: Reservation, now: Moment) -> List<Text> {
  sharing = state.bookings.all_with_key(it => it.open_by_disk, reserved.transfer.destination)
  sharing.to_list().filter_map(((id, other)) => {
    if other.status(now) is :overdue and other.reserved.hold.until < reserved.completion() {
      some(id)
    } else {
      none
    }
  })
}
