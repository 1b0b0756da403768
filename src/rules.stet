// The rules that every change has to pass, whichever route made it. If one is broken, nothing is
// saved. A rule with a message is a refusal, which the caller gets as a 409. The others only fail
// if a route has a bug.
import server/saved_state { Tx }
import ./access
import ./booking { Reservation }
import ./state { State }
import ./timeline
import ./usage

pub fn guard_change(before: State, after: State, edit tx: Tx) {
  // A new table won't compile until it's listed here.
  State { links: _, disks: _, bookings: _ } = after
  guard_links(before, after, edit tx)
  guard_disks(before, after, edit tx)
  guard_bookings(before, after, edit tx)
}

fn guard_links(before: State, after: State, edit tx: Tx) {
  by_engineer = after.links.all_changes(before.links, (_, _, _) => access.is_engineer(tx.role))
  tx.guard_rule("only an engineer changes a link", by_engineer)

  tx.guard_rule(
    "the quota of links",
    after.links.size() <= 200,
    message: "A lab can have at most 200 links.",
  )
}

fn guard_disks(before: State, after: State, edit tx: Tx) {
  by_engineer = after.disks.all_changes(before.disks, (_, _, _) => access.is_engineer(tx.role))
  tx.guard_rule("only an engineer changes a disk", by_engineer)

  tx.guard_rule(
    "the quota of disks",
    after.disks.size() <= 200,
    message: "A lab can have at most 200 disks.",
  )
}

fn guard_bookings(before: State, after: State, edit tx: Tx) {
  bookings = after.bookings

  has_room = bookings.all_new_values(
    before.bookings,
    row => row.reserved,
    reserved => { fits_links(after, reserved) and fits_disk(after, reserved) },
  )
  tx.guard_rule("a new booking overbooks no link or disk", has_room)

  is_kept = bookings.all_changes(
    before.bookings,
    (_, was, now) => was is none or was?.reserved == now?.reserved,
  )
  tx.guard_rule("a booking is never removed or moved", is_kept)
}

fn fits_links(state: State, reserved: Reservation) -> Bool {
  links = usage.booked_links(state)
  reserved.route.all(name => {
    link = links.get(name) else return false
    not timeline.any_overlap(link.ledger.shortages(), reserved.steps)
  })
}

fn fits_disk(state: State, reserved: Reservation) -> Bool {
  disk = usage.disk_ledger(state, reserved.transfer.destination)
  not timeline.any_overlap(disk.shortages(), [reserved.hold])
}
