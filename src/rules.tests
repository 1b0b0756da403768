// These tests break each rule on purpose. The routes never do, so nothing else would notice if a
// rule were weakened or removed.
import ./access { Role }
import ./booking { Act, Booking, Transfer }
import ./state { StagingDisk }
import ./timeline { Span }

const fiber = Link { from: "set", to: "lab", capacity: 10 }
const raid = StagingDisk { capacity: 100, backup_speed: 10 }
const by_bo = Act { member: "bo", at: Moment.epoch() }

// A booking of Ann's over the fiber, at one speed. Its backups are due ten seconds after it ends.
fn booking_of(from: Int, until: Int, speed: Int) -> Booking {
  size = speed * (until - from)
  (ready, deadline) = (Moment.from_seconds(from), Moment.from_seconds(until))
  Booking {
    reserved: Reservation {
      owner: "ann",
      transfer: Transfer { size, source: "set", destination: "lab", ready, deadline },
      route: ["fiber"],
      steps: [Span { from, until, amount: speed }],
      hold: Span { from, until: until + 10, amount: size },
    },
  }
}

fn lab() -> State {
  var state = State {}
  state.links.put("fiber", fiber)
  state.disks.put("lab", raid)
  state.bookings.put("first", booking_of(10, 20, 6))
  state.bookings.put("done", Booking {
    ..booking_of(0, 1, 1),
    first_copy: by_bo,
    second_copy: by_bo,
  })

  state
}

// Returns whether the rules let Bo, in this role, make this edit to `lab()`.
fn is_allowed(role: Role, now: Int = 0, make_edit: fn(edit State)) -> Bool {
  is_allowed_from(lab(), role, now, make_edit)
}

fn is_allowed_from(before: State, role: Role, now: Int, make_edit: fn(edit State)) -> Bool {
  var after = copy before, tx = saved_state.fake_tx("bo", Moment.from_seconds(now), role.rank)
  make_edit(edit after)
  saved_state.run_rules(before, after, edit tx)
  tx.broken_rule is none
}

test "only an engineer changes a link" {
  expect is_allowed(:engineer, state => state.links.put("spare", fiber))
  expect not is_allowed(:crew, state => state.links.put("spare", fiber))
}

test "a lab has at most 200 links" {
  expect is_allowed(:engineer, state => for i in 1..200 { state.links.put("{i}", fiber) })
  expect not is_allowed(:engineer, state => for i in 1..201 { state.links.put("{i}", fiber) })
}

test "only an engineer changes a disk" {
  expect is_allowed(:engineer, state => state.disks.put("vault", raid))
  expect not is_allowed(:crew, state => state.disks.put("vault", raid))
}

test "a lab has at most 200 disks" {
  expect is_allowed(:engineer, state => for i in 1..200 { state.disks.put("{i}", raid) })
  expect not is_allowed(:engineer, state => for i in 1..201 { state.disks.put("{i}", raid) })
}

test "a new booking overbooks no link" {
  expect is_allowed(:crew, state => state.bookings.put("new", booking_of(19, 21, 4)))
  expect not is_allowed(:crew, state => state.bookings.put("new", booking_of(19, 21, 5)))
}

test "a new booking overbooks no disk" {
  expect is_allowed(:crew, state => state.bookings.put("new", booking_of(29, 69, 1)))
  expect not is_allowed(:crew, state => state.bookings.put("new", booking_of(29, 70, 1)))
  expect is_allowed(:crew, state => state.bookings.put("new", booking_of(30, 40, 10)))
}

test "a booking is never removed or moved" {
  expect not is_allowed(:admin, state => state.bookings.remove("first"))
  expect not is_allowed(:admin, state => state.bookings.put("first", booking_of(11, 21, 6)))
}

test "a closed booking never changes" {
  expect not is_allowed(:admin, state => state.bookings.put("done", booking_of(0, 1, 1)))
}

fn mark_canceled(edit state: State, id: Str) {
  expect state.bookings.update(id, booking => { booking.canceled = by_bo })
}

test "only its owner or an engineer cancels a booking, before it arrives" {
  expect is_allowed(:engineer, now: 19, state => mark_canceled(edit state, "first"))
  expect not is_allowed(:crew, now: 19, state => mark_canceled(edit state, "first"))
  expect not is_allowed(:engineer, now: 20, state => mark_canceled(edit state, "first"))
}

// Returns whether a lab may take another booking when it has these, besides the one in `lab()`.
fn has_quota_after(count: Int, booking: Booking) -> Bool {
  var state = lab()
  for i in 0..count { state.bookings.put("{i}", booking) }
  is_allowed_from(state, :crew, 0, after => after.bookings.put("new", booking_of(90, 91, 1)))
}

test "at most 2,000 bookings are open" {
  expect has_quota_after(1_998, booking_of(0, 1, 1))
  expect not has_quota_after(1_999, booking_of(0, 1, 1))
}

fn booking_with_steps(count: Int) -> Booking {
  var booking = booking_of(0, 1, 1)
  booking.reserved.steps = List.filled(count, Span { from: 0, until: 1, amount: 1 })
  booking.reserved.route = ["radio", "cable"]
  booking
}

test "open bookings have at most 200,000 steps, counted on each link" {
  expect has_quota_after(1, booking_with_steps(99_999))
  expect not has_quota_after(1, booking_with_steps(100_000))
}
