// Tests of making room at the quotas, which are too large to fill through the server's routes.
import error
import ./requests { book }
import ./reserving { Refusal }
import ./state { Link, StagingDisk }

// 100 links lead from "0" to "100", at 10 bytes a second.
fn chain() -> State {
  var state = State {}
  for i in 0..100 {
    state.links.put("{i}", Link { from: "{i}", to: "{i + 1}", capacity: 10 })
  }

  for site in ["1", "100"] {
    state.disks.put(site, StagingDisk { capacity: 1_000_000, backup_speed: 1_000_000 })
  }

  state
}

fn transfer_to(destination: Str, size: Int, ready: Int, deadline: Int) -> Transfer {
  Transfer {
    size,
    source: "0",
    destination,
    ready: Moment.from_seconds(ready),
    deadline: Moment.from_seconds(deadline),
  }
}

// Stores a booking of the first link that's full in every other second.
fn add_comb(edit state: State, id: Str, from: Int, count: Int) {
  steps =
    List.filled_by(count, i => Span { from: from + 2 * i, until: from + 2 * i + 1, amount: 10 })
  until = from + 2 * count
  reserved = Reservation {
    owner: "ann",
    transfer: transfer_to("1", 1, from, until),
    route: ["0"],
    steps,
    hold: Span { from, until, amount: 1 },
  }

  state.bookings.put(id, Booking { reserved })
}

// A has one step, from 0 to 30, on each of the 100 links.
fn with_a() -> State {
  var state = chain()
  _ = book(
    edit state,
    "a",
    Transfer { ..transfer_to("100", 300, 0, 100), flexible: true },
    "bo",
    Moment.epoch(),
  )
  state
}

// What comes of asking for this.
fn answer(before: State, transfer: Transfer) -> Text {
  var state = copy before
  moved = book(edit state, "u", transfer, "cy", Moment.epoch()) catch e {
    return match e {
      Refusal(refusal) => "{refusal.error} {refusal.earliest_completion?.moment().seconds() else 0}"
      error.Error(conflict) => "{conflict.status} {conflict}"
    }
  }

  "moved {moved.join(" ")}"
}

test "the quota counts the steps as they'd be after the moves" {
  // U has one step, and splits A's in two.
  var state = with_a()
  add_comb(edit state, "other", 1_000, 200_000 - 201)
  expect answer(state, transfer_to("1", 100, 10, 25)) == "moved a"
  expect answer(state, transfer_to("1", 100, 10, 15)) == "too_late 20"

  add_comb(edit state, "other", 1_000, 200_000 - 200)
  expect answer(state, transfer_to("1", 100, 10, 25)).contains(quotas.too_many_bookings)
  expect answer(state, transfer_to("1", 100, 10, 15)) == "too_late 40"
  expect answer(state, transfer_to("1", 100, 0, 25)) == "moved a"
}

test "no room is made or offered once 2,000 bookings are open" {
  var state = with_a()
  for i in 0..1_998 { add_comb(edit state, "other{i}", 1_000 + 2 * i, 1) }
  expect answer(state, transfer_to("1", 100, 10, 25)) == "moved a"

  add_comb(edit state, "last", 9_000, 1)
  expect answer(state, transfer_to("1", 100, 10, 25)).contains(quotas.too_many_bookings)
  expect answer(state, transfer_to("1", 100, 10, 15)) == "too_late 40"
}

test "a request or a move whose own steps would pass the quota is refused for that" {
  var state = chain()
  long = Transfer { ..transfer_to("100", 30_000, 0, 100_000), flexible: true }
  _ = book(edit state, "a", long, "bo", Moment.epoch())
  add_comb(edit state, "other", 3_000, 10_000)
  expect answer(state, transfer_to("1", 30_000, 0, 3_000)).contains(quotas.too_many_bookings)
  expect answer(state, transfer_to("100", 60_000, 0, 10_000)).contains(quotas.too_many_bookings)
}

test "a request that needs no room made is refused too, if its own steps would pass the quota" {
  var state = chain()
  add_comb(edit state, "other", 0, 2_001)
  expect answer(state, transfer_to("100", 20_000, 0, 10_000)) == "moved "
  expect answer(state, transfer_to("100", 20_010, 0, 10_000)).contains(quotas.too_many_bookings)
}
