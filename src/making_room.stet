// Has flexible bookings with later deadlines give way to a request that would be too late.
import time { Timestamp }
import ./affected { flags_nobody }
import ./booking { Booking, Reservation, Transfer }
import ./capacity { all_fits, keeps_disks_fitting, link_fits }
import ./changes { books, gave_way, only_moves, uses_no_missing_link }
import ./moving { next_second }
import ./promises
import ./quotas
import ./reserving { is_after }
import ./state { State }
import ./timeline { Span, is_in_order }
import ./totals { space_held }
import ./traffic { Traffic }
import ./usage

const max_moves = 20

// `made` has the lab as it would then be, so an attempt that's given up changes nothing. Its
// `moved` is in the order of their turns. `still_too_late` has the request's completion with the
// movable bookings all out of its way.
pub type Attempt =
  | made(after: State, moved: List<Text>)
  | nothing_movable
  | impossible
  | still_too_late(Timestamp)
  | cannot_give_way
  | too_many_moves
  | link_was_overbooked
  | over_quota

pub fn make_room(state: State, id: Str, transfer: Transfer, owner: Str, now: Moment) -> Attempt {
  claim if result is :made(after, moved) { books(state, after, id, transfer, owner, moved, now) }
  claim if result is :made(after, _) { flags_nobody(state, after, now) }
  claim if result is :made(after, _) and all_fits(state, now) { all_fits(after, now) }
  claim if result is :still_too_late(earliest) { is_after(earliest, transfer.deadline) }

  movable = movable_bookings(state, transfer.deadline, now)
  if movable.is_empty() { return :nothing_movable }

  var fixed = without(state, movable)
  reserved = match take reserving.reserve(state, fixed, transfer, owner, now) {
    :planned(plan) => plan
    :too_late(earliest) => return :still_too_late(earliest)
    :impossible(_) => return :impossible
  }

  if quotas.is_too_large(reserved) { return :over_quota }

  var overbooked = copy state
  reserving.add(edit overbooked, id, reserved, now)

  // allow(lost-edit): this copy is only planned against.
  fixed.bookings.insert(id, Booking { reserved })
  traffic = Traffic(usage.booked_links(fixed), movable.map(row => row.1.reserved), next_second(now))
  attempt = take_turns(overbooked, movable, traffic, id, now)
  :made(after, _) = attempt else return attempt

  if not links_fit(after, now) {
    if links_fit(state, now) { panic("the moves overbook a link") }
    return :link_was_overbooked  // The clock has been set back to before a link was cut.
  }

  if quotas.allow_bookings(after) { attempt } else { :over_quota }
}

// In order of deadline, and then of booking, which is the order of their ids.
fn movable_bookings(state: State, deadline: Moment, now: Moment) -> List<(Text, Booking)> {
  claim every (id, booking) in result {
    identical(state.bookings.row(id), some(booking))
      and changes.is_movable(state, booking, deadline, now)
  }

  var movable = usage.open_bookings(state)
  movable.retain(((_, booking)) => booking.can_give_way(deadline, next_second(now)))
  if movable.is_empty() { return movable }

  outlooks = affected.outlooks_by_site(state, now)
  movable.retain(((_, booking)) => not affected.is_flagged(state, booking, outlooks, now))
  movable.sort_by(((id, booking)) => (booking.reserved.transfer.deadline, id[..]))
  movable
}

fn without(state: State, rows: [(Text, Booking)]) -> State {
  claim identical(result.links, state.links)

  var rest = copy state
  for (id, _) in rows { rest.bookings.remove(id) }
  rest
}

// Moves those that no longer fit beside the new booking, `urgent`.
fn take_turns(
  take state: State,
  movable: [(Text, Booking)],
  take traffic: Traffic,
  urgent: Str,
  now: Moment,
) -> Attempt {
  claim result is not :still_too_late(_)
  claim if result is :made(after, ids) {
    ids.size <= max_moves and only_moves(old state, after, ids, urgent, now)
  }

  claim if result is :made(_, ids) {
    every id in ids {
      any row in movable { row.0 == id }
    }
  }

  claim if result is :made(after, _) { flags_nobody(old state, after, now) }
  claim if result is :made(after, _) { keeps_disks_fitting(old state, after) }
  claim if result is :made(after, _) { uses_no_missing_link(old state, after) }

  var moved = List<Text>(), new_steps = 0
  while traffic.first_misfit() is some(position) {
    invariant moved.size <= max_moves and only_moves(old state, state, moved, urgent, now)
    invariant uses_no_missing_link(old state, state)

    id = movable[position].0
    was = state.bookings.get(id) else panic("a movable booking is stored")
    if moved.has(id) { panic("a booking that was moved still doesn't fit") }
    if moved.size == max_moves { return :too_many_moves }

    // Its links can only have changed if the clock has been set back.
    if not promises.joins_sites(state, was.reserved) { return :cannot_give_way }

    proof capacity.uses_stored_links(state, was.reserved)
    speeds = traffic.speeds_for(position, was.reserved.route)
    plan = give_way(edit state, id, speeds, urgent, now) else return :cannot_give_way
    proof capacity.uses_stored_links(state, plan)
    new_steps += quotas.link_steps(plan)
    if new_steps > quotas.max_link_steps { return :over_quota }

    traffic.move(position, plan)
    moved.push(id)
  }

  :made(state, moved)
}

// Moves one booking for the new one, `urgent`. Returns none if it can't be moved in time.
fn give_way(edit state: State, id: Str, speeds: [Span], urgent: Str, now: Moment) -> Reservation? {
  proved require is_in_order(speeds)
  claim if result is none { identical(state, old state) }
  claim identical(state, State { ..old state, bookings: state.bookings })
  claim if result is not none {
    state.bookings.differs_only_at((old state).bookings, id)
      and (old state).bookings.row(id) is some(was)
      and state.bookings.row(id) is some(moved)
      and gave_way(was, moved, urgent, now)
      and result == moved.reserved
  }

  claim flags_nobody(old state, state, now)
  claim keeps_disks_fitting(old state, state)

  was = state.bookings.get(id) else panic("a movable booking is stored")
  hold = was.reserved.hold
  if not was.is_open() or hold.amount < 0 { panic("a movable booking holds space") }

  // The space that it holds already is its own to use again.
  var disk = usage.disk_ledger(state, was.reserved.transfer.destination, now)
  disk.booked.push(Span { ..hold, amount: -hold.amount })

  reserved = try moving.replan(was.reserved, speeds, disk, now)
  state.bookings.put(id, Booking {
    ..was,
    reserved,
    times_moved: was.times_moved + 1,
    moved_for: urgent,
  })

  spec site = reserved.transfer.destination
  prove every second in reserved.hold.from..reserved.hold.until {
    space_held(state, site, now.seconds(), second) <= totals.disk_capacity(state, site)
  }

  prove every other: Text, second: Int, at: Int {
    if at == 0 or at == now.seconds() {
      (other == site and reserved.hold.from <= second < reserved.hold.until)
        or space_held(state, other, at, second) <= space_held(old state, other, at, second)
        or hold.amount < 0
    }
  }

  proof capacity.overdue_holds_only_add(state, now.seconds())

  reserved
}

// Whether no stored link is overbooked from now on.
fn links_fit(state: State, now: Moment) -> Bool {
  claim if result {
    every name: Text { state.links.row(name) is none or link_fits(state, name, now) }
  }

  usage.booked_links(state)
    .all((_, link) => link.ledger.shortages().all(shortage => shortage.until <= now.seconds()))
}
