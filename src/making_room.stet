// Books a transfer. If it would be too late, flexible bookings with later deadlines give way to it.
import error
import time { Timestamp }
import ./affected { flags_nobody, lacks_room }
import ./capacity { all_fits, keeps_disks_fitting, link_fits }
import ./booking { Booking, Reservation, Transfer }
import ./changes { books, gave_way, only_moves, uses_no_missing_link }
import ./moving { next_second }
import ./promises
import ./quotas
import ./reserving { Refusal, is_after, reserve }
import ./state { State }
import ./timeline { Span, is_in_order }
import ./totals { space_held, speed_booked }
import ./traffic { Traffic }
import ./usage

const max_moves = 20

// Returns the ids of the bookings that were moved, in the order of their turns.
pub fn book(edit state: State, id: Str, transfer: Transfer, owner: Str, now: Moment) -> List<Text> {
  claim if fails { identical(state, old state) }
  claim if succeeds { books(old state, state, id, transfer, owner, result, now) }
  claim if all_fits(old state, now) { all_fits(state, now) }
  claim flags_nobody(old state, state, now)
  claim if fails Refusal(refusal) { is_after(refusal.earliest_completion, transfer.deadline) }

  reserved = reserve(state, state, transfer, owner, now) catch Refusal(refusal) {
    usual = refusal.earliest_completion else fail refusal
    match take make_room(state, id, transfer, owner, now) {
      :made(after, moved) => {
        state = after
        return moved
      }
      :over_quota => fail error.conflict("{quotas.refusal}")
      :too_late(offer) => {
        is_better = offer is some(time)
          and time.moment() < usual.moment()
          and would_make_room(
            state,
            id,
            Transfer { ..transfer, deadline: time.moment() },
            owner,
            now,
          )
        fail Refusal { ..refusal, earliest_completion: if is_better { offer } else { usual } }
      }
    }
  }

  if quotas.is_too_large(reserved) { fail error.conflict("{quotas.refusal}") }
  add(edit state, id, reserved, now)
  []
}

fn add(edit state: State, id: Str, reserved: Reservation, now: Moment) {
  proved require promises.is_covered(reserved) and promises.is_in_time(reserved)
  proved require promises.holds_footage(state, reserved) and promises.joins_sites(state, reserved)
  proved require promises.is_to_come(reserved, now)
  proved require capacity.disk_has_room(state, reserved, now.seconds())
  claim books(old state, state, id, reserved.transfer, reserved.owner, [], now)
  claim flags_nobody(old state, state, now)
  claim keeps_disks_fitting(old state, state)
  claim uses_no_missing_link(old state, state)
  claim if capacity.links_have_room(old state, reserved) {
    every name: Text {
      not link_fits(old state, name, now) or link_fits(state, name, now)
    }
  }

  proof capacity.uses_stored_links(state, reserved)
  proof capacity.overdue_holds_only_add(state, now.seconds())
  state.bookings.insert(id, Booking { reserved })

  spec site = reserved.transfer.destination
  prove every second in reserved.hold.from..reserved.hold.until {
    space_held(state, site, now.seconds(), second) <= totals.disk_capacity(state, site)
  }

  prove every other: Text, second: Int, at: Int {
    if at == 0 or at == now.seconds() {
      (other == site and reserved.hold.from <= second < reserved.hold.until)
        or space_held(state, other, at, second) == space_held(old state, other, at, second)
    }
  }
}

// `made` has the lab as it would then be, so an attempt that's given up changes nothing.
// `too_late` has the request's completion with the movable bookings all out of its way, if even
// that misses the deadline.
type Attempt = made(after: State, moved: List<Text>) | over_quota | too_late(Timestamp?)

// Another deadline changes which bookings are movable, so only trying it shows whether it would do.
fn would_make_room(state: State, id: Str, transfer: Transfer, owner: Str, now: Moment) -> Bool {
  make_room(state, id, transfer, owner, now) is :made(_, _)
}

fn make_room(state: State, id: Str, transfer: Transfer, owner: Str, now: Moment) -> Attempt {
  claim if result is :made(after, moved) { books(state, after, id, transfer, owner, moved, now) }
  claim if result is :made(after, _) { flags_nobody(state, after, now) }
  claim if result is :made(after, _) and all_fits(state, now) { all_fits(after, now) }
  claim if result is :too_late(offer) { is_after(offer, transfer.deadline) }

  movable = movable_bookings(state, transfer.deadline, now)
  if movable.is_empty() { return :too_late(none) }

  var fixed = without(state, movable)
  reserved = reserve(state, fixed, transfer, owner, now) catch refusal {
    return :too_late(refusal.earliest_completion)
  }

  if quotas.is_too_large(reserved) { return :over_quota }

  var after = copy state
  add(edit after, id, reserved, now)

  // allow(lost-edit): this copy is only planned against.
  fixed.bookings.insert(id, Booking { reserved })
  traffic = Traffic(usage.booked_links(fixed), movable.map(row => row.1.reserved), next_second(now))
  moved = take_turns(edit after, movable, traffic, id, now) catch reason {
    return if reason is :over_quota { :over_quota } else { :too_late(none) }
  }

  if not links_fit(after, now) {
    if links_fit(state, now) { panic("the moves overbook a link") }
    return :too_late(none)  // The clock has been set back to before a link was cut.
  }

  if quotas.are_kept(after) { :made(after, moved) } else { :over_quota }
}

// In order of deadline, and then of booking, which is the order of their ids.
fn movable_bookings(state: State, deadline: Moment, now: Moment) -> List<(Text, Booking)> {
  claim every (id, booking) in result {
    identical(state.bookings.row(id), some(booking))
      and changes.is_movable(state, booking, deadline, now)
  }

  var movable = usage.open_bookings(state)
  movable.retain(((_, booking)) => booking.can_give_way(deadline, next_second(now)))
  if movable.is_empty() { return movable }

  outlooks = affected.outlooks_by_site(state, now)
  movable.retain(((_, booking)) => not affected.is_flagged(state, booking, outlooks, now))
  movable.sort_by(((id, booking)) => (booking.reserved.transfer.deadline, id[..]))
  movable
}

fn without(state: State, rows: [(Text, Booking)]) -> State {
  claim identical(result.links, state.links)

  var rest = copy state
  for (id, _) in rows { rest.bookings.remove(id) }
  rest
}

type Stuck = no_plan | too_many | over_quota

// Moves those that no longer fit beside the new booking, `urgent`, and returns their ids.
fn take_turns(
  edit state: State,
  movable: [(Text, Booking)],
  take traffic: Traffic,
  urgent: Str,
  now: Moment,
) -> List<Text> {
  claim if succeeds {
    result.size <= max_moves and only_moves(old state, state, result, urgent, now)
  }

  claim if succeeds {
    every id in result {
      any row in movable { row.0 == id }
    }
  }

  claim if succeeds { flags_nobody(old state, state, now) }
  claim if succeeds { keeps_disks_fitting(old state, state) }
  claim if succeeds { uses_no_missing_link(old state, state) }

  var moved = List<Text>(), new_steps = 0
  while traffic.first_misfit() is some(position) {
    invariant moved.size <= max_moves and only_moves(old state, state, moved, urgent, now)
    invariant uses_no_missing_link(old state, state)

    id = movable[position].0
    was = state.bookings.get(id) else panic("a movable booking is stored")
    if moved.has(id) { panic("a booking that was moved still doesn't fit") }
    if moved.size == max_moves { fail Stuck.too_many }

    // Its links can only have changed if the clock has been set back.
    if not promises.joins_sites(state, was.reserved) { fail Stuck.no_plan }

    proof capacity.uses_stored_links(state, was.reserved)
    speeds = traffic.speeds_for(position, was.reserved.route)
    plan = give_way(edit state, id, speeds, urgent, now) else fail Stuck.no_plan
    proof capacity.uses_stored_links(state, plan)
    new_steps += quotas.link_steps(plan)
    if new_steps > quotas.max_link_steps { fail Stuck.over_quota }

    traffic.move(position, plan)
    moved.push(id)
  }

  moved
}

// Moves one booking for the new one, `urgent`. Returns none if it can't be moved in time.
fn give_way(edit state: State, id: Str, speeds: [Span], urgent: Str, now: Moment) -> Reservation? {
  proved require is_in_order(speeds)
  claim if result is none { identical(state, old state) }
  claim identical(state, State { ..old state, bookings: state.bookings })
  claim if result is not none {
    state.bookings.differs_only_at((old state).bookings, id)
      and (old state).bookings.row(id) is some(was)
      and state.bookings.row(id) is some(moved)
      and gave_way(was, moved, urgent, now)
      and result == moved.reserved
  }

  claim flags_nobody(old state, state, now)
  claim keeps_disks_fitting(old state, state)

  was = state.bookings.get(id) else panic("a movable booking is stored")
  hold = was.reserved.hold
  if not was.is_open() or hold.amount < 0 { panic("a movable booking holds space") }

  // The space that it holds already is its own to use again.
  var disk = usage.disk_ledger(state, was.reserved.transfer.destination, now)
  disk.booked.push(Span { ..hold, amount: -hold.amount })

  reserved = try moving.replan(was.reserved, speeds, disk, now)
  state.bookings.put(id, Booking {
    ..was,
    reserved,
    times_moved: was.times_moved + 1,
    moved_for: urgent,
  })

  spec site = reserved.transfer.destination
  prove every second in reserved.hold.from..reserved.hold.until {
    space_held(state, site, now.seconds(), second) <= totals.disk_capacity(state, site)
  }

  prove every other: Text, second: Int, at: Int {
    if at == 0 or at == now.seconds() {
      (other == site and reserved.hold.from <= second < reserved.hold.until)
        or space_held(state, other, at, second) <= space_held(old state, other, at, second)
        or hold.amount < 0
    }
  }

  proof capacity.overdue_holds_only_add(state, now.seconds())

  reserved
}

// Whether no stored link is overbooked from now on.
fn links_fit(state: State, now: Moment) -> Bool {
  claim if result {
    every name: Text { state.links.row(name) is none or link_fits(state, name, now) }
  }

  usage.booked_links(state)
    .all((_, link) => link.ledger.shortages().all(shortage => shortage.until <= now.seconds()))
}
