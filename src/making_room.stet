// Books a transfer. If it would be too late, flexible bookings with later deadlines give way to it.
import error
import time { Timestamp }
import ./affected
import ./booking { Booking, Reservation, Transfer }
import ./moving { next_second }
import ./promises
import ./quotas
import ./reserving { Refusal, reserve }
import ./state { State }
import ./timeline { Span }
import ./traffic { Traffic }
import ./transfer_replies { timestamp }
import ./usage

const max_moves = 20

// Returns the ids of the bookings that were moved, in the order of their turns.
pub fn book(edit state: State, id: Str, transfer: Transfer, owner: Str, now: Moment) -> List<Text> {
  reserved = reserve(state, state, transfer, owner, now) catch Refusal(refusal) {
    usual = refusal.earliest_completion else fail refusal
    match take make_room(state, id, transfer, owner, now) {
      :made(after, moved) => {
        state = after
        return moved
      }
      :over_quota => fail error.conflict("{quotas.refusal}")
      :too_late(offer) => {
        is_better = offer is some(time)
          and time.moment() < usual.moment()
          and would_make_room(
            state,
            id,
            Transfer { ..transfer, deadline: time.moment() },
            owner,
            now,
          )
        fail Refusal { ..refusal, earliest_completion: if is_better { offer } else { usual } }
      }
    }
  }

  state.bookings.insert(id, Booking { reserved })
  []
}

// `made` has the lab as it would then be, so an attempt that's given up changes nothing.
// `too_late` has the request's completion if the movable bookings were all out of its way.
type Attempt = made(after: State, moved: List<Text>) | over_quota | too_late(Timestamp?)

// Another deadline changes which bookings are movable, so only trying it shows whether it would do.
fn would_make_room(state: State, id: Str, transfer: Transfer, owner: Str, now: Moment) -> Bool {
  make_room(state, id, transfer, owner, now) is :made(_, _)
}

fn make_room(state: State, id: Str, transfer: Transfer, owner: Str, now: Moment) -> Attempt {
  movable = movable_bookings(state, transfer.deadline, now)
  if movable.is_empty() { return :too_late(none) }

  var fixed = copy state

  // allow(lost-edit): this copy is only planned against.
  for (other, _) in movable { fixed.bookings.remove(other) }
  reserved = reserve(state, fixed, transfer, owner, now) catch refusal {
    return :too_late(refusal.earliest_completion)
  }

  offer = timestamp(reserved.completion())

  // Steps are copied for each link of their route, so too many have to be refused before that.
  var new_steps = quotas.link_steps(reserved)
  if new_steps > quotas.max_link_steps { return :over_quota }

  var after = copy state, moved = List<Text>()
  after.bookings.insert(id, Booking { reserved })
  fixed.bookings.insert(id, Booking { reserved })
  var traffic =
    Traffic(usage.booked_links(fixed), movable.map(row => row.1.reserved), next_second(now))
  while traffic.first_misfit() is some(position) {
    (other, was) = movable[position]
    if moved.has(other) { panic("a booking that was moved still doesn't fit") }

    // Its links can only have gone if the clock has been set back.
    if moved.size == max_moves or not promises.joins_sites(state, was.reserved) {
      return :too_late(offer)
    }

    speeds = traffic.speeds_for(position, was.reserved.route)
    plan = give_way(edit after, other, speeds, id, now) else return :too_late(offer)
    new_steps += quotas.link_steps(plan)
    if new_steps > quotas.max_link_steps { return :over_quota }

    traffic.move(position, plan)
    moved.push(other)
  }

  if not links_fit(after, now) {
    if links_fit(state, now) { panic("the moves overbook a link") }
    return :too_late(offer)
  }

  if quotas.are_kept(after) { :made(after, moved) } else { :over_quota }
}

// In order of deadline, and then of booking, which is the order of their ids.
fn movable_bookings(state: State, deadline: Moment, now: Moment) -> List<(Text, Booking)> {
  var movable = usage.open_bookings(state)
  movable.retain(((_, booking)) => booking.can_give_way(deadline, next_second(now)))
  if movable.is_empty() { return movable }

  outlooks = affected.outlooks_by_site(state, now)
  movable.retain(((_, booking)) => not affected.is_flagged(state, booking, outlooks, now))
  movable.sort_by(((id, booking)) => (booking.reserved.transfer.deadline, id[..]))
  movable
}

// Moves one booking for the new one, `urgent`. Returns none if it can't be moved in time.
fn give_way(edit state: State, id: Str, speeds: [Span], urgent: Str, now: Moment) -> Reservation? {
  was = state.bookings.get(id) else panic("a movable booking is stored")
  hold = was.reserved.hold

  // The space that it holds already is its own to use again.
  var disk = usage.disk_ledger(state, was.reserved.transfer.destination, now)
  disk.booked.push(Span { ..hold, amount: -hold.amount })

  reserved = try moving.replan(was.reserved, speeds, disk, now)
  state.bookings.put(id, Booking {
    ..was,
    reserved,
    times_moved: was.times_moved + 1,
    moved_for: urgent,
  })

  reserved
}

// Whether no stored link is overbooked from now on.
fn links_fit(state: State, now: Moment) -> Bool {
  usage.booked_links(state)
    .all((_, link) => link.ledger.shortages().all(shortage => shortage.until <= now.seconds()))
}
