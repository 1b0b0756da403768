// Answers a request for a transfer. It's booked if it fits, or if room can be made for it, and is
// otherwise refused.
import error
import time { Timestamp }
import ./affected { flags_nobody }
import ./booking { Transfer }
import ./capacity { all_fits }
import ./changes { books }
import ./making_room { make_room }
import ./quotas
import ./reserving { Refusal, is_after, too_late }
import ./state { State }

// Returns the ids of the bookings that were moved, in the order of their turns.
pub fn book(edit state: State, id: Str, transfer: Transfer, owner: Str, now: Moment) -> List<Text> {
  claim if fails { identical(state, old state) }
  claim if succeeds { books(old state, state, id, transfer, owner, result, now) }
  claim if all_fits(old state, now) { all_fits(state, now) }
  claim flags_nobody(old state, state, now)
  claim if fails Refusal(refusal) { is_after(refusal.earliest_completion, transfer.deadline) }

  without_moves = match take reserving.reserve(state, state, transfer, owner, now) {
    :planned(reserved) => {
      if quotas.is_too_large(reserved) { fail over_quota() }
      reserving.add(edit state, id, reserved, now)
      return []
    }
    :impossible(refusal) => fail refusal
    :too_late(earliest) => earliest
  }

  match take make_room(state, id, transfer, owner, now) {
    :made(after, moved) => {
      state = after
      moved
    }
    :over_quota => fail over_quota()
    :still_too_late(with_moves) => {
      is_better = with_moves.moment() < without_moves.moment()
        and would_make_room(state, id, transfer, with_moves, owner, now)
      fail too_late(if is_better { with_moves } else { without_moves })
    }
    :nothing_movable | :impossible | :cannot_give_way | :too_many_moves | :link_was_overbooked => {
      fail too_late(without_moves)
    }
  }
}

// Another deadline changes which bookings are movable, so only trying it shows whether it would do.
fn would_make_room(
  state: State,
  id: Str,
  transfer: Transfer,
  deadline: Timestamp,
  owner: Str,
  now: Moment,
) -> Bool {
  make_room(state, id, Transfer { ..transfer, deadline: deadline.moment() }, owner, now)
    is :made(_, _)
}

fn over_quota() -> error.Error { error.conflict("{quotas.too_many_bookings}") }
