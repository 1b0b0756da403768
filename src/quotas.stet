// Planning reads every open booking's steps on each of its links, while other writers wait. These
// quotas keep that short.
import ./booking { Reservation }
import ./state { State }

pub const max_link_steps = 200_000

pub const refusal: Literal =
  "Too many bookings are open. Cancel some, confirm their copies or mark them missed first."

pub fn link_steps(reserved: Reservation) -> Int { reserved.steps.size * reserved.route.size }

// Steps are copied for each link of their route, so too many have to be refused before that.
pub fn is_too_large(reserved: Reservation) -> Bool { link_steps(reserved) > max_link_steps }

pub fn are_kept(state: State) -> Bool {
  open = state.bookings.all_by(it => it.open_by_start).values()
  open.size <= 2_000 and open.sum(booking => link_steps(booking.reserved)) <= max_link_steps
}
