// How much a lab may have. Planning reads every link and disk, and every open booking's steps on
// each of its links, while other writers wait. These quotas keep that short, and rules.stet
// enforces them.
import ./booking { Reservation }
import ./state { State }

const max_links = 200
pub const too_many_links: Literal = "A lab can have at most 200 links."

const max_disks = 200
pub const too_many_disks: Literal = "A lab can have at most 200 disks."

const max_open_bookings = 2_000
pub const max_link_steps = 200_000

pub const too_many_bookings: Literal =
  "Too many bookings are open. Cancel some, confirm their copies or mark them missed first."

pub fn allow_links(state: State) -> Bool { state.links.size() <= max_links }

pub fn allow_disks(state: State) -> Bool { state.disks.size() <= max_disks }

pub fn link_steps(reserved: Reservation) -> Int { reserved.steps.size * reserved.route.size }

// Steps are copied for each link of their route, so too many have to be refused before that.
pub fn is_too_large(reserved: Reservation) -> Bool { link_steps(reserved) > max_link_steps }

pub fn allow_bookings(state: State) -> Bool {
  open = state.bookings.all_by(it => it.open_by_start).values()
  open.size <= max_open_bookings
    and open.sum(booking => link_steps(booking.reserved)) <= max_link_steps
}
