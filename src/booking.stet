// A transfer that has been booked.
import ./timeline { Span }
import ./units { ByteCount, Name, Second }

pub data Transfer {
  size: ByteCount,
  source: Name,
  destination: Name,
  ready: Moment,
  deadline: Moment,
}

// What a member asked for and was given, which never changes. `route` has the names of links, and
// `hold` is the space on the destination's disk, which ends when the backups are due.
pub data Reservation {
  owner: Text,
  transfer: Transfer,
  route: List<Text>,
  steps: List<Span>,
  hold: Span,
} where steps.size > 0

pub fn Reservation.start(self) -> Second { @steps[0].from }

pub fn Reservation.completion(self) -> Second { @steps[@steps.size - 1].until }

pub data Booking { reserved: Reservation }
