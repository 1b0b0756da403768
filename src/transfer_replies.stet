// How bookings are shown to callers.
import format { Flat }
import json { Json }
import time { Timestamp }
import ./affected { are_current, blocks, lacks_room }
import ./booking { Act, Booking, Miss, Status }
import ./flags { Outlook }
import ./state { State }
import ./units { Second }

data StepReply { from: Timestamp, until: Timestamp, bytes_per_second: Int }
data PostponementReply { member: Text, at: Moment, first_due: Timestamp }

// What a list shows of each booking.
pub data Summary is Json {
  id: Text,
  status: Status,
  flagged: Bool,
  booked_by: Text,
  size_bytes: Int,
  source: Text,
  destination: Text,
  ready: Timestamp,
  deadline: Timestamp,
  flexible: Bool,
  start: Timestamp,
  completion: Timestamp,
  backups_due: Timestamp,
  times_moved: Int,
  moved_for: Text?,
  first_copy: Act?,
  second_copy: Act?,
  canceled: Act?,
  missed: Miss?,
  postponed: PostponementReply?,
}

pub data Details is Json {
  summary: Flat<Summary>,
  route: List<Text>,
  steps: List<StepReply>,
  blocked_by: List<Text>,
}

pub fn timestamp(second: Second) -> Timestamp { Timestamp.of(Moment.from_seconds(second)) }

pub fn summary(
  state: State,
  id: Str,
  booking: Booking,
  outlooks: Map<Text, Outlook>,
  now: Moment,
) -> Summary {
  claim result.id == id
  claim result.missed == booking.missed
  claim if booking.canceled is none { (result.status is :missed) == (booking.missed is not none) }
  claim result.postponed?.member == booking.postponed?.member
  claim result.postponed?.at == booking.postponed?.at
  claim if booking.postponed is some(kept) {
    result.postponed is some(shown)
      and shown.first_due.moment() == Moment.from_seconds(kept.first_due)
  }

  // A crew wipes the camera cards when they see this.
  claim if result.status is :backed_up {
    booking.first_copy is not none and booking.second_copy is not none
  }

  claim if are_current(outlooks, state, now) { result.flagged == lacks_room(state, booking, now) }

  reserved = booking.reserved
  Summary {
    id,
    status: booking.status(now),
    flagged: affected.is_flagged(state, booking, outlooks, now),
    booked_by: reserved.owner,
    size_bytes: reserved.transfer.size,
    source: reserved.transfer.source,
    destination: reserved.transfer.destination,
    ready: Timestamp.of(reserved.transfer.ready),
    deadline: Timestamp.of(reserved.transfer.deadline),
    flexible: reserved.transfer.flexible,
    start: timestamp(reserved.start()),
    completion: timestamp(reserved.completion()),
    backups_due: timestamp(reserved.hold.until),
    times_moved: booking.times_moved,
    moved_for: booking.moved_for,
    first_copy: booking.first_copy,
    second_copy: booking.second_copy,
    canceled: booking.canceled,
    missed: booking.missed,
    postponed: booking.postponed.map(latest => PostponementReply {
      member: latest.member,
      at: latest.at,
      first_due: timestamp(latest.first_due),
    }),
  }
}

pub fn details(state: State, id: Str, booking: Booking, now: Moment) -> Details {
  claim result.summary.value.flagged == lacks_room(state, booking, now)
  claim every named: Text {
    result.blocked_by.has(named)
      == (lacks_room(state, booking, now)
        and state.bookings.row(named) is some(other)
        and blocks(other, booking.reserved, now))
  }

  reserved = booking.reserved
  shown = summary(state, id, booking, Map(), now)
  blocked_by = if shown.flagged { affected.blocking_ids(state, reserved, now) } else { [] }
  Details {
    summary: Flat(shown),
    route: reserved.route,
    steps: reserved.steps.map(step => StepReply {
      from: timestamp(step.from),
      until: timestamp(step.until),
      bytes_per_second: step.amount,
    }),
    blocked_by,
  }
}
