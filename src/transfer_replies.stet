// How bookings are shown to callers.
import json { Json }
import time { Timestamp }
import ./booking { Act, Booking, Status }
import ./flags { Outlook }
import ./state { State }
import ./units { Second }
import ./usage

data StepReply { from: Timestamp, until: Timestamp, bytes_per_second: Int }

pub data Details is Json {
  id: Text,
  status: Status,
  flagged: Bool,
  booked_by: Text,
  size_bytes: Int,
  source: Text,
  destination: Text,
  ready: Timestamp,
  deadline: Timestamp,
  start: Timestamp,
  completion: Timestamp,
  backups_due: Timestamp,
  route: List<Text>,
  steps: List<StepReply>,
  first_copy: Act?,
  second_copy: Act?,
  canceled: Act?,
  blocked_by: List<Text>,
}

pub fn timestamp(second: Second) -> Timestamp { Timestamp.of(Moment.from_seconds(second)) }

pub fn details(state: State, id: Str, booking: Booking, now: Moment) -> Details {
  reserved = booking.reserved
  flagged =
    booking.is_flagged(Outlook(usage.disk_ledger(state, reserved.transfer.destination, now)))
  Details {
    id,
    status: booking.status(now),
    flagged,
    booked_by: reserved.owner,
    size_bytes: reserved.transfer.size,
    source: reserved.transfer.source,
    destination: reserved.transfer.destination,
    ready: Timestamp.of(reserved.transfer.ready),
    deadline: Timestamp.of(reserved.transfer.deadline),
    start: timestamp(reserved.start()),
    completion: timestamp(reserved.completion()),
    backups_due: timestamp(reserved.hold.until),
    route: reserved.route,
    steps: reserved.steps.map(step => StepReply {
      from: timestamp(step.from),
      until: timestamp(step.until),
      bytes_per_second: step.amount,
    }),
    first_copy: booking.first_copy,
    second_copy: booking.second_copy,
    canceled: booking.canceled,
    blocked_by: if flagged { usage.overdue_before(state, reserved, now) } else { [] },
  }
}
