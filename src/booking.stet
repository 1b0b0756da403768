// A transfer that has been booked, and what has happened to it since. Its status is worked out from
// the time whenever it's needed, so no job has to run for a backup to become overdue.
import json { Json }
import ./timeline { Span }
import ./units { ByteCount, Name, Second, end_of_time }

pub data Transfer {
  size: ByteCount,
  source: Name,
  destination: Name,
  ready: Moment,
  deadline: Moment,
  flexible: Bool = false,  // Its owner agrees that it may be moved.
}

// What a member asked for and was given, which only changes if it gives way to another or its
// backups are postponed. `route` has the names of links, and `hold` is the space on the
// destination's disk, which ends when the backups are due.
pub data Reservation {
  owner: Text,
  transfer: Transfer,
  route: List<Text>,
  steps: List<Span>,
  hold: Span,
} where steps.size > 0

pub fn Reservation.start(self) -> Second { @steps[0].from }

pub fn Reservation.completion(self) -> Second { @steps[@steps.size - 1].until }

// Which member did something, and when.
pub data Act { member: Text, at: Moment }

pub type Reason = Text
  where it.char_count() <= 200 and not it.is_blank(), "must be 1 to 200 characters, not all spaces"

// Which engineer said that the footage never arrived and that none is on the disk, when and why.
pub data Miss { member: Text, at: Moment, reason: Reason }

// Which engineer last postponed the backups and when, and when they were due before the first time.
pub data Postponement { member: Text, at: Moment, first_due: Second }

pub data Booking {
  reserved: Reservation,
  first_copy: Act? = none,
  second_copy: Act? = none,
  canceled: Act? = none,
  missed: Miss? = none,
  times_moved: Size = 0,
  moved_for: Text? = none,  // the id of the booking that last moved it
  postponed: Postponement? = none,
}

pub type BackupCopy = first | second
pub BackupCopy is Json

pub type Status = scheduled | transferring | backing_up | overdue | backed_up | canceled | missed

// Why something can't be done to a booking. Each action fails with the first of its own that
// applies, and then changes nothing.
pub type Objection =
  | not_arrived
  | closed
  | canceled
  | missed
  | arrived
  | has_copy
  | too_early_to_miss
  | too_early_to_postpone
  | not_later
  | no_room

// An open booking is one that still has its disk space.
pub fn Booking.is_open(self) -> Bool {
  @canceled is none and @missed is none and (@first_copy is none or @second_copy is none)
}

pub fn Booking.has_arrived(self, now: Moment) -> Bool { now.seconds() >= @reserved.completion() }

// Whether it may be moved for a request with this deadline, from this second on, unless it's
// flagged. A confirmed copy or a postponement shows that its completion has passed, even if the
// clock has been set back since.
pub fn Booking.can_give_way(self, deadline: Moment, from: Int) -> Bool {
  @is_open()
    and @first_copy is none
    and @second_copy is none
    and @postponed is none
    and @reserved.transfer.flexible
    and @reserved.completion() > from
    and @reserved.transfer.deadline > deadline
}

pub fn Booking.status(self, now: Moment) -> Status {
  if @canceled is not none { return :canceled }
  if @missed is not none { return :missed }
  if not @is_open() { return :backed_up }
  if now.seconds() >= @reserved.hold.until { return :overdue }
  if @has_arrived(now) { return :backing_up }
  if now.seconds() >= @reserved.start() { :transferring } else { :scheduled }
}

// The disk space that the booking has. Nobody knows when an overdue backup will be finished, so its
// space is held for all time to come.
pub fn Booking.held_space(self, now: Moment) -> Span? {
  // Until both copies are confirmed, all of the reserved space is held, and that hasn't run out.
  claim if @canceled is none and @missed is none and (@first_copy is none or @second_copy is none) {
    result is some(held)
      and held.amount == @reserved.hold.amount
      and held.from == @reserved.hold.from
      and held.until >= @reserved.hold.until
      and (held.until > now.seconds() or held.until == end_of_time)
  }

  // Confirming both releases it, and so does canceling.
  claim if @canceled is not none or (@first_copy is not none and @second_copy is not none) {
    result is none
  }

  claim if @missed is not none { result is none }

  match @status(now) {
    :scheduled | :transferring | :backing_up => @reserved.hold
    :overdue => Span { ..@reserved.hold, until: end_of_time }
    :backed_up | :canceled | :missed => none
  }
}

// There has to be footage to have copied. A repeat keeps the first confirmation.
pub fn Booking.confirm(edit self, which: BackupCopy, act: Act) {
  // A copy can be confirmed from the planned completion on, and then it's the one that was named.
  claim succeeds
    == (@canceled is none and @missed is none and act.at.seconds() >= @reserved.completion())
  claim if succeeds {
    if which is :first { @first_copy is not none } else { @second_copy is not none }
  }

  // Confirming one copy never counts for the other.
  claim if which is :first {
    @second_copy == old @second_copy
  } else {
    @first_copy == old @first_copy
  }

  if @canceled is not none or @missed is not none or not @has_arrived(act.at) {
    fail Objection.not_arrived
  }

  match which {
    :first => if @first_copy is none { @first_copy = act }
    :second => if @second_copy is none { @second_copy = act }
  }
}

// The booking has to be open, since a closed one's space may have been given to someone else.
pub fn Booking.withdraw(edit self, which: BackupCopy) {
  claim succeeds == old @is_open()

  // It's as if the copy that was named had never been confirmed.
  claim if succeeds and which is :first { self == Booking { ..old self, first_copy: none } }
  claim if succeeds and which is :second { self == Booking { ..old self, second_copy: none } }
  claim succeeds or self == old self

  if not @is_open() { fail Objection.closed }
  match which {
    :first => @first_copy = none
    :second => @second_copy = none
  }
}

// A confirmed copy shows that the footage has arrived, even if the clock has been set back since. A
// repeat keeps the first record.
pub fn Booking.cancel(edit self, act: Act) {
  // It can be canceled until it arrives, and succeeding means that it has been.
  claim succeeds == (@canceled is not none)
  claim if act.at.seconds() < @reserved.completion()
      and @missed is none
      and @first_copy is none
      and @second_copy is none {
    succeeds
  }

  // Canceling is no way to free the space of footage that's on the disk.
  claim if act.at.seconds() >= @reserved.completion() { self == old self }

  if @canceled is not none { return }
  if @missed is not none { fail Objection.missed }
  if @has_arrived(act.at) or @first_copy is not none or @second_copy is not none {
    fail Objection.arrived
  }

  @canceled = act
}

// A repeat keeps the first record.
pub fn Booking.mark_missed(edit self, miss: Miss) {
  // It can be marked from the planned completion on, unless it's canceled or has a confirmed copy.
  claim if old @missed is none {
    succeeds
      == (miss.at.seconds() >= @reserved.completion()
        and @canceled is none
        and @first_copy is none
        and @second_copy is none)
  }

  claim if old @missed is not none { succeeds }

  // Only the first mark changes anything, and it's kept as it was given.
  claim if succeeds and old @missed is none {
    self == Booking { ..old self, missed: miss }
  } else {
    self == old self
  }

  if @missed is not none { return }
  if @canceled is not none { fail Objection.canceled }
  if @first_copy is not none or @second_copy is not none { fail Objection.has_copy }
  if not @has_arrived(miss.at) { fail Objection.too_early_to_miss }
  @missed = miss
}
