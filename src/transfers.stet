// The routes for booking transfers and following them.
import error
import format { Flat }
import json { Json }
import time { Timestamp }
import server/http { Request, Response, SignedIn, Staff }
import server/saved_state { Author, Tx }
import server/verbs { Verbs }
import ./access
import ./booking { Act, BackupCopy, Booking, Miss, Objection, Reason, Transfer }
import ./postponing { DueTime }
import ./requests
import ./reserving { Refusal }
import ./state { State, database }
import ./transfer_replies { Details, details }
import ./units { ByteCount, Name }

pub fn add_routes(edit router: http.Router<Text>) {
  router.write("POST /transfers", book)
  router.read("GET /transfers/:id", show)
  router.write("PUT /transfers/:id/copies/:which", confirm_copy)
  router.write("DELETE /transfers/:id/copies/:which", withdraw_copy)
  router.write("POST /transfers/:id/cancel", cancel)
  router.write("POST /transfers/:id/missed", mark_missed)
  router.write("POST /transfers/:id/postpone", postpone)
}

data TransferForm is Json {
  size_bytes: ByteCount,
  source: Name,
  destination: Name,
  ready: Timestamp,  // Unlike a Moment, this refuses a year that a reply couldn't show.
  deadline: Timestamp,
  flexible: Bool = false,
}

// A Moment has only microseconds, so a finer ready time is rounded up and a finer deadline down.
fn TransferForm.transfer(self) -> Transfer {
  claim (result.size, result.source, result.destination) == (@size_bytes, @source, @destination)
  claim result.flexible == @flexible
  claim 0 <= result.ready.micros() * 1000 - nanos(@ready) < 1000
  claim 0 <= nanos(@deadline) - result.deadline.micros() * 1000 < 1000

  ready = @ready.moment() + if @ready.to_parts().1 % 1000 == 0 { 0us } else { 1us }
  Transfer {
    size: @size_bytes,
    source: @source,
    destination: @destination,
    ready,
    deadline: @deadline.moment(),
    flexible: @flexible,
  }
}

spec fn nanos(time: Timestamp) -> Int { time.to_parts().0 * 1_000_000_000 + time.to_parts().1 }

data Booked is Json { details: Flat<Details>, moved: List<Text> }

// Planning and saving are one change, so two callers can't be given the same capacity.
fn book(caller: SignedIn<Text>, request: Request, form: TransferForm) -> Response {
  transfer = form.transfer()
  error.check(
    transfer.source != transfer.destination,
    "the source and the destination have to differ",
    code: "same_site",
  )
  error.check(
    transfer.ready < transfer.deadline,
    "the deadline has to be after the ready time",
    code: "bad_deadline",
  )

  database.write(request, caller, (state, tx) => {
    id = tx.new_id()
    moved = requests.book(edit state, id, transfer, tx.user_id, tx.now) catch Refusal(refusal) {
      return http.json(409, json.encode(refusal))
    }

    booking = state.bookings.get(id) else panic("it has just been booked")
    http.json_of(201, Booked { details: Flat(details(state, id, booking, tx.now)), moved })
  })
}

fn show(_: SignedIn<Text>, request: Request, id: Str) -> Details {
  now = Clock.now()
  database.read(request, state => details(state, id, error.found(state.bookings.get(id)), now))
}

// Loads a booking, has the action edit it, saves it and replies with it, all in one change.
fn act_on(
  request: Request,
  caller: any Author,
  id: Str,
  action: pure fn(edit Booking, State, Tx) fails Objection | error.Error,
) -> Response {
  database.write(request, caller, (state, tx) => {
    var booking = error.found(state.bookings.get(id))
    action(edit booking, state, tx) catch Objection(objection) { fail conflict_for(objection) }
    state.bookings.put(id, booking)
    http.json_of(200, details(state, id, booking, tx.now))
  })
}

fn conflict_for(objection: Objection) -> error.Error {
  match objection {
    :not_arrived => error.conflict("the footage hasn't arrived", code: "not_arrived")
    :closed => error.conflict("the booking is canceled, missed or backed up", code: "closed")
    :canceled => error.conflict("the booking is canceled", code: "canceled")
    :missed => error.conflict("the transfer has been marked as missed", code: "missed")
    :arrived => error.conflict(
      "the footage has arrived, so confirm both copies instead. An engineer can mark a transfer that never arrived as missed",
      code: "arrived",
    )
    :has_copy => error.conflict("a copy is confirmed, so the footage has arrived", code: "arrived")
    :too_early_to_miss =>
      error.conflict("it isn't due yet, so cancel it instead", code: "too_early")
    :too_early_to_postpone =>
      error.conflict("its planned completion is still to come", code: "too_early")
    :not_later => error.conflict(
      "the time has to be after both now and the present due time",
      code: "not_later",
    )
    :no_room => error.conflict(
      "other bookings have reserved the disk space that it would need",
      code: "no_room",
    )
  }
}

fn act_of(tx: Tx) -> Act { Act { member: tx.user_id, at: tx.now } }

// Any member may confirm a copy, since backups often finish on someone else's shift.
fn confirm_copy(caller: SignedIn<Text>, request: Request, id: Str, which: BackupCopy) -> Response {
  act_on(request, caller, id, (booking, _, tx) => booking.confirm(which, act_of(tx)))
}

fn withdraw_copy(engineer: Staff<Text>, request: Request, id: Str, which: BackupCopy) -> Response {
  act_on(request, engineer, id, (booking, _, _) => booking.withdraw(which))
}

fn cancel(caller: SignedIn<Text>, request: Request, id: Str) -> Response {
  act_on(request, caller, id, (booking, _, tx) => {
    if not access.may_cancel(tx, booking) {
      fail error.forbidden("only its owner or an engineer can cancel a booking", code: "not_yours")
    }

    booking.cancel(act_of(tx))
  })
}

data MissForm is Json { reason: Reason }

fn mark_missed(engineer: Staff<Text>, request: Request, id: Str, form: MissForm) -> Response {
  act_on(request, engineer, id, (booking, _, tx) => {
    booking.mark_missed(Miss { member: tx.user_id, at: tx.now, reason: form.reason })
  })
}

data PostponeForm is Json { backups_due: Timestamp }

// Returns none if the time rounds up to a year that a reply couldn't show.
fn PostponeForm.due(self) -> DueTime? {
  claim (result is none) == (nanos(@backups_due) > units.end_of_time * 1_000_000_000)
  claim if result is some(due) {
    0 <= due * 1_000_000_000 - nanos(@backups_due) < 1_000_000_000
  }

  (seconds, fraction) = @backups_due.to_parts()
  DueTime.of(if fraction == 0 { seconds } else { seconds + 1 })
}

fn postpone(engineer: Staff<Text>, request: Request, id: Str, form: PostponeForm) -> Response {
  due = error.check_field("backups_due", form.due(), "must not round up past the year 9999")
  act_on(request, engineer, id, (booking, state, tx) => {
    postponing.postpone(edit booking, state, due, act_of(tx))
  })
}
