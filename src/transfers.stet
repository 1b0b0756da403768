// The routes for booking transfers and following them.
import error
import format { Flat }
import json { Json }
import time { Timestamp }
import server/http { Request, Response, SignedIn, Staff }
import server/verbs { Verbs }
import ./access
import ./booking { Act, BackupCopy, Booking, Miss, MissRefusal, Reason, Transfer }
import ./postponing { DueTime }
import ./requests
import ./reserving { Refusal }
import ./state { database }
import ./transfer_replies { Details, details }
import ./units { ByteCount, Name }

pub fn add_routes(edit router: http.Router<Text>) {
  router.write("POST /transfers", book)
  router.read("GET /transfers/:id", show)
  router.write("PUT /transfers/:id/copies/:which", confirm_copy)
  router.write("DELETE /transfers/:id/copies/:which", withdraw_copy)
  router.write("POST /transfers/:id/cancel", cancel)
  router.write("POST /transfers/:id/missed", mark_missed)
  router.write("POST /transfers/:id/postpone", postpone)
}

data TransferForm is Json {
  size_bytes: ByteCount,
  source: Name,
  destination: Name,
  ready: Timestamp,  // Unlike a Moment, this refuses a year that a reply couldn't show.
  deadline: Timestamp,
  flexible: Bool = false,
}

// A Moment has only microseconds, so a finer ready time is rounded up and a finer deadline down.
fn TransferForm.transfer(self) -> Transfer {
  claim (result.size, result.source, result.destination) == (@size_bytes, @source, @destination)
  claim result.flexible == @flexible
  claim 0 <= result.ready.micros() * 1000 - nanos(@ready) < 1000
  claim 0 <= nanos(@deadline) - result.deadline.micros() * 1000 < 1000

  ready = @ready.moment() + if @ready.to_parts().1 % 1000 == 0 { 0us } else { 1us }
  Transfer {
    size: @size_bytes,
    source: @source,
    destination: @destination,
    ready,
    deadline: @deadline.moment(),
    flexible: @flexible,
  }
}

spec fn nanos(time: Timestamp) -> Int { time.to_parts().0 * 1_000_000_000 + time.to_parts().1 }

data Booked is Json { details: Flat<Details>, moved: List<Text> }

// Planning and saving are one change, so two callers can't be given the same capacity.
fn book(caller: SignedIn<Text>, request: Request, form: TransferForm) -> Response {
  transfer = form.transfer()
  error.check(
    transfer.source != transfer.destination,
    "the source and the destination have to differ",
    code: "same_site",
  )
  error.check(
    transfer.ready < transfer.deadline,
    "the deadline has to be after the ready time",
    code: "bad_deadline",
  )

  database.write(request, caller, (state, tx) => {
    id = tx.new_id()
    moved = requests.book(edit state, id, transfer, tx.user_id, tx.now) catch Refusal(refusal) {
      return http.json(409, json.encode(refusal))
    }

    booking = state.bookings.get(id) else panic("it has just been booked")
    http.json_of(201, Booked { details: Flat(details(state, id, booking, tx.now)), moved })
  })
}

fn show(_: SignedIn<Text>, request: Request, id: Str) -> Details {
  now = Clock.now()
  database.read(request, state => details(state, id, error.found(state.bookings.get(id)), now))
}

// Any member may confirm a copy, since backups often finish on someone else's shift.
fn confirm_copy(caller: SignedIn<Text>, request: Request, id: Str, which: BackupCopy) -> Response {
  database.write(request, caller, (state, tx) => {
    var booking = error.found(state.bookings.get(id))
    if not booking.confirm(which, Act { member: tx.user_id, at: tx.now }) {
      fail error.conflict("the footage hasn't arrived", code: "not_arrived")
    }

    state.bookings.put(id, booking)
    http.json_of(200, details(state, id, booking, tx.now))
  })
}

fn withdraw_copy(engineer: Staff<Text>, request: Request, id: Str, which: BackupCopy) -> Response {
  database.write(request, engineer, (state, tx) => {
    var booking = error.found(state.bookings.get(id))
    if not booking.withdraw(which) { fail closed_conflict() }

    state.bookings.put(id, booking)
    http.json_of(200, details(state, id, booking, tx.now))
  })
}

fn closed_conflict() -> error.Error {
  error.conflict("the booking is canceled, missed or backed up", code: "closed")
}

fn cancel(caller: SignedIn<Text>, request: Request, id: Str) -> Response {
  database.write(request, caller, (state, tx) => {
    var booking = error.found(state.bookings.get(id))
    if not access.may_cancel(tx, booking) {
      fail error.forbidden("only its owner or an engineer can cancel a booking", code: "not_yours")
    }

    if not booking.cancel(Act { member: tx.user_id, at: tx.now }) {
      if booking.missed is not none {
        fail error.conflict("the transfer has been marked as missed", code: "missed")
      }

      fail error.conflict(
        "the footage has arrived, so confirm both copies instead. An engineer can mark a transfer that never arrived as missed",
        code: "arrived",
      )
    }

    state.bookings.put(id, booking)
    http.json_of(200, details(state, id, booking, tx.now))
  })
}

data MissForm is Json { reason: Reason }

fn mark_missed(engineer: Staff<Text>, request: Request, id: Str, form: MissForm) -> Response {
  database.write(request, engineer, (state, tx) => {
    var booking = error.found(state.bookings.get(id))
    miss = Miss { member: tx.user_id, at: tx.now, reason: form.reason }
    if booking.mark_missed(miss) is some(refusal) { fail conflict_for(refusal) }

    state.bookings.put(id, booking)
    http.json_of(200, details(state, id, booking, tx.now))
  })
}

fn conflict_for(refusal: MissRefusal) -> error.Error {
  match refusal {
    :canceled => error.conflict("the booking is canceled", code: "canceled")
    :arrived => error.conflict("a copy is confirmed, so the footage has arrived", code: "arrived")
    :too_early => error.conflict("it isn't due yet, so cancel it instead", code: "too_early")
  }
}

data PostponeForm is Json { backups_due: Timestamp }

// Returns none if the time rounds up to a year that a reply couldn't show.
fn PostponeForm.due(self) -> DueTime? {
  claim (result is none) == (nanos(@backups_due) > units.end_of_time * 1_000_000_000)
  claim if result is some(due) {
    0 <= due * 1_000_000_000 - nanos(@backups_due) < 1_000_000_000
  }

  (seconds, fraction) = @backups_due.to_parts()
  DueTime.of(if fraction == 0 { seconds } else { seconds + 1 })
}

fn postpone(engineer: Staff<Text>, request: Request, id: Str, form: PostponeForm) -> Response {
  due = error.check_field("backups_due", form.due(), "must not round up past the year 9999")
  database.write(request, engineer, (state, tx) => {
    was = error.found(state.bookings.get(id))
    act = Act { member: tx.user_id, at: tx.now }
    booking = postponing.postpone(state, was, due, act) catch refusal {
      fail postponement_conflict(refusal)
    }

    state.bookings.put(id, booking)
    http.json_of(200, details(state, id, booking, tx.now))
  })
}

fn postponement_conflict(refusal: postponing.Refusal) -> error.Error {
  match refusal {
    :closed => closed_conflict()
    :too_early => error.conflict("its planned completion is still to come", code: "too_early")
    :not_later => error.conflict(
      "the time has to be after both now and the present due time",
      code: "not_later",
    )
    :no_room => error.conflict(
      "other bookings have reserved the disk space that it would need",
      code: "no_room",
    )
  }
}
