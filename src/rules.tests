// These tests break each rule on purpose. The routes never do, so nothing else would notice if a
// rule were weakened or removed.
import ./access { Role }
import ./booking { BackupCopy, Miss, Postponement, Transfer }
import ./spans { span_of }
import ./state { Invitee, StagingDisk }
import ./timeline { Span }

const fiber = Link { from: "set", to: "lab", capacity: 10 }
const raid = StagingDisk { capacity: 100, backup_speed: 20 }
const by_bo = Act { member: "bo", at: Moment.epoch() }

// A booking of Bo's over the fiber, at one speed. Its backups take a second for every 10 bytes.
fn booking_of(from: Int, until: Int, speed: Int) -> Booking {
  size = speed * (until - from)
  (ready, deadline) = (Moment.from_seconds(from), Moment.from_seconds(until))
  Booking {
    reserved: Reservation {
      owner: "bo",
      transfer: Transfer { size, source: "set", destination: "lab", ready, deadline },
      route: ["fiber"],
      steps: [Span { from, until, amount: speed }],
      hold: Span { from, until: until + size.ceil_div(10), amount: size },
    },
  }
}

fn lab() -> State {
  var state = State {}
  state.links.put("fiber", fiber)
  state.disks.put("lab", raid)
  var anns = booking_of(10, 20, 6)
  anns.reserved.owner = "ann"
  state.bookings.put("first", anns)
  state.bookings.put("done", Booking {
    ..booking_of(0, 1, 1),
    first_copy: by_bo,
    second_copy: by_bo,
  })

  state
}

// Returns whether the rules let Bo, in this role, make this edit to `lab()`.
fn is_allowed(role: Role, now: Int = 0, make_edit: fn(edit State)) -> Bool {
  broken_from(lab(), role, now, make_edit) is none
}

// Returns the first rule that such an edit breaks.
fn broken_by(role: Role, now: Int = 0, make_edit: fn(edit State)) -> Text? {
  broken_from(lab(), role, now, make_edit)
}

fn broken_from(before: State, role: Role, now: Int, make_edit: fn(edit State)) -> Text? {
  var after = copy before, tx = saved_state.fake_tx("bo", Moment.from_seconds(now), role.rank)
  make_edit(edit after)
  saved_state.run_rules(before, after, edit tx)
  tx.broken_rule.map(rule => "{rule.text()}")
}

test "only an engineer changes a link" {
  expect is_allowed(:engineer, state => state.links.put("spare", fiber))
  expect not is_allowed(:crew, state => state.links.put("spare", fiber))
}

test "a lab has at most 200 links" {
  expect is_allowed(:engineer, state => for i in 1..200 { state.links.put("{i}", fiber) })
  expect not is_allowed(:engineer, state => for i in 1..201 { state.links.put("{i}", fiber) })
}

test "only an engineer changes a disk" {
  expect is_allowed(:engineer, state => state.disks.put("vault", raid))
  expect not is_allowed(:crew, state => state.disks.put("vault", raid))
}

test "a lab has at most 200 disks" {
  expect is_allowed(:engineer, state => for i in 1..200 { state.disks.put("{i}", raid) })
  expect not is_allowed(:engineer, state => for i in 1..201 { state.disks.put("{i}", raid) })
}

// Returns the rule that's broken by a fair booking of 20 bytes, from 40 to 50, after this slip.
fn broken_by_slip(now: Int = 0, slip: fn(edit Reservation)) -> Text? {
  var before = lab(), booking = booking_of(40, 50, 2)
  before.links.put("radio", Link { ..fiber, to: "truck" })
  before.links.put("van", Link { ..fiber, from: "truck" })
  slip(edit booking.reserved)
  broken_from(before, :crew, now, state => state.bookings.put("new", booking))
}

test "a plan's speeds cover its size" {
  rule = "a plan's speeds cover its size"
  expect broken_by_slip(it => it.steps = [span_of(40, 41, 10), span_of(45, 50, 2)]) is none
  expect broken_by_slip(it => it.steps = [span_of(40, 41, 9), span_of(45, 50, 2)]) == rule
  expect broken_by_slip(it => it.steps = [span_of(40, 49, 3), span_of(49, 50, -1)]) == rule
}

test "a plan keeps to its ready time and deadline" {
  rule = "a plan keeps to its ready time and deadline"
  expect broken_by_slip(now: 40, _ => {}) is none
  expect broken_by_slip(now: 41, _ => {}) == "a new booking doesn't start in the past"
  expect broken_by_slip(it => it.transfer.ready += 1us) == rule
  expect broken_by_slip(it => it.transfer.deadline -= 1us) == rule
  for stray in [span_of(39, 40, 1), span_of(50, 51, 1)] {
    expect broken_by_slip(it => it.steps = [span_of(40, 45, 2), stray, span_of(45, 50, 2)]) == rule
  }
}

test "a new booking holds space for its backups" {
  rule = "a new booking holds space for its backups"
  expect broken_by_slip(it => it.hold = span_of(40, 52, 20)) is none
  for hold in [span_of(41, 52, 20), span_of(40, 51, 20), span_of(40, 53, 20), span_of(40, 52, 19)] {
    expect broken_by_slip(it => it.hold = hold) == rule
  }

  broken = broken_by_slip(it => {
    it.transfer.destination = "truck"
    it.route = ["radio"]
  })

  expect broken == rule
}

test "a plan's route joins its two sites" {
  expect broken_by_slip(it => it.route = ["radio", "van"]) is none
  for route in ["", "radio", "van", "van radio", "radio fiber", "radio gone van"] {
    expect broken_by_slip(it => it.route = route.words().map(name => copy name))
      == "a plan's route joins its two sites"
  }
}

expect broken_by_slip(it => it.owner = "ann") == "a new booking belongs to whoever made it"

test "a new booking overbooks no link" {
  expect is_allowed(:crew, state => state.bookings.put("new", booking_of(19, 21, 4)))
  expect broken_by(:crew, state => state.bookings.put("new", booking_of(19, 21, 5)))
    == "a plan overbooks no link or disk"
}

test "a new booking overbooks no disk" {
  expect is_allowed(:crew, state => state.bookings.put("new", booking_of(25, 65, 1)))
  expect broken_by(:crew, state => state.bookings.put("new", booking_of(25, 66, 1)))
    == "a plan overbooks no link or disk"
  expect is_allowed(:crew, state => state.bookings.put("new", booking_of(26, 36, 10)))
}

test "a new booking has never been moved" {
  fair = booking_of(40, 50, 2)
  booking = each(Booking { ..fair, times_moved: 1 }, Booking { ..fair, moved_for: "first" })
  expect broken_by(:crew, state => state.bookings.put("new", booking))
    == "a new booking has never been moved"
}

const only_movable = "only a flexible booking that's yet to arrive, and has no flag, is moved"

test "a booking is never removed, or moved unless it's flexible" {
  expect broken_by(:admin, state => state.bookings.remove("first")) == "a booking is never removed"
  expect broken_by(:admin, state => state.bookings.put("first", booking_of(11, 21, 6)))
    == only_movable
}

fn edit_first(edit state: State, change: fn(edit Booking)) {
  expect state.bookings.update("first", booking => change(edit booking))
}

// Ann's booking runs from 10 to 20, and may be moved until 100.
fn flexible_lab() -> State {
  var state = lab()
  _ = state.bookings.update("first", it => {
    it.reserved.transfer.flexible = true
    it.reserved.transfer.ready = Moment.epoch()
    it.reserved.transfer.deadline = Moment.from_seconds(100)
  })

  state
}

// Returns the rule that's broken when Ann's booking pauses from 15 to 17 for a new one, after this
// slip.
fn broken_by_move(before: State = flexible_lab(), now: Int = 15, slip: fn(edit Booking)) -> Text? {
  broken_from(before, :crew, now, state => {
    state.bookings.put("urgent", booking_of(max(now, 15), max(now, 15) + 2, 10))
    edit_first(edit state, it => {
      it.reserved.steps = [span_of(10, 15, 6), span_of(17, 22, 6)]
      it.reserved.hold = span_of(10, 28, 60)
      it.times_moved = 1
      it.moved_for = "urgent"
      slip(edit it)
    })
  })
}

test "only a flexible booking that's yet to arrive, and has no flag, is moved" {
  expect broken_by_move(_ => {}) is none
  expect broken_by_move(now: 20, _ => {}) == only_movable

  var fixed = flexible_lab(), copied = flexible_lab(), flagged = flexible_lab()
  edit_first(edit fixed, it => it.reserved.transfer.flexible = false)
  set_copy(edit copied, "first", each(BackupCopy.all), by_bo_at(20))
  flagged.bookings.put("overdue", booking_of(0, 5, 9))
  for before in [fixed, copied, flagged] {
    expect broken_by_move(before, _ => {}) == only_movable
  }
}

test "a booking is moved only for a new one with an earlier deadline" {
  rule = "a booking is moved only for a new one with an earlier deadline"
  for id in [none, some("done"), some("first"), some("unknown")] {
    expect broken_by_move(it => it.moved_for = id.map(text => copy text)) == rule
  }

  var before = flexible_lab()
  edit_first(edit before, it => it.reserved.transfer.deadline = Moment.from_seconds(23))
  tied = broken_from(before, :crew, 0, state => {
    state.bookings.put("urgent", booking_of(22, 23, 1))
    edit_first(edit state, it => it.moved_for = "urgent")
  })

  expect tied == rule
}

test "a move changes only what's still to come" {
  rule = "a move changes only what's still to come"
  var before = flexible_lab()
  before.links.put("spare", fiber)
  expect broken_by_move(before, it => it.reserved.route = ["spare"]) == rule
  expect broken_by_move(it => it.reserved.owner = "bo") == rule
  expect broken_by_move(it => it.reserved.transfer.deadline += 1s) == rule
  expect broken_by_move(now: 16, _ => {}) == rule
  for hold in [span_of(11, 28, 60), span_of(10, 27, 60), span_of(10, 29, 60), span_of(10, 28, 59)] {
    expect broken_by_move(it => it.reserved.hold = hold) == rule
  }

  faster: List<Span> = [span_of(10, 14, 6), span_of(14, 15, 7), span_of(17, 22, 6)]
  expect broken_by_move(now: 14, it => it.reserved.steps = faster) is none
  expect broken_by_move(now: 15, it => it.reserved.steps = faster) == rule

  sooner = broken_by_move(now: 0, it => {
    it.reserved.steps[0].from = 9
    it.reserved.hold.from = 9
  })

  expect sooner == rule
}

test "a moved booking's plan has to be as good as a new one's" {
  expect broken_by_move(it => it.reserved.steps[1].amount = 5) == "a plan's speeds cover its size"
  expect broken_by_move(it => it.reserved.steps[1].until = 101)
    == "a plan keeps to its ready time and deadline"
  expect broken_by_move(it => it.reserved.steps[1].from = 16) == "a plan overbooks no link or disk"

  var crowded = flexible_lab(), slowed = flexible_lab()
  crowded.bookings.put("next", booking_of(27, 32, 10))
  expect broken_by_move(crowded, _ => {}) == "a plan overbooks no link or disk"

  // What's past may no longer fit.
  slowed.bookings.put("past", booking_of(14, 15, 5))
  expect broken_by_move(slowed, _ => {}) is none
}

test "every move is counted" {
  expect broken_by_move(it => it.times_moved = each(0, 2)) == "every move is counted"
}

test "a change moves 20 bookings at most" {
  var before = lab(), booking = booking_of(50, 51, 1)
  before.links.put("fiber", Link { ..fiber, capacity: 100 })
  booking.reserved.transfer.flexible = true
  count = each(20, 21)
  for i in 0..count { before.bookings.put("{i}", booking) }
  broken = broken_from(before, :crew, 0, state => {
    state.bookings.put("urgent", booking_of(40, 41, 1))
    for i in 0..count {
      state.bookings.put("{i}", Booking { ..booking, times_moved: 1, moved_for: "urgent" })
    }
  })

  expect broken == if count == 20 { none } else { some("a change moves 20 bookings at most") }
}

test "a closed booking never changes" {
  expect not is_allowed(:admin, state => state.bookings.put("done", booking_of(0, 1, 1)))

  var before = lab()
  mark_canceled(edit before, "first")
  reopened = broken_from(before, :admin, 0, state => {
    expect state.bookings.update("first", booking => { booking.canceled = none })
  })

  expect reopened == "a closed booking never changes"
}

fn mark_canceled(edit state: State, id: Str) {
  expect state.bookings.update(id, booking => { booking.canceled = by_bo })
}

test "only its owner or an engineer cancels a booking, before it arrives" {
  expect is_allowed(:engineer, now: 19, state => mark_canceled(edit state, "first"))
  expect not is_allowed(:crew, now: 19, state => mark_canceled(edit state, "first"))
  expect not is_allowed(:engineer, now: 20, state => mark_canceled(edit state, "first"))
}

fn by_bo_at(second: Int) -> Act { Act { member: "bo", at: Moment.from_seconds(second) } }

fn set_copy(edit state: State, id: Str, which: BackupCopy, act: Act?) {
  expect state.bookings.update(id, booking => match which {
    :first => booking.first_copy = act
    :second => booking.second_copy = act
  })
}

test "a booking with a confirmed copy isn't canceled, even if the clock goes back" {
  var before = lab()
  set_copy(edit before, "first", each(BackupCopy.all), by_bo_at(20))
  expect broken_from(before, :engineer, 19, state => mark_canceled(edit state, "first"))
    == "only its owner or an engineer cancels a booking, before it arrives"
}

const confirmation_stays = "a confirmation stays, unless an engineer only withdraws it"

fn lab_with_copy(which: BackupCopy) -> State {
  var state = lab()
  set_copy(edit state, "first", which, by_bo_at(20))
  state
}

test "a confirmation stays, unless an engineer withdraws it from an open booking" {
  (which, role) = (each(BackupCopy.all), each(Role.all))
  before = lab_with_copy(which)
  expect broken_from(before, role, 21, state => set_copy(edit state, "first", which, none))
    == if role is :crew { some(confirmation_stays) } else { none }
  expect broken_from(before, role, 21, state => set_copy(edit state, "first", which, by_bo_at(21)))
    == confirmation_stays
  expect broken_from(before, role, 21, state => set_copy(edit state, "done", which, none))
    == confirmation_stays
}

test "a withdrawal changes nothing else in its booking" {
  slip = each(0..3)
  broken = broken_from(lab_with_copy(:first), :admin, 21, state => edit_first(edit state, it => {
    it.first_copy = none
    match slip {
      0 => it.second_copy = by_bo_at(21)
      1 => it.missed = miss_at(21)
      else => it.canceled = by_bo_at(21)
    }
  }))

  expect broken == confirmation_stays
}

test "a withdrawal can't make up for confirming two copies" {
  var before = lab_with_copy(:first)
  before.bookings.put("other", booking_of(0, 1, 1))
  broken = broken_from(before, :admin, 21, state => {
    set_copy(edit state, "first", :first, none)
    for which in BackupCopy.all { set_copy(edit state, "other", which, by_bo_at(21)) }
  })

  expect broken == "a change that withdraws a confirmation makes none"
}

test "only footage that has arrived is confirmed" {
  (rule, which) = ("only footage that has arrived is confirmed", each(BackupCopy.all))
  expect is_allowed(:crew, now: 20, state => set_copy(edit state, "first", which, by_bo_at(20)))
  expect broken_by(:crew, now: 19, state => set_copy(edit state, "first", which, by_bo_at(19)))
    == rule

  var before = lab()
  mark_canceled(edit before, "first")
  expect broken_from(before, :crew, 20, state => set_copy(edit state, "first", which, by_bo_at(20)))
    == rule
}

test "a change confirms one copy at most, of the same booking or another" {
  var before = lab()
  before.bookings.put("other", booking_of(0, 1, 1))
  broken = broken_from(before, :crew, 20, state => {
    set_copy(edit state, "first", :first, by_bo_at(20))
    set_copy(edit state, each("first", "other"), :second, by_bo_at(20))
  })

  expect broken == "a change confirms one copy at most"
}

test "a confirmation says who made it, and when" {
  (which, act) = (each(BackupCopy.all), each(by_bo_at(20), Act { ..by_bo_at(21), member: "ann" }))
  expect broken_by(:crew, now: 21, state => set_copy(edit state, "first", which, act))
    == "a confirmation says who made it, and when"
}

fn miss_at(second: Int) -> Miss {
  Miss { member: "bo", at: Moment.from_seconds(second), reason: "the shoot ran late" }
}

fn set_missed(edit state: State, miss: Miss?) {
  expect state.bookings.update("first", booking => { booking.missed = miss })
}

test "only an engineer marks a booking missed, once it should have arrived" {
  rule = "only an engineer marks a booking missed, once it should have arrived"
  expect is_allowed(:engineer, now: 20, state => set_missed(edit state, miss_at(20)))
  expect broken_by(:crew, now: 20, state => set_missed(edit state, miss_at(20))) == rule
  expect broken_by(:admin, now: 19, state => set_missed(edit state, miss_at(19))) == rule

  var before = lab()
  mark_canceled(edit before, "first")
  expect broken_from(before, :admin, 20, state => set_missed(edit state, miss_at(20))) == rule
}

test "a missed booking has no confirmed copy, whichever came first" {
  which = each(BackupCopy.all)
  var copied = lab(), missed = lab()
  set_copy(edit copied, "first", which, by_bo_at(20))
  expect broken_from(copied, :admin, 20, state => set_missed(edit state, miss_at(20)))
    == "a missed booking has no confirmed copy"

  set_missed(edit missed, miss_at(20))
  expect broken_from(
    missed,
    :admin,
    20,
    state => set_copy(edit state, "first", which, by_bo_at(20)),
  ) == "a missed booking has no confirmed copy"
}

test "who marked a booking missed, when and why, never changes" {
  // Each replacement is a mark that Bo could make now, so no other rule is broken first.
  fair = miss_at(21)
  (miss, replacement) = each<(Miss, Miss?)>(
    (fair, none),
    (Miss { ..fair, member: "ann" }, fair),
    (miss_at(20), fair),
    (Miss { ..fair, reason: "the link was down" }, fair),
  )

  var before = lab()
  set_missed(edit before, miss)
  expect broken_from(before, :admin, 21, state => set_missed(edit state, replacement))
    == "a closed booking never changes"
}

test "a missed booking says who marked it, and when" {
  miss = each(miss_at(20), Miss { ..miss_at(21), member: "ann" })
  expect broken_by(:engineer, now: 21, state => set_missed(edit state, miss))
    == "a missed booking says who marked it, and when"
}

// Ann's booking is complete at 20, and its backups are first due at 26.
fn postpone_first(edit state: State, now: Int, due: Int) {
  edit_first(edit state, it => {
    it.reserved.hold.until = due
    it.postponed = Postponement { member: "bo", at: Moment.from_seconds(now), first_due: 26 }
  })
}

fn postponed_lab() -> State {
  var state = flexible_lab()
  postpone_first(edit state, now: 20, due: 30)
  state
}

// Returns the rule that's broken when Ann's backups are postponed to 40, after this slip.
fn broken_by_postponing(
  before: State = lab(),
  role: Role = :engineer,
  now: Int = 20,
  slip: fn(edit Booking),
) -> Text? {
  broken_from(before, role, now, state => {
    postpone_first(edit state, now, due: 40)
    edit_first(edit state, slip)
  })
}

test "only an engineer postpones backups, once the footage should have arrived" {
  rule = "only an engineer postpones backups, once the footage should have arrived"
  for before in [lab(), postponed_lab()] {
    expect broken_by_postponing(before, _ => {}) is none
    expect broken_by_postponing(before, role: :crew, _ => {}) == rule
    expect broken_by_postponing(before, now: 19, _ => {}) == rule
  }
}

test "a postponement only makes the backups due later" {
  rule = "a postponement only makes the backups due later"
  expect broken_by_postponing(now: 39, _ => {}) is none
  expect broken_by_postponing(now: 40, _ => {}) == rule
  expect broken_by_postponing(it => it.reserved.hold.until = 26) == rule
  expect broken_by_postponing(it => it.first_copy = by_bo_at(20)) == rule
}

test "any other edit of a reservation is a move, whether or not it's called a postponement" {
  for before in [lab(), postponed_lab()] {
    expect broken_by_postponing(before, it => it.postponed = none) == only_movable
    expect broken_by_postponing(before, it => it.reserved.steps[0].amount = 7) == only_movable
    expect broken_by_postponing(before, it => it.times_moved = 1) == only_movable
    for hold in [span_of(10, 25, 60), span_of(11, 40, 60), span_of(10, 40, 59)] {
      expect broken_by_postponing(before, it => it.reserved.hold = hold) == only_movable
    }
  }
}

test "a postponed booking isn't moved, even if the clock goes back" {
  expect broken_by_move(postponed_lab(), _ => {}) == only_movable
}

test "postponed backups say when they were first due" {
  slip = Postponement { member: "bo", at: Moment.from_seconds(20), first_due: each(30, 40) }
  for before in [lab(), postponed_lab()] {
    expect broken_by_postponing(before, it => it.postponed = slip)
      == "postponed backups say when they were first due"
  }

  erased = broken_from(postponed_lab(), :admin, 20, state => {
    edit_first(edit state, it => it.postponed = none)
  })

  expect erased == "a postponement only makes the backups due later"
}

test "a postponement says who made it, and when" {
  (member, second) = each(("ann", 21), ("bo", 20))
  slip = Postponement { member, at: Moment.from_seconds(second), first_due: 26 }
  for before in [lab(), postponed_lab()] {
    expect broken_by_postponing(before, now: 21, it => it.postponed = slip)
      == "a postponement says who made it, and when"
  }
}

test "a new booking has never been postponed" {
  postponed = Postponement { member: "bo", at: Moment.epoch(), first_due: 51 }
  booking = Booking { ..booking_of(40, 50, 2), postponed }
  expect broken_by(:admin, state => state.bookings.put("new", booking))
    == "a new booking has never been postponed"
}

// Returns whether a lab may take another booking when it has these, besides the one in `lab()`.
fn has_quota_after(count: Int, booking: Booking) -> Bool {
  var state = lab()
  for i in 0..count { state.bookings.put("{i}", booking) }
  broken_from(state, :crew, 0, after => after.bookings.put("new", booking_of(90, 91, 1))) is none
}

test "at most 2,000 bookings are open" {
  expect has_quota_after(1_998, booking_of(0, 1, 1))
  expect not has_quota_after(1_999, booking_of(0, 1, 1))
}

fn booking_with_steps(count: Int) -> Booking {
  var booking = booking_of(0, 1, 1)
  booking.reserved.steps = List.filled(count, Span { from: 0, until: 1, amount: 1 })
  booking.reserved.route = ["radio", "cable"]
  booking
}

test "open bookings have at most 200,000 steps, counted on each link" {
  expect has_quota_after(1, booking_with_steps(99_999))
  expect not has_quota_after(1, booking_with_steps(100_000))
}

test "missed bookings count toward neither quota" {
  expect has_quota_after(1_999, Booking { ..booking_of(0, 1, 1), missed: miss_at(1) })
  expect has_quota_after(1, Booking { ..booking_with_steps(100_000), missed: miss_at(1) })
}

test "a refusal for want of space or quota says that bookings can be marked missed" {
  expect broken_by(:engineer, state => state.disks.remove("lab"))
    == "Bookings need this space. Cancel them, confirm their copies or mark them missed first."

  var full = lab()
  for i in 0..1_999 { full.bookings.put("{i}", booking_of(0, 1, 1)) }
  expect broken_from(full, :crew, 0, state => state.bookings.put("new", booking_of(90, 91, 1)))
    == "Too many bookings are open. Cancel some, confirm their copies or mark them missed first."
}

test "an invitation never changes hands" {
  var before = lab()
  before.invitees.put("cy", Invitee { invited_by: "ann" })
  broken =
    broken_from(before, :admin, 0, state => state.invitees.put("cy", Invitee { invited_by: "bo" }))
  expect broken is some(message) and message.starts_with("Someone else has invited")
}
