// The rules that every change has to pass, whichever route made it. Each is checked on every
// change, and if one is broken, nothing is saved. They come in three kinds:
// - A `keeps_rule` is also proved, by the `proved require` after it, so no route can break it.
// - A `guard_rule` with a message is a refusal, which the caller gets as a 409.
// - A `guard_rule` without one is only checked. It fails, with a 500, if a route has a bug.
// A `proved require` that stands alone is proved of every change, and never runs.
import server/saved_state { Tx }
import ./access { Role }
import ./affected
import ./booking { Act, Booking, Reservation }
import ./capacity { all_fits, disk_fits, has_no_negative_amounts, link_fits }
import ./promises
import ./quotas
import ./routing { BookedLink }
import ./state { Link, State }
import ./timeline { Ledger, Span }
import ./totals { space_of }
import ./usage

pub fn guard_links(before: State, after: State, edit tx: Tx) {
  by_engineer = after.links.all_changes(before.links, (_, _, _) => access.is_engineer(tx.role))
  tx.guard_rule("only an engineer changes a link", by_engineer)

  has_room = links_keep_bookings(before, after, tx.now)
  tx.guard_rule(
    "a link keeps room for its bookings",
    has_room,
    message: "Bookings need this link. Cancel them or wait for them first.",
  )

  // Whichever route made the change, it's either refused here or leaves no link overbooked.
  proved require if has_room and all_fits(before, tx.now) {
    every name: Text { link_fits(after, name, tx.now) }
  }
}

// This compares every link, since a proof learns nothing from `all_changes` being true.
fn links_keep_bookings(before: State, after: State, now: Moment) -> Bool {
  claim if result and identical(after.bookings, before.bookings) and all_fits(before, now) {
    every name: Text { link_fits(after, name, now) }
  }

  before.links.all().to_list().all(((name, was)) => {
    after.links.get(name) == was or link_keeps_bookings(before, after, name, now)
  })
}

// Whether the steps that are still to come fit the link as it's now described, if at all.
fn link_keeps_bookings(before: State, after: State, name: Str, now: Moment) -> Bool {
  claim if result and identical(after.bookings, before.bookings) and all_fits(before, now) {
    link_fits(after, name, now)
  }

  (links, changed) = (usage.booked_links(before), after.links.get(name))
  was = links.get(name) else return true

  // A link that leads somewhere else is of no use to the routes that were planned over it.
  capacity = if changed is some(link) and link.from == was.from and link.to == was.to {
    Int(link.capacity)
  } else {
    0
  }

  Ledger { ..was.ledger, capacity }.shortages().all(shortage => shortage.until <= now.seconds())
}

pub fn guard_disks(before: State, after: State, edit tx: Tx) {
  by_engineer = after.disks.all_changes(before.disks, (_, _, _) => access.is_engineer(tx.role))
  tx.guard_rule("only an engineer changes a disk", by_engineer)

  has_room = disks_keep_bookings(before, after, tx.now)
  tx.guard_rule(
    "a disk keeps room for its bookings",
    has_room,
    message: "Bookings need this space. Cancel them, confirm their copies or mark them missed first.",
  )

  proof capacity.overdue_holds_only_add(before, tx.now.seconds())

  // Whichever route made the change, it's either refused here or leaves no disk overbooked.
  proved require if has_room and all_fits(before, tx.now) {
    every site: Text { disk_fits(after, site) }
  }
}

fn disks_keep_bookings(before: State, after: State, now: Moment) -> Bool {
  claim if result and identical(after.bookings, before.bookings) and all_fits(before, now) {
    every site: Text { disk_fits(after, site) }
  }

  before.disks.all().to_list().all(((site, was)) => {
    after.disks.get(site) == was or disk_keeps_bookings(before, after, site, now)
  })
}

// A disk may always grow, even if that only makes up part of a shortage.
fn disk_keeps_bookings(before: State, after: State, site: Str, now: Moment) -> Bool {
  claim if result and identical(after.bookings, before.bookings) and all_fits(before, now) {
    disk_fits(after, site)
  }

  proof capacity.overdue_holds_only_add(after, now.seconds())
  was = before.disks.get(site) else return true
  ledger = usage.disk_ledger(after, site, now)
  ledger.capacity >= was.capacity or ledger.shortages().is_empty()
}

// These hold of a moved booking just as they do of a new one.
pub fn guard_plans(before: State, after: State, edit tx: Tx) {
  covers_size = all_plans(before, after, reserved => promises.covers_size(reserved))
  kept_covers_size = tx.keeps_rule("a plan's speeds cover its size", covers_size)
  proved require kept_covers_size

  is_in_time = all_plans(before, after, reserved => promises.is_in_time(reserved))
  kept_in_time = tx.keeps_rule("a plan keeps to its ready time and deadline", is_in_time)
  proved require kept_in_time

  joins_sites = all_plans(before, after, reserved => promises.joins_sites(after, reserved))
  kept_joins_sites = tx.keeps_rule("a plan's route joins its two sites", joins_sites)
  proved require kept_joins_sites

  proved require if has_no_negative_amounts(before) { has_no_negative_amounts(after) }
}

// Whether the rule is true of each reservation that this change makes or moves.
fn all_plans(before: State, after: State, rule: fn(Reservation) -> Bool) -> Bool {
  after.bookings.all_changes(before.bookings, (_, old_row, new_row) => {
    now = new_row else return true
    (old_row is some(was) and keeps_plan(was, now)) or rule(now.reserved)
  })
}

// A postponement makes no new plan. Its links may well have been removed since the footage arrived.
fn keeps_plan(was: Booking, now: Booking) -> Bool {
  now.reserved == was.reserved
    or (now.postponed is not none and promises.is_only_due_later(was.reserved, now.reserved))
}

pub fn guard_new_bookings(before: State, after: State, edit tx: Tx) {
  is_to_come = all_new(before, after, booking => promises.is_to_come(booking.reserved, tx.now))
  kept_to_come = tx.keeps_rule("a new booking doesn't start in the past", is_to_come)
  proved require kept_to_come

  holds_footage = all_new(before, after, booking => promises.holds_footage(after, booking.reserved))
  kept_holds_footage = tx.keeps_rule("a new booking holds space for its backups", holds_footage)
  proved require kept_holds_footage

  is_callers = all_new(before, after, booking => booking.reserved.owner == tx.user_id)
  kept_callers = tx.keeps_rule("a new booking belongs to whoever made it", is_callers)
  proved require kept_callers

  is_unmoved =
    all_new(before, after, booking => booking.times_moved == 0 and booking.moved_for is none)
  kept_unmoved = tx.keeps_rule("a new booking has never been moved", is_unmoved)
  proved require kept_unmoved

  is_unpostponed = all_new(before, after, booking => booking.postponed is none)
  kept_unpostponed = tx.keeps_rule("a new booking has never been postponed", is_unpostponed)
  proved require kept_unpostponed
}

// Whether the rule is true of each booking that this change adds.
fn all_new(before: State, after: State, rule: fn(Booking) -> Bool) -> Bool {
  after.bookings.all_changes(before.bookings, (_, was, now) => {
    booking = now else return true
    was is not none or rule(booking)
  })
}

// making_room.stet has a limit of its own, so that a slip there can't raise this one.
pub const max_moves = 20

// This is the one exception to the rule that a booking is never moved.
pub fn guard_moves(before: State, after: State, edit tx: Tx) {
  are_movable = all_moves(before, after, (was, _) => {
    promises.may_be_moved(was, tx.now) and not affected.is_flagged(before, was, Map(), tx.now)
  })

  kept_movable = tx.keeps_rule(
    "only a flexible booking that's yet to arrive, and has no flag, is moved",
    are_movable,
  )
  proved require kept_movable

  give_way = all_moves(before, after, (was, moved) => {
    id = moved.moved_for else return false
    urgent = after.bookings.get(id) else return false
    not before.bookings.has(id)
      and urgent.reserved.transfer.deadline < was.reserved.transfer.deadline
  })

  kept_give_way =
    tx.keeps_rule("a booking is moved only for a new one with an earlier deadline", give_way)
  proved require kept_give_way

  are_fair = all_moves(before, after, (was, moved) => {
    promises.is_fair_move(was.reserved, moved.reserved, tx.now)
      and promises.keeps_past(was.reserved.steps, moved.reserved.steps, tx.now)
  })

  kept_fair = tx.keeps_rule("a move changes only what's still to come", are_fair)
  proved require kept_fair

  are_counted = all_moves(before, after, (was, moved) => moved.times_moved - 1 == was.times_moved)
  kept_counted = tx.keeps_rule("every move is counted", are_counted)
  proved require kept_counted

  are_few = after.bookings.total_change(before.bookings, moves_of) <= max_moves
  kept_few = tx.keeps_rule("a change moves 20 bookings at most", are_few)
  proved require kept_few
}

// Whether the rule is true of each booking whose plan or record of moves this change edits.
fn all_moves(before: State, after: State, rule: fn(Booking, Booking) -> Bool) -> Bool {
  after.bookings.all_changes(before.bookings, (_, old_row, new_row) => {
    was = old_row else return true
    now = new_row else return true
    is_unmoved =
      keeps_plan(was, now) and now.times_moved == was.times_moved and now.moved_for == was.moved_for
    is_unmoved or rule(was, now)
  })
}

pub fn guard_postponements(before: State, after: State, edit tx: Tx) {
  may_postpone = all_postponements(before, after, (was, _) => {
    access.is_engineer(tx.role) and is_complete(was, tx.now)
  })

  kept_may_postpone = tx.keeps_rule(
    "only an engineer postpones backups, once the footage should have arrived",
    may_postpone,
  )
  proved require kept_may_postpone

  are_later = all_postponements(before, after, (was, now) => {
    promises.is_only_due_later(was.reserved, now.reserved)
      and Moment.from_seconds(now.reserved.hold.until) > tx.now
      and now == Booking { ..was, reserved: now.reserved, postponed: now.postponed }
  })

  kept_later = tx.keeps_rule("a postponement only makes the backups due later", are_later)
  proved require kept_later

  keep_first_due = all_postponements(before, after, (was, now) => {
    now.postponed?.first_due == (was.postponed?.first_due else was.reserved.hold.until)
  })

  kept_first_due = tx.keeps_rule("postponed backups say when they were first due", keep_first_due)
  proved require kept_first_due

  are_signed = all_postponements(before, after, (_, now) => {
    now.postponed is some(postponed) and postponed.member == tx.user_id and postponed.at == tx.now
  })

  kept_signed = tx.keeps_rule("a postponement says who made it, and when", are_signed)
  proved require kept_signed

  // Whatever a change is called, once a booking is complete the crew can't touch its due time,
  // nobody can bring that forward, and the first one is never lost.
  proved require every id: Text {
    if before.bookings.row(id) is some(was)
        and (is_complete(was, tx.now) or was.postponed is not none) {
      due = was.reserved.hold.until
      after.bookings.row(id) is some(now)
        and now.reserved.hold.until >= due
        and (now.reserved.hold.until == due or tx.role > Role.crew.rank)
        and (now.postponed?.first_due else now.reserved.hold.until)
          == (was.postponed?.first_due else due)
    }
  }
}

// Whether the rule is true of each booking that this change postpones. Once a booking has a record
// of a postponement, any edit of that record or of its reservation counts as another.
fn all_postponements(before: State, after: State, rule: fn(Booking, Booking) -> Bool) -> Bool {
  after.bookings.all_changes(before.bookings, (_, old_row, new_row) => {
    was = old_row else return true
    now = new_row else return true
    is_postponed =
      now.postponed != was.postponed or (was.postponed is not none and now.reserved != was.reserved)
    not is_postponed or rule(was, now)
  })
}

pub fn guard_confirmations(before: State, after: State, edit tx: Tx) {
  bookings = after.bookings

  are_kept = bookings.all_changes(before.bookings, (_, was, now) => {
    keeps_copies(was, now) or (access.is_engineer(tx.role) and is_withdrawal(was, now))
  })

  kept_confirmations =
    tx.keeps_rule("a confirmation stays, unless an engineer only withdraws it", are_kept)
  proved require kept_confirmations

  // Whatever a change is called, the crew can't take a confirmation back, footage that's shown as
  // backed up stays so, and losing a confirmation frees no space.
  proved require every id: Text, site: Text, second: Int {
    if before.bookings.row(id) is some(was) and copies(bookings.row(id)) < copies(was) {
      tx.role > Role.crew.rank
        and not totals.is_closed(was)
        and bookings.row(id) is some(now)
        and space_of(now, site, tx.now.seconds(), second)
          == space_of(was, site, tx.now.seconds(), second)
    }
  }

  have_arrived = bookings.all_changes(before.bookings, (_, was, now) => {
    booking = now else return true
    copies(now) <= copies(was) or (booking.canceled is none and is_complete(booking, tx.now))
  })

  kept_arrived = tx.keeps_rule("only footage that has arrived is confirmed", have_arrived)
  proved require kept_arrived

  is_one = bookings.total_change(before.bookings, copies_of) <= 1
  kept_one = tx.keeps_rule("a change confirms one copy at most", is_one)
  proved require kept_one

  // Otherwise a withdrawal could hide a second confirmation from that total.
  is_one_way = bookings.all_changes(before.bookings, (_, was, now) => keeps_copies(was, now))
    or bookings.all_changes(before.bookings, (_, was, now) => copies(now) <= copies(was))
  kept_one_way = tx.keeps_rule("a change that withdraws a confirmation makes none", is_one_way)
  proved require kept_one_way

  act = Act { member: tx.user_id, at: tx.now }
  are_signed = bookings.all_changes(before.bookings, (_, was, now) => {
    (now?.first_copy is none or now?.first_copy == was?.first_copy or now?.first_copy == act)
      and (now?.second_copy is none
        or now?.second_copy == was?.second_copy
        or now?.second_copy == act)
  })

  kept_signed = tx.keeps_rule("a confirmation says who made it, and when", are_signed)
  proved require kept_signed
}

fn keeps_copies(was: Booking?, now: Booking?) -> Bool {
  (was?.first_copy is none or was?.first_copy == now?.first_copy)
    and (was?.second_copy is none or was?.second_copy == now?.second_copy)
}

// An open booking has one confirmation at most, so withdrawing that leaves it with none.
fn is_withdrawal(old_row: Booking?, new_row: Booking?) -> Bool {
  was = old_row else return false
  was.is_open() and new_row == Booking { ..was, first_copy: none, second_copy: none }
}

// A claim about one of these totals only counts if it names the same function as the rule.
pub fn moves_of(booking: Booking) -> Int { booking.times_moved }

pub fn copies_of(booking: Booking) -> Int { copies(booking) }

// How many of its copies are confirmed.
fn copies(booking: Booking?) -> Int {
  (if booking?.first_copy is none { 0 } else { 1 })
    + (if booking?.second_copy is none { 0 } else { 1 })
}

// The routes ask `has_arrived`. This is worked out apart from that, so one slip can't fool both.
fn is_complete(booking: Booking, now: Moment) -> Bool {
  now >= Moment.from_seconds(booking.reserved.completion())
}

pub fn guard_misses(before: State, after: State, edit tx: Tx) {
  bookings = after.bookings

  have_no_copy =
    bookings.all_changes(before.bookings, (_, _, now) => now?.missed is none or copies(now) == 0)
  kept_no_copy = tx.keeps_rule("a missed booking has no confirmed copy", have_no_copy)
  proved require kept_no_copy

  may_mark = bookings.all_changes(before.bookings, (_, _, changed) => {
    booking = changed else return true
    booking.missed is none
      or (access.is_engineer(tx.role) and is_complete(booking, tx.now) and booking.canceled is none)
  })

  kept_may_mark =
    tx.keeps_rule("only an engineer marks a booking missed, once it should have arrived", may_mark)
  proved require kept_may_mark

  are_signed = bookings.all_changes(before.bookings, (_, _, now) => {
    miss = now?.missed else return true
    miss.member == tx.user_id and miss.at == tx.now
  })

  kept_signed = tx.keeps_rule("a missed booking says who marked it, and when", are_signed)
  proved require kept_signed
}

pub fn guard_closing(before: State, after: State, edit tx: Tx) {
  bookings = after.bookings

  // Its space may have been given to someone else since. This also keeps a missed booking's record.
  stays_closed = bookings.all_old_rows(before.bookings, was => was.is_open())
  kept_closed = tx.keeps_rule("a closed booking never changes", stays_closed)
  proved require kept_closed

  may_cancel = bookings.all_changes(before.bookings, (_, _, changed) => {
    booking = changed else return true
    booking.canceled is none
      or (access.may_cancel(tx, booking)
        and not is_complete(booking, tx.now)
        and copies(booking) == 0)
  })

  kept_may_cancel =
    tx.keeps_rule("only its owner or an engineer cancels a booking, before it arrives", may_cancel)
  proved require kept_may_cancel

  // Whatever else may close a booking, there are just two ways to lose its space once it's
  // complete. A postponement leaves it all of that space, until a time that's still to come.
  proved require every id: Text, site: Text, second: Int {
    if before.bookings.row(id) is some(was) and is_complete(was, tx.now) {
      bookings.row(id) is some(now)
        and (space_of(now, site, tx.now.seconds(), second)
            == space_of(was, site, tx.now.seconds(), second)
          or copies(now) == 2
          or (now.missed?.member == tx.user_id and tx.role > Role.crew.rank)
          or (promises.is_only_due_later(was.reserved, now.reserved)
            and now.reserved.hold.until > tx.now.seconds()
            and not totals.is_closed(now)
            and tx.role > Role.crew.rank))
    }
  }
}

// A move needs a new booking to give way to, so no other change makes or moves a plan, or uses up
// any of the bookings' quotas. That spares those changes from reading every open booking.
fn adds_booking(before: State, after: State) -> Bool {
  after.bookings.size() > before.bookings.size()
}

pub fn guard_room(before: State, after: State, edit tx: Tx) {
  if not adds_booking(before, after) { return }
  var network = Network { links: usage.booked_links(after), now: tx.now }
  have_room = all_plans(before, after, reserved => {
    network.has_room_for(reserved) and fits_disk(after, reserved, tx.now)
  })

  tx.guard_rule("a plan overbooks no link or disk", have_room)
}

// The plans of one change mostly share their links, so each link's shortages are worked out once.
data Network { links: Map<Text, BookedLink>, now: Moment, shortages: Map<Text, List<Span>> = Map() }

// A link may have been slowed since a moved booking's earlier steps, so the past is left out.
fn Network.has_room_for(edit self, reserved: Reservation) -> Bool {
  for name in reserved.route {
    if not @shortages.has(name) {
      link = @links.get(name) else return false
      @shortages[name] = link.ledger.shortages().filter(span => span.until > @now.seconds())
    }

    if timeline.any_overlap(@shortages[name], reserved.steps) { return false }
  }

  true
}

fn fits_disk(state: State, reserved: Reservation, now: Moment) -> Bool {
  disk = usage.disk_ledger(state, reserved.transfer.destination, now)
  not timeline.any_overlap(disk.shortages(), [reserved.hold])
}

pub fn guard_quotas(before: State, after: State, edit tx: Tx) {
  tx.guard_rule("the quota of links", quotas.allow_links(after), message: quotas.too_many_links)
  tx.guard_rule("the quota of disks", quotas.allow_disks(after), message: quotas.too_many_disks)
  if not adds_booking(before, after) { return }
  tx.guard_rule(
    "the quota of open bookings",
    quotas.allow_bookings(after),
    message: quotas.too_many_bookings,
  )
}

pub fn guard_invitees(before: State, after: State, edit tx: Tx) {
  keeps_inviter = after.invitees.all_changes(before.invitees, (_, was, now) => {
    was is none or now is none or was == now
  })

  tx.guard_rule(
    "an invitation never changes hands",
    keeps_inviter,
    message: "Someone else has invited this name. Remove that member first.",
  )

  can_join = tx.members.new_roles().all(given => {
    invitee = after.invitees.get(given.id) else return true
    access.may_join_as(tx, invitee, given.role)
  })

  tx.guard_rule(
    "an invitee gets only a role that their inviter could give",
    can_join,
    message: "Whoever invited them can't give this role. Wait until they say that they've joined.",
  )
}
