// The speeds on each link while room is being made. The movable bookings take turns, and each
// counts only what can't be moved and those whose turn came before. This only proposes, and
// making_room.stet checks that no link ends up overbooked.
import ./booking { Reservation }
import ./routing { BookedLink }
import ./schedule
import ./timeline { Span, is_in_order }
import ./units { Second, end_of_time }

// A rise or a fall in what's booked. Turn 0 is for what can't be moved.
data Change { at: Second, delta: Int, turn: Size }

// Falls come first, so that a booking may begin at the second that another ends.
fn Change.order(self) -> Int {
  2 * @at + if @delta > 0 { 1 } else { 0 }
}

// One link. Its changes are kept in order, since sorting them for each move would take too long.
data Lane { capacity: Int, changes: List<Change> = [] }

pub type Traffic { lanes: Map<Text, Lane>, turns: Size, from: Int }

// `fixed` has what can't be moved, and `movable` is in order of turn. Nothing counts before `from`.
pub fn Traffic.new(fixed: Map<Text, BookedLink>, movable: [Reservation], from: Int) -> Traffic {
  var lanes = Map<Text, Lane>()
  for name, link in fixed {
    lanes[name] = Lane {
      capacity: link.ledger.capacity,
      changes: changes_in(link.ledger.booked, 0, from),
    }
  }

  for position, reserved in movable {
    changes = changes_in(reserved.steps, position + 1, from)
    for name in reserved.route {
      if edit lanes.get(name) is some(lane) { lane.changes.extend(changes) }
    }
  }

  for _, edit lane in lanes { lane.changes.sort_by_int(change => change.order()) }
  Traffic { lanes, turns: movable.size + 1, from }
}

fn changes_in(steps: [Span], turn: Size, from: Int) -> List<Change> {
  var changes = List<Change>()
  for step in steps {
    if step.until <= from { continue }
    changes.push(Change { at: max(step.from, from), delta: step.amount, turn })
    changes.push(Change { at: step.until, delta: -step.amount, turn })
  }

  changes
}

// The position of the first movable booking whose plan doesn't fit beside those before it.
pub fn Traffic.first_misfit(self) -> Size? {
  var fitting: Size = @turns
  for _, lane in @lanes { fitting = lane.turns_that_fit(fitting) }
  if fitting < @turns { fitting - 1 } else { none }
}

// How many of the first turns fit together. Whenever the link is over capacity, the last of them
// are dropped until it isn't.
fn Lane.turns_that_fit(self, turns: Size) -> Size {
  var speeds = List.filled(turns, 0), fitting: Size = turns, used = 0
  for change in @changes {
    if change.turn >= fitting { continue }
    speeds[change.turn] += change.delta
    used += change.delta
    while used > @capacity and used > speeds[0] {
      fitting -= 1
      used -= speeds[fitting]
    }
  }

  fitting
}

// What's free on the route when the booking at this position has its turn.
pub fn Traffic.speeds_for(self, position: Size, route: [Text]) -> List<Span> {
  claim is_in_order(result)

  schedule.narrowest_of(route.map(name => @lanes[name].free_in(position + 1)))
}

fn Lane.free_in(self, turn: Size) -> List<Span> {
  claim is_in_order(result)

  var free = List<Span>(), from: Second = 0, amount = @capacity
  for change in @changes {
    if change.turn >= turn { continue }
    if from < change.at {
      if amount > 0 { free.push(Span { from, until: change.at, amount }) }
      from = change.at
    }

    amount -= change.delta
  }

  if from < end_of_time { free.push(Span { from, until: end_of_time, amount }) }
  free
}

// Gives the booking at this position its new steps, which have to be in order.
pub fn Traffic.move(edit self, position: Size, moved: Reservation) {
  added = changes_in(moved.steps, position + 1, @from)
  for name in moved.route { @lanes[name].replace_turn(position + 1, added) }
}

fn Lane.replace_turn(edit self, turn: Size, added: [Change]) {
  var merged = List<Change>(), next = 0
  merged.reserve(@changes.size + added.size)
  for change in @changes {
    while next < added.size and added[next].order() < change.order() {
      merged.push(added[next])
      next += 1
    }

    if change.turn != turn { merged.push(change) }
  }

  merged.extend(added[next..])
  @changes = merged
}
