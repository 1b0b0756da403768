// The new plan of a booking that has to give way. It stays on its route, keeps its past, and sends
// what's left of its footage as early as it can.
import ./booking { Reservation }
import ./promises
import ./schedule { Job, bytes_moved }
import ./timeline { Ledger, Span, is_in_order, total_at }
import ./units { ByteCount, Second }

// Plans are in whole seconds, so this is the first that one can still use.
pub fn next_second(now: Moment) -> Int { now.round_up(1s).seconds() }

// `speeds` is what's free on its route, and `disk` has every other booking's space. Returns none if
// it can't have room and meet its deadline.
pub fn replan(was: Reservation, speeds: [Span], disk: Ledger, now: Moment) -> Reservation? {
  require next_second(now) < was.completion()
  proved require is_in_order(speeds)
  claim if result is some(moved) { promises.is_good_move(was, moved, now) }
  claim was.hold.until >= was.completion()
  claim if result is some(moved) {
    every second in moved.hold.from..moved.hold.until { moved.hold.amount <= disk.free_at(second) }
  }

  if not is_sound(was) { panic("a stored plan is broken") }
  size = was.transfer.size
  backup_seconds = was.hold.until - was.completion()
  resume: Second = max(next_second(now), was.start())
  past = steps_before(was.steps, resume)
  sent = past.sum(step => step.amount * (step.until - step.from))
  left = ByteCount.of(size - sent) else panic("a plan goes on after its footage has been sent")

  var windows = schedule.disk_windows(disk, Job { size, ready: was.start(), backup_seconds })
  if was.start() < resume { windows = continuing(windows, was.start(), resume) }
  rest = try schedule.earliest_steps(speeds, windows, left)
  completion = rest[rest.size - 1].until
  if completion > was.transfer.deadline.seconds() { return none }

  prove every step in rest { resume <= step.from and step.amount > 0 }
  prove every step in rest { rest[0].from <= step.from and step.until <= completion }
  prove every second in 0..resume { total_at(rest, second) == 0 }
  prove bytes_moved(past + rest) >= size
  steps = schedule.joined(past + rest)
  prove every step in steps {
    step.amount > 0 and steps[0].from <= step.from and step.until <= completion
  }

  prove every second in 0..resume { total_at(steps, second) == total_at(was.steps, second) }
  hold = Span { from: steps[0].from, until: completion + backup_seconds, amount: size }
  Reservation { ..was, steps, hold }
}

// Every plan that was saved is like this, but a proof starts from any stored rows.
fn is_sound(reserved: Reservation) -> Bool {
  promises.covers_size(reserved)
    and promises.is_in_time(reserved)
    and reserved.hold.until >= reserved.completion()
}

// The steps, or the parts of them, that come before this second.
fn steps_before(steps: [Span], second: Second) -> List<Span> {
  claim every at: Int {
    total_at(result, at) == if at < second { total_at(steps, at) } else { 0 }
  }

  claim every part in result {
    part.until <= second
      and any step in steps { step.from == part.from and step.amount == part.amount }
  }

  claim if steps.size > 0 and steps[0].from < second {
    result.size > 0 and result[0].from == steps[0].from
  }

  var past = List<Span>()
  for step in steps {
    if step.from < second { past.push(Span { ..step, until: min(step.until, second) }) }
  }

  past
}

// Footage that has begun to arrive stays on the disk, so it can't wait for a later window.
fn continuing(windows: [Span], start: Second, resume: Second) -> List<Span> {
  claim every window in result {
    window.from == resume
      and any each in windows { each.from <= start and each.until == window.until }
  }

  window = windows.first_where(each => each.from <= start and resume < each.until) else return []
  [Span { ..window, from: resume }]
}
