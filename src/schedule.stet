// The stepped schedule of speeds along one route. A transfer takes all the speed that earlier
// bookings have left, from the first second at which the disk can keep its footage for long enough.
import ./timeline { Ledger, Span, is_in_order, total_at }
import ./units { ByteCount, Second, end_of_time }

// `backup_seconds` is how long the footage stays on the disk once it has all arrived.
pub data Job { size: ByteCount, ready: Second, backup_seconds: Size }

// The speeds multiplied by their durations.
pub spec fn bytes_moved(steps: [Span]) -> Int {
  steps.sum(step => step.amount * (step.until - step.from))
}

// The span's amount is free for as long as it lasts.
pub spec fn fits(span: Span, ledger: Ledger) -> Bool {
  every second in span.from..span.until { span.amount <= ledger.free_at(second) }
}

pub spec fn is_inside(inner: Span, outer: Span) -> Bool {
  outer.from <= inner.from and inner.until <= outer.until and inner.amount <= outer.amount
}

// The periods within which a transfer can start and finish. The disk has room for all of the
// footage throughout each one, and for the length of the backups after it.
pub fn disk_windows(disk: Ledger, job: Job) -> List<Span> {
  claim every window in result {
    job.ready <= window.from and window.until + job.backup_seconds <= end_of_time
  }

  claim every window in result {
    every second in window.from..window.until + job.backup_seconds {
      job.size <= disk.free_at(second)
    }
  }

  var roomy = List<Span>()
  for span in disk.free() {
    invariant every each in roomy { each.amount == job.size and fits(each, disk) }

    if span.amount >= job.size { push_joined(edit roomy, Span { ..span, amount: job.size }) }
  }

  var windows = List<Span>()
  for span in roomy {
    (from, until) = (max(span.from, job.ready), span.until - job.backup_seconds)
    if from < until { windows.push(Span { ..span, from, until }) }
  }

  windows
}

// A busy link's spans don't fit in the cache. A loop over them asks for the one that's this far
// ahead, which is a few kilobytes, so that it has arrived by the time it's read.
pub const prefetch_distance = 128

// The speeds that are free on a route, given those of two parts of it. Times at which either has
// nothing free are left out.
pub fn narrowest(first: [Span], second: [Span]) -> List<Span> {
  claim if is_in_order(first) and is_in_order(second) { is_in_order(result) }
  claim every ledger: Ledger {
    if (every span in first { fits(span, ledger) })
        or (every span in second { fits(span, ledger) }) {
      every span in result { fits(span, ledger) }
    }
  }

  var speeds = List<Span>(), i = 0, j = 0
  while i < first.size and j < second.size {
    invariant if is_in_order(first) and is_in_order(second) and i < first.size and j < second.size {
      every span in speeds { span.until <= max(first[i].from, second[j].from) }
    }

    (a, b) = (first[i], second[j])
    (from, until, amount) = (max(a.from, b.from), min(a.until, b.until), min(a.amount, b.amount))
    if from < until and amount > 0 { push_joined(edit speeds, Span { from, until, amount }) }
    if a.until <= b.until {
      // Keep the prefetch inside this branch. With only the two additions, the `if` compiles to
      // code that has no branch to predict, which takes twice as long if `first` is far the longer
      // list.
      first.prefetch(i + prefetch_distance)
      i += 1
    } else {
      j += 1
    }
  }

  speeds
}

// The speeds that are free on a route, given those of each of its links.
pub fn narrowest_of(links: [List<Span>]) -> List<Span> {
  require links.size > 0
  decreases links.size
  claim if every free in links { is_in_order(free) } { is_in_order(result) }
  claim every ledger: Ledger {
    if any free in links {
      every span in free { fits(span, ledger) }
    } {
      every span in result { fits(span, ledger) }
    }
  }

  if links.size == 1 { return links[0] }

  // Each part gets about half of the spans, so a busy link's aren't copied once for every hop.
  half = links.sum(free => free.size) / 2
  var middle = 1, spans: Int = links[0].size
  while middle < links.size - 1 and spans + links[middle].size <= half {
    spans += links[middle].size
    middle += 1
  }

  // allow(deep-input): it goes no deeper than a route is long, and a lab has at most 200 links.
  narrowest(narrowest_of(links[..middle]), narrowest_of(links[middle..]))
}

// Makes one step of those that meet at the same speed.
pub fn joined(steps: [Span]) -> List<Span> {
  claim bytes_moved(result) == bytes_moved(steps)
  claim every second: Int { total_at(result, second) == total_at(steps, second) }
  claim (result.size > 0) == (steps.size > 0)
  claim if steps.size > 0 {
    result[0].from == steps[0].from and result[result.size - 1].until == steps[steps.size - 1].until
  }

  claim every step in result {
    (any first in steps { first.from == step.from and first.amount == step.amount })
      and any last in steps { last.until == step.until }
  }

  var fewer = List<Span>()
  for step in steps { push_joined(edit fewer, step) }
  fewer
}

// Adds a span, or lengthens the last one if the new one just continues it.
fn push_joined(edit spans: List<Span>, span: Span) {
  if spans.last() is some(last) and last.until == span.from and last.amount == span.amount {
    spans[spans.size - 1] = Span { ..span, from: last.from }
  } else {
    spans.push(span)
  }
}

// The steps move all of the footage, one after another, inside the window and the free speeds.
pub spec fn is_schedule(steps: [Span], speeds: [Span], window: Span, size: Int) -> Bool {
  steps.size > 0
    and bytes_moved(steps) >= size
    and (if is_in_order(speeds) { is_in_order(steps) } else { true })
    and (every step in steps {
      window.from <= step.from and step.until <= window.until and step.amount > 0
    })
    and (every step in steps {
      any speed in speeds { is_inside(step, speed) }
    })
}

// The steps in the first window that's long enough. A later window can't finish any sooner.
pub fn earliest_steps(speeds: [Span], windows: [Span], size: ByteCount) -> List<Span>? {
  claim if result is some(steps) {
    any window in windows { is_schedule(steps, speeds, window, size) }
  }

  for window in windows {
    if steps_within(speeds, window, size) is some(steps) { return steps }
  }

  none
}

fn steps_within(speeds: [Span], window: Span, size: ByteCount) -> List<Span>? {
  claim if result is some(steps) { is_schedule(steps, speeds, window, size) }

  var steps = List<Span>(), left: Int = size
  for i in speeds.partition_point(speed => speed.until <= window.from)..speeds.size {
    invariant left > 0 and bytes_moved(steps) + left == size
    invariant if is_in_order(speeds) { is_in_order(steps) }
    invariant if is_in_order(speeds) and i < speeds.size {
      every step in steps { step.until <= speeds[i].from }
    }

    invariant every step in steps {
      window.from <= step.from and step.until <= window.until and step.amount > 0
    }

    invariant every step in steps {
      any each in speeds { is_inside(step, each) }
    }

    speed = speeds[i]
    (from, until) = (max(speed.from, window.from), min(speed.until, window.until))
    if from >= until { break }
    if speed.amount <= 0 { continue }

    // Dividing first keeps a fast link that's free for centuries from overflowing the product.
    seconds_needed = left.ceil_div(speed.amount)
    if seconds_needed <= until - from {
      steps.push(Span { ..speed, from, until: from + seconds_needed })
      return steps
    }

    steps.push(Span { ..speed, from, until })
    left -= speed.amount * (until - from)
  }

  none
}
