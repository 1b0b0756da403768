// How much of a link or a disk is free at each second. The two are booked in the same way: an
// amount is bytes per second on a link, and bytes on a disk.
import ./units { Second, end_of_time }

// An amount that lasts from one second up to, but not including, another.
pub data Span { from: Second, until: Second, amount: Int } where from < until

pub fn any_overlap(first: [Span], second: [Span]) -> Bool {
  first.any(a => second.any(b => a.from < b.until and b.from < a.until))
}

// What the spans add up to at one second.
pub spec fn total_at(spans: [Span], second: Int) -> Int {
  spans.sum(span => if span.from <= second < span.until { span.amount } else { 0 })
}

// Each span ends before any later one in the list begins.
pub spec fn is_in_order(spans: [Span]) -> Bool {
  every j in 0..spans.size {
    every i in 0..j { spans[i].until <= spans[j].from }
  }
}

// One link or disk, and what's booked on it. The spans may overlap, and be in any order.
pub data Ledger { capacity: Int, booked: List<Span> = [] }

pub spec fn Ledger.free_at(self, second: Int) -> Int { @capacity - total_at(@booked, second) }

// Divides all of time into spans of what's free, which is negative where too much is booked.
pub fn Ledger.free(self) -> List<Span> {
  claim is_in_order(result)
  claim every span in result {
    every second in span.from..span.until { span.amount == @free_at(second) }
  }

  claim every second in 0..end_of_time {
    any span in result { span.from <= second < span.until }
  }

  changes = changes_in(@booked)
  var free = List<Span>(), from: Second = 0, used = 0
  for done, change in changes {
    invariant used == changes[..done].sum(each => each.delta)
    invariant every i in 0..done { changes[i].at <= from }
    invariant is_in_order(free) and every span in free { span.until <= from }

    invariant every second in 0..from {
      any span in free { span.from <= second < span.until }
    }

    if from < change.at {
      prove every second in from..change.at { net_change(changes, second) == used }

      free.push(Span { from, until: change.at, amount: @capacity - used })
      from = change.at
    }

    used += change.delta
  }

  if from < end_of_time {
    free.push(Span { from, until: end_of_time, amount: @capacity - used })
  }

  free
}

// The times at which more is booked than there's room for.
pub fn Ledger.shortages(self) -> List<Span> {
  claim every second in 0..end_of_time {
    (@free_at(second) < 0) == any span in result { span.from <= second < span.until }
  }

  @free().filter(span => span.amount < 0)
}

// A rise or a fall in what's booked.
data Change { at: Second, delta: Int }

spec fn net_change(changes: [Change], second: Int) -> Int {
  changes.sum(change => if change.at <= second { change.delta } else { 0 })
}

fn changes_in(spans: [Span]) -> List<Change> {
  claim every j in 0..result.size {
    every i in 0..j { result[i].at <= result[j].at }
  }

  claim every second: Int { net_change(result, second) == total_at(spans, second) }

  var changes = List<Change>()
  for span in spans {
    changes.push(Change { at: span.from, delta: span.amount })
    changes.push(Change { at: span.until, delta: -span.amount })
  }

  changes.sort_by_int(change => change.at)
  changes
}
