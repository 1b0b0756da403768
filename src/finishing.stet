// When footage would finish along a route, worked out quickly enough for the search to ask it of
// thousands of them.
import ./schedule { prefetch_distance }
import ./search_budget { Effort }
import ./timeline { Span }
import ./units { ByteCount, end_of_time }

// Keeping two lists apart makes each later timing combine them again, so it only pays if one is
// this many times as long as the other.
const min_ratio_to_keep_apart = 32

// Reading a run of spans in a loop of its own only pays if runs are this long on average.
const min_run_length = 8

// The speeds that are free on a route are the narrowest of these two lists. A quiet link only
// changes `few`, so that a busy link's spans aren't copied again at every hop after it. No speed is
// above `peak`.
pub type Speeds { many: Frozen<List<Span>>, few: Frozen<List<Span>>? = none, peak: Int }

// The speeds of a route that has no links yet.
pub fn Speeds.unlimited() -> Speeds { Speeds { many: Frozen.of(no_limit), peak: Int.max_value() } }

pub const no_limit: List<Span> = [Span { from: 0, until: end_of_time, amount: Int.max_value() }]

// The search counts these as work.
pub fn Speeds.span_count(self) -> Size { @many.size }

// The speeds through one more link. Leaving the lists apart changes `span_count`, so that's only
// done once more work can make no difference to the search.
pub fn Speeds.through(self, free: [Span], edit effort: Effort) -> Speeds {
  if free.all(span => span.amount >= @peak) { return self }
  few = if @few is some(earlier) { schedule.narrowest(earlier, free) } else { copy free }
  if not effort.does_work_matter() and @many.size > min_ratio_to_keep_apart * few.size {
    return Speeds { ..self, few: Frozen.of(few) }
  }

  effort.reads += @many.size + few.size
  peak = min(@peak, few.max_by(span => span.amount)?.amount else 0)
  Speeds { many: Frozen.of(schedule.narrowest(@many, few)), peak }
}

// When the footage would be through one more link.
pub fn Speeds.finish_through(
  self,
  free: [Span],
  windows: [Span],
  size: ByteCount,
  edit effort: Effort,
) -> Int {
  finish = match @few {
    some(few) => finish_time(@many, schedule.narrowest(few, free), windows, size)
    none => finish_time(@many, free, windows, size)
  }

  from = windows.first()?.from else end_of_time
  for spans in [@many[..], free, windows] {
    effort.reads += spans[skip_to(spans, 0, from)..].partition_point(span => span.from < finish)
  }

  finish
}

// When the footage would be through one link, if nothing else slowed it.
pub fn finish_alone(free: [Span], windows: [Span], size: ByteCount) -> Int {
  finish_time(free, no_limit, windows, size)
}

// A route that can never finish ranks after all those that can. This agrees with
// `schedule.earliest_steps`, but builds no lists, and reads only as far as the finish.
fn finish_time(first: [Span], second: [Span], windows: [Span], size: ByteCount) -> Int {
  (many, few) = if first.size >= second.size { (first, second) } else { (second, first) }
  has_runs = many.size > min_run_length * few.size
  var i: Size = 0, j: Size = 0
  for window in windows {
    (i, j) = (skip_to(many, i, window.from), skip_to(few, j, window.from))
    var left: Int = size
    while i < many.size and j < few.size {
      limit = few[j]
      (start, end) = (max(limit.from, window.from), min(limit.until, window.until))

      // Most of a much longer list's spans lie wholly inside one of the other's.
      if has_runs and many[i].from >= start and limit.amount > 0 {
        for span in many[i..many.size - 1] {
          many.prefetch(i + prefetch_distance)
          bytes =
            min(max(span.amount, 0), limit.amount).checked_mul(span.until - span.from) else break
          if span.until >= end or bytes >= left { break }
          left -= bytes
          i += 1
        }
      }

      span = many[i]
      (from, until) = (max(span.from, start), min(span.until, end))
      speed = max(min(span.amount, limit.amount), 0)
      if speed.checked_mul(max(until - from, 0)) is some(bytes) and bytes < left {
        left -= bytes
      } else {
        return from + left.ceil_div(speed)
      }

      if until == window.until { break }

      // A branch here couldn't be predicted.
      i += Int(span.until == until)
      j += Int(limit.until == until)
    }
  }

  Int.max_value()
}

// The position of the first span, from `start` on, that lasts beyond this second. It's usually one
// of the next two.
fn skip_to(spans: [Span], start: Size, second: Int) -> Size {
  if start == spans.size or spans[start].until > second { return start }
  if start + 1 == spans.size or spans[start + 1].until > second { return start + 1 }
  start + spans[start..].partition_point(span => span.until <= second)
}
