// The search for the route on which a transfer finishes soonest.
import ./schedule
import ./timeline { Ledger, Span }
import ./units { ByteCount, end_of_time }

pub data BookedLink { name: Text, from: Text, to: Text, ledger: Ledger }

// The quickest way to a site needn't be the best way through it, since its free times may not match
// the next link's. But a mesh has too many routes to try them all while other writers wait. So the
// more work the search has done, the fewer it goes on from at each site. Even one is enough to find
// some route whenever there is one. Work is counted in spans read, at about 5 ns each.
table routes_per_site(work: Size) -> Int {
  0..=5_000_000          => Int.max_value()
  5_000_001..=20_000_000 => 16
  else                   => 1
}

// What it costs to try a route, besides reading its spans.
const work_per_route = 200

// The speeds that are free on a route are the narrowest of these two lists. A quiet link only
// changes `few`, so that a busy link's spans aren't copied again at every hop after it. No speed is
// above `peak`.
data Speeds {
  many: Frozen<List<Span>> = unlimited(),
  few: Frozen<List<Span>>? = none,
  peak: Int = Int.max_value(),
}

fn unlimited() -> Frozen<List<Span>> {
  Frozen.of([Span { from: 0, until: end_of_time, amount: Int.max_value() }])
}

// The work that's counted depends on the exact speeds, so the lists are only left apart once more
// work can make no difference to the search.
fn Speeds.through(self, free: [Span], work: Size) -> Speeds {
  if free.all(span => span.amount >= @peak) { return self }
  few = if @few is some(earlier) { schedule.narrowest(earlier, free) } else { copy free }
  if routes_per_site(work) == 1 and @many.size > 32 * few.size {
    return Speeds { ..self, few: Frozen.of(few) }
  }

  peak = min(@peak, few.max_by(span => span.amount)?.amount else 0)
  Speeds { many: Frozen.of(schedule.narrowest(@many, few)), peak }
}

// When the footage would be through one more link.
fn Speeds.finish_through(self, free: [Span], windows: [Span], size: ByteCount) -> Int {
  few = @few else return finish_time(@many, free, windows, size)
  finish_time(@many, schedule.narrowest(few, free), windows, size)
}

// A route from the source, as positions in the list of links. `finish` is when the footage would
// reach its last site, which more links can only delay. That's slow to work out, and most routes
// are never followed, so until `is_timed` it's only the soonest that it could be.
data Candidate {
  route: List<Size> = [],
  finish: Int = 0,
  is_timed: Bool = false,
  speeds_before_last_link: Speeds = Speeds {},  // shared with its siblings, to save memory
}

fn Candidate.timed(self, last_link: [Span], windows: [Span], size: ByteCount) -> Candidate {
  late_enough = windows[windows.partition_point(window => window.until < @finish)..]
  finish = @speeds_before_last_link.finish_through(last_link, late_enough, size)
  Candidate { ..self, finish, is_timed: true }
}

fn is_better(a: Candidate, b: Candidate) -> Bool {
  (a.finish, a.route.size, a.route[..]) < (b.finish, b.route.size, b.route[..])
}

// Returns positions in `links`, or none if no links lead from the source to the destination.
pub fn quickest_route(
  links: [BookedLink],
  source: Str,
  destination: Str,
  windows: [Span],
  size: ByteCount,
) -> List<Size>? {
  free = links.map(link => link.ledger.free())
  finish_alone = free.map(spans => finish_time(spans, unlimited(), windows, size))
  var candidates = Heap<Candidate>(), visits = Map<Text, Int>(), work = 0
  candidates.push(Candidate {}, is_better)

  while candidates.pop(is_better) is some(best) {
    last = best.route.last()
    site: Str = if last is some(i) { links[i].to } else { source }

    // No route of two links is left out, so a route of one may always go on to the destination.
    is_within_limit = (visits.get(site) else 0) < routes_per_site(work)
    if not is_within_limit and best.route.size > 1 { continue }

    if not best.is_timed and last is some(i) {
      candidates.push(best.timed(free[i], windows, size), is_better)
      continue
    }

    if site == destination { return best.route }
    visits.increment(site)

    speeds = match last {
      some(i) => best.speeds_before_last_link.through(free[i], work)
      none => best.speeds_before_last_link
    }

    for i, link in links {
      if link.from != site or best.route.any(used => links[used].from == link.to) { continue }
      if is_within_limit {
        work += work_per_route + speeds.many.size + free[i].size + windows.size
      } else if link.to != destination {
        continue
      }

      finish = max(best.finish, finish_alone[i])
      candidates.push(
        Candidate { route: best.route + [i], finish, speeds_before_last_link: speeds },
        is_better,
      )
    }
  }

  none
}

// A route that can never finish ranks after all those that can. This agrees with
// `schedule.earliest_steps`, but builds no lists, and reads only as far as the finish.
fn finish_time(first: [Span], second: [Span], windows: [Span], size: ByteCount) -> Int {
  (many, few) = if first.size >= second.size { (first, second) } else { (second, first) }

  // Lists of like sizes are merged without a branch, as it couldn't be predicted.
  has_runs = many.size > 8 * few.size
  var i: Size = 0, j: Size = 0
  for window in windows {
    (i, j) = (skip_to(many, i, window.from), skip_to(few, j, window.from))
    var left: Int = size
    while i < many.size and j < few.size {
      limit = few[j]
      (start, end) = (max(limit.from, window.from), min(limit.until, window.until))
      loop {
        span = many[i]
        (from, until) = (max(span.from, start), min(span.until, end))
        speed = max(min(span.amount, limit.amount), 0)
        if speed.checked_mul(max(until - from, 0)) is some(bytes) and bytes < left {
          left -= bytes
        } else {
          return from + left.ceil_div(speed)
        }

        if not has_runs or span.until >= end or i + 1 == many.size { break }
        i += 1
      }

      reached = min(many[i].until, end)
      if reached == window.until { break }
      i += Int(many[i].until == reached)
      j += Int(limit.until == reached)
    }
  }

  Int.max_value()
}

// The position of the first span, from `start` on, that lasts beyond this second. It's usually one
// of the next two.
fn skip_to(spans: [Span], start: Size, second: Int) -> Size {
  if start == spans.size or spans[start].until > second { return start }
  if start + 1 == spans.size or spans[start + 1].until > second { return start + 1 }
  start + spans[start..].partition_point(span => span.until <= second)
}
