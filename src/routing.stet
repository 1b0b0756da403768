// The search for the route on which a transfer finishes soonest.
import ./schedule
import ./timeline { Ledger, Span }
import ./units { ByteCount, end_of_time }

pub data BookedLink { name: Text, from: Text, to: Text, ledger: Ledger }

// The quickest way to a site needn't be the best way through it, since its free times may not match
// the next link's. But a mesh has too many routes to try them all while other writers wait. So the
// more work the search has done, the fewer it goes on from at each site. Even one is enough to find
// some route whenever there is one. Work is counted in spans read, at about 5 ns each.
table routes_per_site(work: Size) -> Int {
  0..=5_000_000          => Int.max_value()
  5_000_001..=20_000_000 => 16
  else                   => 1
}

// What it costs to try a route, besides reading its spans.
const work_per_route = 200

// The speeds that are free on a route are the narrowest of these two lists. A quiet link only
// changes `few`, so that a busy link's spans aren't copied again at every hop after it. No speed is
// above `peak`.
data Speeds {
  many: Frozen<List<Span>> = unlimited(),
  few: Frozen<List<Span>> = unlimited(),
  peak: Int = Int.max_value(),
}

fn unlimited() -> Frozen<List<Span>> {
  Frozen.of([Span { from: 0, until: end_of_time, amount: Int.max_value() }])
}

// The work that's counted depends on the exact speeds, so the lists are only left apart once more
// work can make no difference to the search.
fn Speeds.through(self, free: [Span], work: Size) -> Speeds {
  if free.all(span => span.amount >= @peak) { return self }
  few = schedule.narrowest(@few, free)
  if routes_per_site(work) == 1 and @many.size > 32 * few.size {
    return Speeds { ..self, few: Frozen.of(few) }
  }

  many = schedule.narrowest(@many, few)
  peak = many.max_by(span => span.amount)?.amount else 0
  Speeds { many: Frozen.of(many), peak }
}

// A route from the source, as positions in the list of links.
data Candidate {
  route: List<Size>,
  finish: Int,  // when the footage would reach its last site, which more links can only delay
  speeds_before_last_link: Speeds,  // shared with its siblings, to save memory
}

fn is_better(a: Candidate, b: Candidate) -> Bool {
  (a.finish, a.route.size, a.route[..]) < (b.finish, b.route.size, b.route[..])
}

// Returns positions in `links`, or none if no links lead from the source to the destination.
pub fn quickest_route(
  links: [BookedLink],
  source: Str,
  destination: Str,
  windows: [Span],
  size: ByteCount,
) -> List<Size>? {
  free = links.map(link => link.ledger.free())
  var candidates = Heap<Candidate>(), visits = Map<Text, Int>(), work = 0
  candidates.push(Candidate { route: [], finish: 0, speeds_before_last_link: Speeds {} }, is_better)

  while candidates.pop(is_better) is some(best) {
    last = best.route.last()
    site: Str = if last is some(i) { links[i].to } else { source }
    if site == destination { return best.route }

    // No route of two links is left out, so a route of one may always go on to the destination.
    is_within_limit = (visits.get(site) else 0) < routes_per_site(work)
    if not is_within_limit and best.route.size > 1 { continue }
    visits.increment(site)

    speeds = match last {
      some(i) => best.speeds_before_last_link.through(free[i], work)
      none => best.speeds_before_last_link
    }

    for i, link in links {
      if link.from != site or best.route.any(used => links[used].from == link.to) { continue }
      if is_within_limit {
        work += work_per_route + speeds.many.size + free[i].size + windows.size
      } else if link.to != destination {
        continue
      }

      finish = finish_time(speeds.many, schedule.narrowest(speeds.few, free[i]), windows, size)
      candidates.push(
        Candidate { route: best.route + [i], finish, speeds_before_last_link: speeds },
        is_better,
      )
    }
  }

  none
}

// A route that can never finish ranks after all those that can. This agrees with
// `schedule.earliest_steps`, but builds no lists, and reads only as far as the finish.
fn finish_time(first: [Span], second: [Span], windows: [Span], size: ByteCount) -> Int {
  for window in windows {
    var left: Int = size, i = first.partition_point(span => span.until <= window.from)
    for limit in second[second.partition_point(span => span.until <= window.from)..] {
      (start, end) = (max(limit.from, window.from), min(limit.until, window.until))
      if start >= end { break }
      while i < first.size and first[i].from < end {
        span = first[i]
        (from, until) = (max(span.from, start), min(span.until, end))
        speed = min(span.amount, limit.amount)
        if from < until and speed > 0 {
          moved = speed.checked_mul(until - from)
          if moved is some(bytes) and bytes < left {
            left -= bytes
          } else {
            return from + left.ceil_div(speed)
          }
        }

        if span.until > end { break }
        i += 1
      }
    }
  }

  Int.max_value()
}
