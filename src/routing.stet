// The search for the route on which a transfer finishes soonest.
import ./schedule
import ./timeline { Ledger, Span }
import ./units { ByteCount, end_of_time }

pub data BookedLink { name: Text, from: Text, to: Text, ledger: Ledger }

// The quickest way to a site needn't be the best way through it, since its free times may not match
// the next link's. But a mesh has too many routes to try them all while other writers wait. So the
// more the search has done, the fewer it goes on from at each site. Even one is enough to find some
// route whenever there is one. In a hurry, it just takes the link that would be quickest by itself,
// and only times the routes that reach the destination.
table Pace | routes_per_site: Int {
  full     | Int.max_value()
  narrow   | 16
  single   | 1
  hurried  | 1
}

// `work` counts every span of every route that's tried, and alone decides whether a network is
// searched in full. Once it isn't, the spans that have really been read can cut the search short.
data Effort { work: Size = 0, reads: Size = 0, has_left_out: Bool = false }

fn Effort.pace(self) -> Pace {
  if @has_left_out and @reads > 12_000_000 { return :hurried }
  if (@has_left_out and @reads > 8_000_000) or @work > 20_000_000 { return :single }
  if @work > 5_000_000 { :narrow } else { :full }
}

// What it costs to try a route, besides reading its spans.
const work_per_route = 200

// The speeds that are free on a route are the narrowest of these two lists. A quiet link only
// changes `few`, so that a busy link's spans aren't copied again at every hop after it. No speed is
// above `peak`.
data Speeds {
  many: Frozen<List<Span>> = unlimited(),
  few: Frozen<List<Span>>? = none,
  peak: Int = Int.max_value(),
}

fn unlimited() -> Frozen<List<Span>> {
  Frozen.of([Span { from: 0, until: end_of_time, amount: Int.max_value() }])
}

// The work that's counted depends on the exact speeds, so the lists are only left apart once more
// work can make no difference to the search.
fn Speeds.through(self, free: [Span], edit effort: Effort) -> Speeds {
  if free.all(span => span.amount >= @peak) { return self }
  few = if @few is some(earlier) { schedule.narrowest(earlier, free) } else { copy free }
  if effort.pace().routes_per_site == 1 and @many.size > 32 * few.size {
    return Speeds { ..self, few: Frozen.of(few) }
  }

  effort.reads += @many.size + few.size
  peak = min(@peak, few.max_by(span => span.amount)?.amount else 0)
  Speeds { many: Frozen.of(schedule.narrowest(@many, few)), peak }
}

// When the footage would be through one more link.
fn Speeds.finish_through(self, free: [Span], windows: [Span], size: ByteCount) -> Int {
  few = @few else return finish_time(@many, free, windows, size)
  finish_time(@many, schedule.narrowest(few, free), windows, size)
}

// A route from the source, as positions in the list of links. `finish` is when the footage would
// reach its last site, which more links can only delay. That's slow to work out, and most routes
// are never followed, so until `is_timed` it's only the soonest that it could be.
data Candidate {
  route: List<Size> = [],
  finish: Int = 0,
  is_timed: Bool = false,
  speeds_before_last_link: Speeds = Speeds {},  // shared with its siblings, to save memory
}

fn Candidate.timed(
  self,
  last_link: [Span],
  windows: [Span],
  size: ByteCount,
  edit effort: Effort,
) -> Candidate {
  late_enough = windows[windows.partition_point(window => window.until < @finish)..]
  finish = @speeds_before_last_link.finish_through(last_link, late_enough, size)
  from = late_enough.first()?.from else end_of_time
  for spans in [@speeds_before_last_link.many[..], last_link, late_enough] {
    effort.reads += spans[skip_to(spans, 0, from)..].partition_point(span => span.from < finish)
  }

  Candidate { ..self, finish, is_timed: true }
}

fn is_better(a: Candidate, b: Candidate) -> Bool {
  (a.finish, a.route.size, a.route[..]) < (b.finish, b.route.size, b.route[..])
}

// Returns positions in `links`, or none if no links lead from the source to the destination.
pub fn quickest_route(
  links: [BookedLink],
  source: Str,
  destination: Str,
  windows: [Span],
  size: ByteCount,
) -> List<Size>? {
  search(links, source, destination, windows, size, Effort {})
}

// Tests begin with some effort already spent, to reach each pace on a small network.
fn search(
  links: [BookedLink],
  source: Str,
  destination: Str,
  windows: [Span],
  size: ByteCount,
  spent: Effort,
) -> List<Size>? {
  free = links.map(link => link.ledger.free())
  finish_alone = free.map(spans => finish_time(spans, unlimited(), windows, size))
  var candidates = Heap<Candidate>(), visits = Map<Text, Int>(), effort = spent
  candidates.push(Candidate {}, is_better)

  while candidates.pop(is_better) is some(best) {
    (last, pace) = (best.route.last(), effort.pace())
    site: Str = if last is some(i) { links[i].to } else { source }

    // No route of two links is left out, so a route of one may always go on to the destination.
    is_within_limit = (visits.get(site) else 0) < pace.routes_per_site
    if not is_within_limit and best.route.size > 1 {
      // One that hasn't been timed may have been too slow to matter.
      if best.is_timed { effort.has_left_out = true }
      continue
    }

    if not best.is_timed
        and last is some(i)
        and (site == destination or needs_timing(pace, links, i, visits)) {
      candidates.push(best.timed(free[i], windows, size, edit effort), is_better)
      continue
    }

    if site == destination { return best.route }
    visits.increment(site)

    speeds = match last {
      some(i) => best.speeds_before_last_link.through(free[i], edit effort)
      none => best.speeds_before_last_link
    }

    for i, link in links {
      if link.from != site or best.route.any(used => links[used].from == link.to) { continue }
      if is_within_limit {
        effort.work += work_per_route + speeds.many.size + free[i].size + windows.size
      } else if link.to != destination {
        continue
      }

      finish = if pace is :hurried { finish_alone[i] } else { max(best.finish, finish_alone[i]) }
      candidates.push(
        Candidate { route: best.route + [i], finish, speeds_before_last_link: speeds },
        is_better,
      )
    }
  }

  none
}

// Whether a route that ends with this link is timed before it's followed. Once the order in which
// work is done no longer matters, there's no need if no other route can come to the same site.
fn needs_timing(pace: Pace, links: [BookedLink], last: Size, visits: Map<Text, Int>) -> Bool {
  match pace {
    :full | :narrow => true
    :single => visits[links[last].from] > 1 or links.count(link => link.to == links[last].to) > 1
    :hurried => false
  }
}

// A route that can never finish ranks after all those that can. This agrees with
// `schedule.earliest_steps`, but builds no lists, and reads only as far as the finish.
fn finish_time(first: [Span], second: [Span], windows: [Span], size: ByteCount) -> Int {
  (many, few) = if first.size >= second.size { (first, second) } else { (second, first) }
  has_runs = many.size > 8 * few.size
  var i: Size = 0, j: Size = 0
  for window in windows {
    (i, j) = (skip_to(many, i, window.from), skip_to(few, j, window.from))
    var left: Int = size
    while i < many.size and j < few.size {
      limit = few[j]
      (start, end) = (max(limit.from, window.from), min(limit.until, window.until))

      // Most of a much longer list's spans lie wholly inside one of the other's.
      if has_runs and many[i].from >= start and limit.amount > 0 {
        for span in many[i..many.size - 1] {
          many.prefetch(i + 128)
          bytes =
            min(max(span.amount, 0), limit.amount).checked_mul(span.until - span.from) else break
          if span.until >= end or bytes >= left { break }
          left -= bytes
          i += 1
        }
      }

      span = many[i]
      (from, until) = (max(span.from, start), min(span.until, end))
      speed = max(min(span.amount, limit.amount), 0)
      if speed.checked_mul(max(until - from, 0)) is some(bytes) and bytes < left {
        left -= bytes
      } else {
        return from + left.ceil_div(speed)
      }

      if until == window.until { break }

      // A branch here couldn't be predicted.
      i += Int(span.until == until)
      j += Int(limit.until == until)
    }
  }

  Int.max_value()
}

// The position of the first span, from `start` on, that lasts beyond this second. It's usually one
// of the next two.
fn skip_to(spans: [Span], start: Size, second: Int) -> Size {
  if start == spans.size or spans[start].until > second { return start }
  if start + 1 == spans.size or spans[start + 1].until > second { return start + 1 }
  start + spans[start..].partition_point(span => span.until <= second)
}
