// The search for the route on which a transfer finishes soonest.
import ./finishing { Speeds }
import ./search_budget { Effort, Pace }
import ./timeline { Ledger, Span }
import ./units { ByteCount }

pub data BookedLink { name: Text, from: Text, to: Text, ledger: Ledger }

// A route from the source, as positions in the list of links. `finish` is when the footage would
// reach its last site, which more links can only delay. That's slow to work out, and most routes
// are never followed, so until `is_timed` it's only the soonest that it could be.
data Candidate {
  route: List<Size> = [],
  finish: Int = 0,
  is_timed: Bool = false,
  speeds_before_last_link: Speeds = Speeds.unlimited(),  // shared with its siblings, to save memory
}

fn Candidate.timed(
  self,
  last_link: [Span],
  windows: [Span],
  size: ByteCount,
  edit effort: Effort,
) -> Candidate {
  late_enough = windows[windows.partition_point(window => window.until < @finish)..]
  finish = @speeds_before_last_link.finish_through(last_link, late_enough, size, edit effort)
  Candidate { ..self, finish, is_timed: true }
}

fn is_better(a: Candidate, b: Candidate) -> Bool {
  (a.finish, a.route.size, a.route[..]) < (b.finish, b.route.size, b.route[..])
}

// Returns positions in `links`, or none if no links lead from the source to the destination.
pub fn quickest_route(
  links: [BookedLink],
  source: Str,
  destination: Str,
  windows: [Span],
  size: ByteCount,
) -> List<Size>? {
  search(links, source, destination, windows, size, Effort {})
}

// Tests begin with some effort already spent, to reach each pace on a small network.
fn search(
  links: [BookedLink],
  source: Str,
  destination: Str,
  windows: [Span],
  size: ByteCount,
  spent: Effort,
) -> List<Size>? {
  free = links.map(link => link.ledger.free())
  finish_alone = free.map(spans => finishing.finish_alone(spans, windows, size))
  var candidates = Heap<Candidate>(), visits = Map<Text, Int>(), effort = spent
  candidates.push(Candidate {}, is_better)

  while candidates.pop(is_better) is some(best) {
    (last, pace) = (best.route.last(), effort.pace())
    site: Str = if last is some(i) { links[i].to } else { source }

    // No route of two links is left out, so a route of one may always go on to the destination.
    is_within_limit = (visits.get(site) else 0) < pace.routes_per_site
    if not is_within_limit and best.route.size > 1 {
      // One that hasn't been timed may have been too slow to matter.
      if best.is_timed { effort.has_left_out = true }
      continue
    }

    if not best.is_timed
        and last is some(i)
        and (site == destination or needs_timing(pace, links, i, visits)) {
      candidates.push(best.timed(free[i], windows, size, edit effort), is_better)
      continue
    }

    if site == destination { return best.route }
    visits.increment(site)

    speeds = match last {
      some(i) => best.speeds_before_last_link.through(free[i], edit effort)
      none => best.speeds_before_last_link
    }

    for i, link in links {
      if link.from != site or best.route.any(used => links[used].from == link.to) { continue }
      if is_within_limit {
        effort.count_route(speeds.span_count() + free[i].size + windows.size)
      } else if link.to != destination {
        continue
      }

      finish = if pace is :hurried { finish_alone[i] } else { max(best.finish, finish_alone[i]) }
      candidates.push(
        Candidate { route: best.route + [i], finish, speeds_before_last_link: speeds },
        is_better,
      )
    }
  }

  none
}

// Whether a route that ends with this link is timed before it's followed. Once the order in which
// work is done no longer matters, there's no need if no other route can come to the same site.
fn needs_timing(pace: Pace, links: [BookedLink], last: Size, visits: Map<Text, Int>) -> Bool {
  match pace {
    :full | :narrow => true
    :single => visits[links[last].from] > 1 or links.count(link => link.to == links[last].to) > 1
    :hurried => false
  }
}
