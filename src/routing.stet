// The search for the route on which a transfer finishes soonest. It always goes on from the route
// that could finish first, and a further link can only delay one, so the first to reach the
// destination is the best of those that weren't left out.
import ./finishing { Speeds }
import ./search_budget { Effort }
import ./timeline { Ledger, Span }
import ./units { ByteCount }

pub data BookedLink { name: Text, from: Text, to: Text, ledger: Ledger }

// Returns positions in `links`, or none if no links lead from the source to the destination.
pub fn quickest_route(
  links: [BookedLink],
  source: Str,
  destination: Str,
  windows: [Span],
  size: ByteCount,
) -> List<Size>? {
  var search = Search {}
  search.run(Query(links, source, destination, windows, size))
}

// What the search is asked. `free` and `finish_alone` are for each link by itself.
type Query {
  links: [BookedLink],
  source: Str,
  destination: Str,
  windows: [Span],
  size: ByteCount,
  free: List<List<Span>>,
  finish_alone: List<Int>,
}

fn Query.new(
  links: [BookedLink],
  source: Str,
  destination: Str,
  windows: [Span],
  size: ByteCount,
) -> Query {
  free = links.map(link => link.ledger.free())
  finish_alone = free.map(spans => finishing.finish_alone(spans, windows, size))
  Query { links, source, destination, windows, size, free, finish_alone }
}

fn Query.site_after(self, route: [Size]) -> Str {
  if route.last() is some(i) { @links[i].to } else { @source }
}

// When the footage would reach a route's last site. That's slow to work out, and most routes are
// never followed, so each waits its turn with a time that it can't beat.
type Finish = exactly(Int) | no_sooner_than(Int)

fn Finish.second(self) -> Int {
  match self {
    :exactly(second) | :no_sooner_than(second) => second
  }
}

// A route from the source, as positions in the list of links.
data Candidate {
  route: List<Size>,
  finish: Finish,
  speeds_before_last_link: Speeds,  // shared with its siblings, to save memory
}

fn is_better(a: Candidate, b: Candidate) -> Bool {
  (a.finish.second(), a.route.size, a.route[..]) < (b.finish.second(), b.route.size, b.route[..])
}

// Where a route may go next.
type Onward = anywhere | to_destination | nowhere

// A site is full once the search has gone on from as many routes there as its pace allows. Even
// then, no route of two links is ever left out.
table onward_from(is_site_full: Bool, links_so_far: Size) -> Onward {
  false | _     => :anywhere
  true  | 0..=1 => :to_destination
  true  | _     => :nowhere
}

// `visits` counts the routes that have gone on from each site.
type Search {
  candidates: Heap<Candidate> = Heap(),
  visits: Map<Text, Int> = Map(),
  effort: Effort = Effort {},
}

fn Search.run(edit self, query: Query) -> List<Size>? {
  @add(Candidate {
    route: [],
    finish: :no_sooner_than(0),
    speeds_before_last_link: Speeds.unlimited(),
  })

  while @candidates.pop(is_better) is some(best) {
    site = query.site_after(best.route)
    is_site_full = (@visits.get(site) else 0) >= @effort.pace().routes_per_site
    onward = onward_from(is_site_full, best.route.size)
    is_timed = best.finish is :exactly(_)
    if onward is :nowhere {
      // One that hasn't been timed may have been too slow to matter.
      if is_timed { @effort.has_left_out = true }
    } else if not is_timed and best.route.last() is some(last) and @needs_timing(query, last) {
      @add_timed(query, best, last)
    } else if site == query.destination {
      return best.route
    } else {
      @follow(query, best, onward)
    }
  }

  none
}

fn Search.add(edit self, take candidate: Candidate) { @candidates.push(candidate, is_better) }

// Whether a route that ends with this link is timed before it's taken or followed. At the single
// pace, there's no need if no other route can come to the same site.
fn Search.needs_timing(self, query: Query, last: Size) -> Bool {
  BookedLink { from, to, .. } = query.links[last]
  if to == query.destination { return true }
  match @effort.pace() {
    :full | :narrow => true
    :single => @visits[from] > 1 or query.links.count(link => link.to == to) > 1
    :hurried => false
  }
}

// Has the route wait its turn again, with its exact finish.
fn Search.add_timed(edit self, query: Query, take candidate: Candidate, last: Size) {
  soonest = candidate.finish.second()
  windows = query.windows[query.windows.partition_point(window => window.until < soonest)..]
  speeds = candidate.speeds_before_last_link
  finish = speeds.finish_through(query.free[last], windows, query.size, edit @effort)
  candidate.finish = :exactly(finish)
  @add(candidate)
}

// Adds each route that's this one with one more link.
fn Search.follow(edit self, query: Query, candidate: Candidate, onward: Onward) {
  Candidate { route, finish, speeds_before_last_link } = candidate
  site = query.site_after(route)
  @visits.increment(site)

  // A route can't beat any part of itself. In a hurry only its last link is counted, so that the
  // quickest link goes first.
  so_far = if @effort.pace() is :hurried { 0 } else { finish.second() }
  speeds = match route.last() {
    some(i) => speeds_before_last_link.through(query.free[i], edit @effort)
    none => speeds_before_last_link
  }

  for i, link in query.links {
    if link.from != site or route.any(used => query.links[used].from == link.to) { continue }
    if onward is :to_destination and link.to != query.destination { continue }
    if onward is :anywhere {
      @effort.count_route(speeds.span_count() + query.free[i].size + query.windows.size)
    }

    @add(Candidate {
      route: route + [i],
      finish: :no_sooner_than(max(so_far, query.finish_alone[i])),
      speeds_before_last_link: speeds,
    })
  }
}
