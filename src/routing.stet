// The search for the route on which a transfer finishes soonest.
import ./schedule
import ./timeline { Ledger, Span }
import ./units { ByteCount, end_of_time }

pub data BookedLink { name: Text, from: Text, to: Text, ledger: Ledger }

// The quickest way to a site needn't be the best way through it, since its free times may not match
// the next link's. But a mesh has too many routes to try them all while other writers wait. So the
// more work the search has done, the fewer it goes on from at each site. Even one is enough to find
// some route whenever there is one. Work is counted in spans read, at about 5 ns each.
table routes_per_site(work: Size) -> Int {
  0..=5_000_000          => Int.max_value()
  5_000_001..=20_000_000 => 16
  else                   => 1
}

// What it costs to try a route, besides reading its spans.
const work_per_route = 200

// A route from the source, as positions in the list of links.
data Candidate {
  route: List<Size>,
  finish: Int,  // when the footage would reach its last site, which more links can only delay
  speeds_before_last_link: Frozen<List<Span>>,  // shared with its siblings, to save memory
}

fn is_better(a: Candidate, b: Candidate) -> Bool {
  (a.finish, a.route.size, a.route[..]) < (b.finish, b.route.size, b.route[..])
}

// Returns positions in `links`, or none if no links lead from the source to the destination.
pub fn quickest_route(
  links: [BookedLink],
  source: Str,
  destination: Str,
  windows: [Span],
  size: ByteCount,
) -> List<Size>? {
  free = links.map(link => link.ledger.free())
  unlimited: List<Span> = [Span { from: 0, until: end_of_time, amount: Int.max_value() }]
  var candidates = Heap<Candidate>(), visits = Map<Text, Int>(), work = 0
  candidates.push(
    Candidate { route: [], finish: 0, speeds_before_last_link: Frozen.of(unlimited) },
    is_better,
  )

  while candidates.pop(is_better) is some(best) {
    last = best.route.last()
    site: Str = if last is some(i) { links[i].to } else { source }
    if site == destination { return best.route }
    if (visits.get(site) else 0) >= routes_per_site(work) { continue }
    visits.increment(site)

    speeds = match last {
      some(i) => Frozen.of(schedule.narrowest(best.speeds_before_last_link, free[i]))
      none => best.speeds_before_last_link
    }

    for i, link in links {
      if link.from != site or best.route.any(used => links[used].from == link.to) { continue }
      work += work_per_route + speeds.size + free[i].size + windows.size
      finish = finish_time(schedule.narrowest(speeds, free[i]), windows, size)
      candidates.push(
        Candidate { route: best.route + [i], finish, speeds_before_last_link: speeds },
        is_better,
      )
    }
  }

  none
}

// A route that can never finish ranks after all those that can.
fn finish_time(speeds: [Span], windows: [Span], size: ByteCount) -> Int {
  steps = schedule.earliest_steps(speeds, windows, size) else return Int.max_value()
  steps[steps.size - 1].until
}
