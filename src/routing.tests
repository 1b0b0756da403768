import random
import ./schedule
import ./spans { random_free, random_ledger }

// A search that begins with these is at the single pace, and in a hurry.
const late = Effort { work: 30_000_000 }
const hurried = Effort { ..late, reads: 30_000_000, has_left_out: true }

fn random_link(edit rng: random.Rng, from: Int, to: Int) -> BookedLink {
  BookedLink {
    name: "",
    from: "{from}",
    to: "{to}",
    ledger: random_ledger(edit rng, rng.below(30)),
  }
}

// Every route from the last of these sites to "5".
fn all_routes(links: [BookedLink], sites: [Text]) -> List<List<Size>> {
  site = sites[sites.size - 1]
  if site == "5" { return [[]] }
  var routes = List<List<Size>>()
  for i, link in links {
    if link.from != site or sites.has(link.to) { continue }
    for rest in all_routes(links, sites + [link.to]) { routes.push([i] + rest) }
  }

  routes
}

// The search has to find a route if there is one, and do as well as any with this many links.
fn check_search(edit rng: random.Rng, links: [BookedLink], effort: Effort, max_links: Int) {
  windows =
    random_free(edit rng, rng.below(4)).filter(span => span.until > 300 or rng.below(2) == 0)
  (size, routes) = (1 + rng.below(1_000), all_routes(links, ["0"]))
  finishes = routes.map(route => {
    speeds = schedule.narrowest_of(route.map(i => links[i].ledger.free()))
    schedule.earliest_steps(speeds, windows, size)?.last()?.until else panic("it's free in the end")
  })

  var search = Search { effort }
  found = search.run(Query(links, "0", "5", windows, size)) else {
    expect routes.is_empty()
    return
  }

  finish = finishes[routes.find(found) else panic("that isn't a route")]
  for i, route in routes { expect route.size > max_links or finish <= finishes[i] }
}

test "at any pace, a route is found, and none of one or two links is quicker" (seed: u32) {
  var rng = random.new(seed)
  links = List.filled_by(rng.below(25), _ => random_link(edit rng, rng.below(6), rng.below(6)))
  check_search(edit rng, links, each(late, hurried), max_links: 2)
}

test "where routes only meet at the destination, even a late search finds the quickest" (
  seed: u32,
) {
  var rng = random.new(seed)
  var links = List.filled_by(4, site => random_link(edit rng, rng.below(site + 1), site + 1))
  for _ in 0..rng.below(8) { links.push(random_link(edit rng, rng.below(5), 5)) }
  check_search(edit rng, links, late, max_links: 5)
}

test "in a hurry, the search still takes the quicker of two links" {
  links = [(0, 1), (1, 2), (1, 3), (2, 9)].map(((from, capacity)) => BookedLink {
    name: "",
    from: "{from}",
    to: "{from + 1}",
    ledger: Ledger { capacity },
  })

  var search = Search { effort: hurried }
  expect search.run(Query(links, "0", "3", finishing.no_limit, 100)) == [0, 2, 3]
}
