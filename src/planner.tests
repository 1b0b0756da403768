import random
import ./spans { span_of }
import ./units { end_of_time }

fn link_of(from: Str, to: Str, capacity: Int, booked: [Span] = []) -> BookedLink {
  BookedLink { name: "{from}-{to}", from, to, ledger: Ledger { capacity, booked } }
}

const empty_disk = Ledger { capacity: 100 }

fn hundred_bytes_by(deadline: Int) -> Wanted {
  Wanted {
    source: "set",
    destination: "lab",
    job: Job { size: 100, ready: 0, backup_seconds: 4 },
    deadline,
  }
}

fn route_taken(links: [BookedLink]) -> List<Size>? {
  if plan_transfer(links, empty_disk, hundred_bytes_by(1000)) is :planned(plan) {
    plan.route
  } else {
    none
  }
}

test "a transfer may finish at its deadline, and no later" {
  links = [link_of("set", "lab", 10)]
  expect plan_transfer(links, empty_disk, hundred_bytes_by(10))
    == :planned(Plan { route: [0], steps: [span_of(0, 10, 10)], hold: span_of(0, 14, 100) })
  expect plan_transfer(links, empty_disk, hundred_bytes_by(9)) == :too_late(10)
}

test "there's no plan against a link's direction, or onto a disk that never has room" {
  expect plan_transfer([link_of("lab", "set", 10)], empty_disk, hundred_bytes_by(99)) == :no_route
  expect plan_transfer([], empty_disk, hundred_bytes_by(99)) == :no_route
  held = Ledger { capacity: 100, booked: [span_of(0, end_of_time, 1)] }
  expect plan_transfer([link_of("set", "lab", 10)], held, hundred_bytes_by(99)) == :no_room
}

test "a detour is taken if it's quicker, and not if it ties" {
  detour: List<BookedLink> = [link_of("set", "hub", 10), link_of("hub", "lab", 10)]
  expect route_taken(detour + [link_of("set", "lab", 10, [span_of(0, 1, 1)])]) == [0, 1]
  expect route_taken(detour + [link_of("set", "lab", 10)]) == [2]
}

test "the slower way to a site is taken if it's free when the next link is" {
  links = [
    link_of("set", "hub", 10, [span_of(10, 500, 10)]),
    link_of("set", "hub", 5),
    link_of("hub", "lab", 10, [span_of(0, 10, 10)]),
  ]
  expect route_taken(links) == [1, 2]
}

test "spare links between the hubs don't hide the only way that's in time" {
  var links: List<BookedLink> = [
    link_of("set", "0", 10, [span_of(10, 500, 10)]),
    link_of("set", "0", 5),
    link_of("4", "lab", 10, [span_of(0, 10, 10)]),
  ]
  for hub in 0..4 {
    for _ in 0..2 { links.push(link_of("{hub}", "{hub + 1}", 10)) }
  }

  expect plan_transfer(links, empty_disk, hundred_bytes_by(29)) == :too_late(30)
  expect plan_transfer(links, empty_disk, hundred_bytes_by(30)) is :planned(_)
}

test "the search gets through a mesh that has billions of routes" {
  var links: List<BookedLink> = [link_of("set", "0", 10), link_of("13", "lab", 1)]
  for a in 0..14 {
    for b in 0..14 {
      if a != b { links.push(link_of("{a}", "{b}", 10)) }
    }
  }

  expect route_taken(links)?.size == 3
}

// A slow model, which tries every route and every start, a second at a time. It calls nothing of
// the planner's.

fn model_free(ledger: Ledger, second: Int) -> Int {
  ledger.capacity
    - ledger.booked.sum(span => if span.from <= second < span.until { span.amount } else { 0 })
}

fn model_routes(links: [BookedLink], sites: [Text]) -> List<List<Size>> {
  site = sites[sites.size - 1]
  if site == "lab" { return [[]] }
  var routes = List<List<Size>>()
  for i, link in links {
    if link.from == site and not sites.has(link.to) {
      for rest in model_routes(links, sites + [link.to]) { routes.push([i] + rest) }
    }
  }

  routes
}

// Random bookings are over by this time, so there's no reason to start any later.
const all_clear = 40

fn model_finish(links: [BookedLink], route: [Size], disk: Ledger, job: Job) -> Int? {
  var finishes = List<Int>()
  for start in job.ready..=all_clear {
    var moved = 0, second: Int = start
    while moved < job.size {
      moved += route.map(i => max(model_free(links[i].ledger, second), 0)).min()
        else panic("no links")
      second += 1
    }

    has_space = every held in start..second + job.backup_seconds {
      model_free(disk, held) >= job.size
    }

    if has_space { finishes.push(second) }
  }

  finishes.min()
}

fn random_ledger(edit rng: random.Rng, capacity: Int) -> Ledger {
  var ledger = Ledger { capacity }
  for _ in 0..rng.below(5) {
    from = rng.below(all_clear - 10)
    ledger.booked.push(span_of(from, from + 1 + rng.below(10), 1 + rng.below(capacity)))
  }

  ledger
}

fn check_random_transfer(edit rng: random.Rng, links: [BookedLink]) {
  disk = random_ledger(edit rng, 40)
  job = Job { size: 1 + rng.below(42), ready: rng.below(20), backup_seconds: rng.below(6) }
  wanted = Wanted { source: "set", destination: "lab", job, deadline: rng.below(70) }
  routes = model_routes(links, ["set"])
  earliest = routes.filter_map(route => model_finish(links, route, disk, job)).min()
  match plan_transfer(links, disk, wanted) {
    :planned(plan) => expect routes.has(plan.route) and plan.steps.last()?.until == earliest
    :too_late(finish) => expect earliest == finish
    :no_route => expect routes.is_empty()
    :no_room => expect not routes.is_empty() and earliest is none
  }
}

test "on small networks, the completion is the earliest there is" (seed: u32) {
  var rng = random.new(seed)
  sites = ["set", "hub", "roof", "lab"]
  for _ in 0..20 {
    var links = List<BookedLink>()
    for _ in 0..4 + rng.below(7) {
      (from, to, capacity) = (sites[rng.below(4)], sites[rng.below(4)], 1 + rng.below(9))
      links.push(link_of(from, to, capacity, random_ledger(edit rng, capacity).booked))
    }

    check_random_transfer(edit rng, links)
  }
}

// A link that's fully booked at some times, and idle at the rest.
fn random_busy_link(edit rng: random.Rng, from: Str, to: Str) -> BookedLink {
  capacity = 1 + rng.below(9)
  booked = random_ledger(edit rng, capacity).booked.map(span => Span { ..span, amount: capacity })
  link_of(from, to, capacity, booked)
}

test "with dozens of routes between two busy ends, the completion is the earliest" (seed: u32) {
  var rng = random.new(seed)
  for _ in 0..4 {
    var links = List<BookedLink>()
    for _ in 0..4 { links.push(random_busy_link(edit rng, "set", "0")) }
    for hub in 0..2 {
      for _ in 0..4 + rng.below(2) { links.push(link_of("{hub}", "{hub + 1}", 8 + rng.below(9))) }
    }

    links.push(random_busy_link(edit rng, "2", "lab"))
    check_random_transfer(edit rng, links)
  }
}

// The mesh has too many routes to search, and they reach the hubs early but then pause.
fn random_large_network(edit rng: random.Rng) -> List<BookedLink> {
  mesh = List.filled_by(9 + rng.below(3), i => if i == 0 { "set" } else { "{i}" })
  var links = List<BookedLink>()
  for a in mesh {
    for b in mesh {
      if a != b { links.push(link_of(a, b, 50)) }
    }
  }

  for hub in ["hub", "roof"] {
    pause = span_of(1 + rng.below(10), all_clear, 50)
    links.push(link_of(mesh[1 + rng.below(8)], hub, 50, [pause]))
    for _ in 0..1 + rng.below(20) { links.push(random_busy_link(edit rng, "set", hub)) }
    for _ in 0..1 + rng.below(2) {
      links.push(link_of(hub, "lab", 9, [span_of(0, 5 + rng.below(10), 9)]))
    }
  }

  if rng.below(2) == 0 { links.push(random_busy_link(edit rng, "set", "lab")) }
  rng.shuffle(edit links)
  links
}

fn model_short_routes(links: [BookedLink]) -> List<List<Size>> {
  var routes = List<List<Size>>()
  for i, first in links {
    if first.from != "set" { continue }
    if first.to == "lab" { routes.push([i]) }
    for j, second in links {
      if second.from == first.to and second.to == "lab" { routes.push([i, j]) }
    }
  }

  routes
}

test "on large networks, no route of one or two links would finish sooner" (seed: u32) {
  var rng = random.new(seed)
  (links, disk) = (random_large_network(edit rng), random_ledger(edit rng, 400))
  job = Job { size: 1 + rng.below(42), ready: 0, backup_seconds: rng.below(6) }
  best = model_short_routes(links).filter_map(route => model_finish(links, route, disk, job)).min()
    else panic("the disk is free in the end")
  wanted = Wanted { source: "set", destination: "lab", job, deadline: best }
  expect plan_transfer(links, disk, wanted) is :planned(_)
}
