import ./units { end_of_time }

fn span_of(from: Second, until: Second, amount: Int) -> Span { Span { from, until, amount } }

fn link_of(from: Str, to: Str, capacity: Int, booked: [Span] = []) -> BookedLink {
  BookedLink { name: "{from}-{to}", from, to, ledger: Ledger { capacity, booked } }
}

const empty_disk = Ledger { capacity: 100 }

fn hundred_bytes_by(deadline: Int) -> Wanted {
  Wanted {
    source: "set",
    destination: "lab",
    job: Job { size: 100, ready: 0, backup_seconds: 4 },
    deadline,
  }
}

fn route_taken(links: [BookedLink]) -> List<Size>? {
  if plan_transfer(links, empty_disk, hundred_bytes_by(1000)) is :planned(plan) {
    plan.route
  } else {
    none
  }
}

test "a transfer may finish at its deadline, and no later" {
  links = [link_of("set", "lab", 10)]
  expect plan_transfer(links, empty_disk, hundred_bytes_by(10))
    == :planned(Plan { route: [0], steps: [span_of(0, 10, 10)], hold: span_of(0, 14, 100) })
  expect plan_transfer(links, empty_disk, hundred_bytes_by(9)) == :too_late(10)
}

test "there's no plan against a link's direction, or onto a disk that never has room" {
  expect plan_transfer([link_of("lab", "set", 10)], empty_disk, hundred_bytes_by(99)) == :no_route
  expect plan_transfer([], empty_disk, hundred_bytes_by(99)) == :no_route
  held = Ledger { capacity: 100, booked: [span_of(0, end_of_time, 1)] }
  expect plan_transfer([link_of("set", "lab", 10)], held, hundred_bytes_by(99)) == :no_room
}

test "a detour is taken if it's quicker, and not if it ties" {
  detour: List<BookedLink> = [link_of("set", "hub", 10), link_of("hub", "lab", 10)]
  expect route_taken(detour + [link_of("set", "lab", 10, [span_of(0, 1, 1)])]) == [0, 1]
  expect route_taken(detour + [link_of("set", "lab", 10)]) == [2]
}

test "the slower way to a site is taken if it's free when the next link is" {
  links = [
    link_of("set", "hub", 10, [span_of(10, 500, 10)]),
    link_of("set", "hub", 5),
    link_of("hub", "lab", 10, [span_of(0, 10, 10)]),
  ]
  expect route_taken(links) == [1, 2]
}

test "the search gets through a mesh that has billions of routes" {
  var links: List<BookedLink> = [link_of("set", "0", 10), link_of("13", "lab", 1)]
  for a in 0..14 {
    for b in 0..14 {
      if a != b { links.push(link_of("{a}", "{b}", 10)) }
    }
  }

  expect route_taken(links)?.size == 3
}
