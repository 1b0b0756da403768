// The networks and labs that planning_time.stet times. Each comes close to the quotas. Footage goes
// from "set" to "lab", through hubs that are numbered from 0.
import random { Rng }
import /src/booking { Booking, Reservation, Transfer }
import /src/requests
import /src/routing { BookedLink }
import /src/state { Link, StagingDisk, State }
import /src/timeline { Ledger, Span }
import /src/units { end_of_time }

// The first links lead to hub 0, and the last links on from the last hub. In a mesh every hub is
// joined to every other, and otherwise each is joined to the next.
pub table Shape | first_links: Int | last_hub: Int | links_per_hop: Int | last_links: Int {
  mesh          | 1                | 13            | 1                  | 1
  chain         | 1                | 198           | 1                  | 1
  doubled_chain | 1                | 99            | 2                  | 1
  wide_chain    | 1                | 24            | 8                  | 1
  bundles       | 1                | 3             | 66                 | 1
  two_bundles   | 100              | 0             | 0                  | 100
  fan           | 1                | 0             | 0                  | 199
}

// The slowest links come last, so the search has to go through all of the hubs before them.
fn Shape.links(self) -> List<Link> {
  var links = List.filled(@first_links, Link { from: "set", to: "0", capacity: 10 })
  for a in 0..=@last_hub {
    for b in 0..=@last_hub {
      are_joined = if self is :mesh { a != b } else { b == a + 1 }
      if are_joined {
        links.grow_by(@links_per_hop, Link { from: "{a}", to: "{b}", capacity: 10 })
      }
    }
  }

  links + List.filled(@last_links, Link { from: "{@last_hub}", to: "lab", capacity: 1 })
}

// Steps that fill a link in every other second. Bookings keep the gaps that were left for others,
// even once those are canceled.
pub fn comb(step_count: Int) -> List<Span> {
  List.filled_by(step_count, i => Span { from: 2 * i, until: 2 * i + 1, amount: 10 })
}

// The planner's input, with this many steps on the first link and none on the others.
pub fn busy_network(shape: Shape, step_count: Int) -> List<BookedLink> {
  var links = shape.links().map(link => BookedLink {
    name: "{link.from}-{link.to}",
    from: link.from,
    to: link.to,
    ledger: Ledger { capacity: link.capacity },
  })

  links[0].ledger.booked = comb(step_count)
  links
}

// The search can skip an idle link, so here each has a booking.
pub fn network_with_no_idle_link(shape: Shape) -> List<BookedLink> {
  var links = busy_network(shape, 199_800)
  for i in 1..links.size {
    links[i].ledger.booked.push(Span { from: 2 * i + 1, until: 2 * i + 2, amount: 1 })
  }

  links
}

// Its links are named by their positions. Its disks are at the first hub and at "lab".
fn empty_lab(links: [Link], hub_disk: StagingDisk, lab_disk: StagingDisk) -> State {
  var lab = State {}
  for i, link in links { lab.links.put(link_name(i), link) }
  lab.disks.put("0", hub_disk)
  lab.disks.put("lab", lab_disk)
  lab
}

fn link_name(position: Int) -> Text { position.zero_pad(3) }

pub fn transfer_to(destination: Str, size: Int, deadline: Int, flexible: Bool = false) -> Transfer {
  Transfer {
    size,
    source: "set",
    destination,
    ready: Moment.epoch(),
    deadline: Moment.from_seconds(deadline),
    flexible,
  }
}

// Stores a booking without planning it, which would take minutes for a full lab. `route` has the
// positions of links.
fn store(
  edit lab: State,
  id: Str,
  destination: Str,
  route: [Int],
  steps: [Span],
  hold: Span,
  flexible: Bool = false,
) {
  transfer = transfer_to(destination, hold.amount, end_of_time, flexible)
  reserved = Reservation { owner: "ann", transfer, route: route.map(link_name), steps, hold }
  lab.bookings.put(id, Booking { reserved })
}

fn book(edit lab: State, id: Str, transfer: Transfer) {
  _ = requests.book(edit lab, id, transfer, "bo", Moment.epoch())
}

// The last link is full for the first 21 seconds, with a flexible booking in each. The other
// bookings bring the lab close to both quotas.
pub fn crowded_lab(shape: Shape) -> State {
  disk = StagingDisk { capacity: 10_000, backup_speed: 10 }
  var lab = empty_lab(shape.links(), disk, disk)
  for i in 0..21 {
    book(edit lab, "flexible{i.zero_pad(2)}", transfer_to("lab", 1, 100, flexible: true))
  }

  busy = comb(100 + 1_950 * 100)
  for i in 1..=1_950 {
    steps = busy[100 * i..100 * (i + 1)]
    hold = Span { from: steps[0].from, until: steps[99].until, amount: 1 }
    store(edit lab, "fixed{i}", "0", [0], steps, hold)
  }

  lab
}

// What's booked in a drawn lab. The steps are all on the first link, or else spread over them all.
// With gaps, the bookings cut the disk's time into pieces that are a little too short.
pub data Load { steps_per_booking: Int, is_spread: Bool, has_gaps: Bool }

pub fn all_loads() -> List<Load> {
  var loads = List<Load>()
  for steps_per_booking in [1, 10, 110] {
    for is_spread in [false, true] {
      for has_gaps in [false, true] { loads.push(Load { steps_per_booking, is_spread, has_gaps }) }
    }
  }

  loads
}

const drawn_bookings = 1_800
const gap = 220
const horizon = drawn_bookings * gap

// Footage that has to be weighed against every step, or tried in every gap.
pub fn Load.large_size(self) -> Int {
  if @has_gaps { 900 * gap } else { 1_000 * horizon }
}

// Each link is a little slower than those before it, so that the search can skip none. Flexible
// bookings follow the drawn ones, and are in the way of every route.
pub fn drawn_lab(edit rng: Rng, shape: Shape, load: Load) -> State {
  var links = shape.links()
  for i in 0..links.size { links[i].capacity = 1_000 - i }
  disk = StagingDisk { capacity: 1_000_000, backup_speed: 1_000_000_000 }
  var lab = empty_lab(links, disk, StagingDisk { ..disk, capacity: load.large_size() })

  busy_links = if load.is_spread { links.size } else { 1 }
  period = horizon / (drawn_bookings.ceil_div(busy_links) * load.steps_per_booking)
  for n in 0..drawn_bookings {
    steps = List.filled_by(load.steps_per_booking, i => {
      from = (n / busy_links * load.steps_per_booking + i) * period + rng.below(period / 2)
      Span { from, until: from + 1 + rng.below(period / 2), amount: 1 + rng.below(800) }
    })

    hold = Span { from: (n + 1) * gap - 1, until: (n + 1) * gap, amount: 1 }
    store(
      edit lab,
      "fixed{n}",
      if load.has_gaps { "lab" } else { "0" },
      [n % busy_links],
      steps,
      hold,
    )
  }

  for n in 0..max(20, shape.first_links) {
    (link, from) = (n % shape.first_links, horizon + n / shape.first_links)
    step = Span { from, until: from + 1, amount: links[link].capacity }
    hold = Span { ..step, until: from + 2 }
    store(edit lab, "flexible{n}", "0", [link], [step], hold, flexible: true)
  }

  lab
}

pub const gigabyte = 1_000_000_000
pub const chain_busy_until = 1_998 * 3_600

// The narrowing chain of slow/long_chain.stet, whose bookings each use 100 links.
pub fn long_chain() -> State {
  var links: List<Link> = [Link { from: "set", to: "0", capacity: gigabyte }]
  var route: List<Int> = [0]
  for hop in 1..=98 {
    route.push(links.size)
    links.grow_by(2, Link { from: "{hop - 1}", to: "{hop}", capacity: (1_000 - hop) * 1_000_000 })
  }

  route.push(links.size)
  links.push(Link { from: "98", to: "lab", capacity: gigabyte / 2 })
  disk = StagingDisk { capacity: 8_000 * gigabyte, backup_speed: 10 * gigabyte }
  var lab = empty_lab(links, disk, disk)

  for from in 0..chain_busy_until by 3_600 {
    step = Span { from, until: from + 400, amount: gigabyte / 2 }
    hold = Span { from, until: from + 440, amount: 200 * gigabyte }
    store(edit lab, "fixed{from}", "lab", route, [step], hold)
  }

  flexible = transfer_to("0", 2_000 * gigabyte, chain_busy_until + 10_000_000, flexible: true)
  book(edit lab, "flexible", Transfer { ..flexible, ready: Moment.from_seconds(chain_busy_until) })
  lab
}
