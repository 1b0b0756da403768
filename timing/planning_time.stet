// Plans transfers around as many steps as the quota allows. Other writers wait for a plan, and the
// store gives up on one after about a second. Machines differ, so this counts the time in passes
// over those steps, of which 1,500 take about that long. The limits leave half of it to spare.
import random { Rng }
import unix
import /src/booking { Booking, Reservation, Transfer }
import /src/making_room
import /src/planner
import /src/reserving { Refusal }
import /src/routing { BookedLink }
import /src/schedule { Job }
import /src/state { Link, StagingDisk, State }
import /src/timeline { Ledger, Span }
import /src/units { end_of_time }

// A request that tries to make room is planned up to three times.
const max_passes = 250
const max_passes_to_make_room = 750

// Bookings keep the gaps that were left for others, even once those are canceled.
fn busy_ledger(step_count: Int) -> Ledger {
  booked = List.filled_by(step_count, i => Span { from: 2 * i, until: 2 * i + 1, amount: 10 })
  Ledger { capacity: 10, booked }
}

fn link_of(from: Str, to: Str, ledger: Ledger = Ledger { capacity: 10 }) -> BookedLink {
  BookedLink { name: "{from}-{to}", from, to, ledger }
}

// Each has close to the quota of links.
table Shape     | last_hub: Int | links_per_hop: Int {
  mesh          | 13            | 1
  chain         | 198           | 1
  doubled_chain | 99            | 2
  wide_chain    | 24            | 8
  bundles       | 3             | 66
}

// The slowest link comes last, so the search has to go through all of the hubs before it.
fn network(shape: Shape, busy: Ledger) -> List<BookedLink> {
  var links: List<BookedLink> = [link_of("set", "0", busy)]
  for a in 0..=shape.last_hub {
    for b in 0..=shape.last_hub {
      are_joined = if shape is :mesh { a != b } else { b == a + 1 }
      if not are_joined { continue }
      for _ in 0..shape.links_per_hop { links.push(link_of("{a}", "{b}")) }
    }
  }

  links + [link_of("{shape.last_hub}", "lab", Ledger { capacity: 1 })]
}

fn cpu_nanos<E>(work: fn() fails E) -> Int {
  start = unix.Process.read_clock(:thread)
  work()
  unix.Process.read_clock(:thread) - start
}

// This times none of the planner's code, or a slowdown there would raise the limits.
fn nanos_per_pass() -> Int {
  spans = busy_ledger(200_000).free()
  times = List.filled_by(20, _ => cpu_nanos(() => {
    if spans.filter(span => span.amount > 0).size != 200_000 { panic("a free span was lost") }
  }))

  times.sorted()[10]
}

fn plan(links: [BookedLink]) {
  job = Job { size: 100, ready: 0, backup_seconds: 1 }
  wanted = planner.Wanted { source: "set", destination: "lab", job, deadline: end_of_time }
  if planner.plan_transfer(links, Ledger { capacity: 100 }, wanted) is not :planned(_) {
    panic("no plan was found")
  }
}

fn transfer_to(destination: Str, deadline: Int, flexible: Bool) -> Transfer {
  Transfer {
    size: 1,
    source: "set",
    destination,
    ready: Moment.epoch(),
    deadline: Moment.from_seconds(deadline),
    flexible,
  }
}

// The last link is full for the first 21 seconds, with a flexible booking in each. The other
// bookings bring the lab close to both quotas.
fn crowded_lab(shape: Shape) -> State {
  var state = State {}
  for i, link in network(shape, busy_ledger(0)) {
    state.links.put("{i}", Link { from: link.from, to: link.to, capacity: link.ledger.capacity })
  }

  for site in ["0", "lab"] {
    state.disks.put(site, StagingDisk { capacity: 10_000, backup_speed: 10 })
  }

  for i in 0..21 {
    _ = making_room.book(
      edit state,
      "flexible{i.zero_pad(2)}",
      transfer_to("lab", 100, true),
      "bo",
      Moment.epoch(),
    )
  }

  busy = busy_ledger(100 + 1_950 * 100).booked
  for i in 1..=1_950 {
    steps = busy[100 * i..100 * (i + 1)]
    hold = Span { from: steps[0].from, until: steps[99].until, amount: 1 }
    reserved = Reservation {
      owner: "ann",
      transfer: transfer_to("0", hold.until, false),
      route: ["0"],
      steps,
      hold,
    }

    state.bookings.put("fixed{i}", Booking { reserved })
  }

  state
}

// The completion that a request is offered, in seconds.
fn offer_for(lab: State, transfer: Transfer) -> Int {
  var state = copy lab

  // allow(lost-edit): the request is refused.
  _ = making_room.book(
    edit state,
    "urgent",
    transfer,
    "cy",
    Moment.epoch(),
  ) catch Refusal(refusal) {
    return refusal.earliest_completion?.moment().seconds() else panic("no completion was offered")
  }

  panic("the request was booked")
}

// The request is planned twice, and gives up after 20 moves.
fn fail_to_make_room(lab: State) {
  if offer_for(lab, transfer_to("lab", 1, false)) != 22 {
    panic("the wrong completion was offered")
  }
}

// A hundred links lead to one hub, and a hundred on from it. No pair of them may be left out.
fn two_bundles() -> List<BookedLink> {
  List.filled_by(200, i => if i < 100 { link_of("set", "0") } else { link_of("0", "lab") })
}

// One link leads to a hub, and all of the others on from it.
fn fan() -> List<BookedLink> {
  List.filled_by(200, i => if i == 0 { link_of("set", "0") } else { link_of("0", "lab") })
}

// What's booked in a drawn lab. The steps are all on the first link, or else spread over them all.
// With gaps, the bookings cut the disk's time into pieces that are a little too short.
data Load { steps_per_booking: Int, is_spread: Bool, has_gaps: Bool }

const drawn_bookings = 1_800
const gap = 220
const horizon = drawn_bookings * gap

// Footage that has to be weighed against every step, or tried in every gap.
fn Load.large_size(self) -> Int {
  if @has_gaps { 900 * gap } else { 1_000 * horizon }
}

// Each link is a little slower than those before it, so that the search can skip none. Flexible
// bookings follow the drawn ones, and are in the way of every route.
fn drawn_lab(edit rng: Rng, links: [BookedLink], load: Load) -> State {
  var state = State {}
  for i, link in links {
    state.links.put(i.zero_pad(3), Link { from: link.from, to: link.to, capacity: 1_000 - i })
  }

  for (site, capacity) in [("0", 1_000_000), ("lab", load.large_size())] {
    state.disks.put(site, StagingDisk { capacity, backup_speed: 1_000_000_000 })
  }

  busy_links = if load.is_spread { links.size } else { 1 }
  period = horizon / (drawn_bookings.ceil_div(busy_links) * load.steps_per_booking)
  for n in 0..drawn_bookings {
    steps = List.filled_by(load.steps_per_booking, i => {
      from = (n / busy_links * load.steps_per_booking + i) * period + rng.below(period / 2)
      Span { from, until: from + 1 + rng.below(period / 2), amount: 1 + rng.below(800) }
    })

    state.bookings.put("fixed{n}", Booking {
      reserved: Reservation {
        owner: "ann",
        transfer: transfer_to(if load.has_gaps { "lab" } else { "0" }, horizon, false),
        route: [(n % busy_links).zero_pad(3)],
        steps,
        hold: Span { from: (n + 1) * gap - 1, until: (n + 1) * gap, amount: 1 },
      },
    })
  }

  first_links = links.count(link => link.from == "set")
  for n in 0..max(20, first_links) {
    (link, from) = (n % first_links, horizon + n / first_links)
    step = Span { from, until: from + 1, amount: 1_000 - link }
    state.bookings.put("flexible{n}", Booking {
      reserved: Reservation {
        owner: "bo",
        transfer: Transfer { ..transfer_to("0", end_of_time, true), size: step.amount },
        route: [link.zero_pad(3)],
        steps: [step],
        hold: Span { ..step, until: from + 2 },
      },
    })
  }

  state
}

// This is the most that a request can do. It's planned three times, and tries 20 moves.
fn ask_too_soon(lab: State, size: Int) {
  _ = offer_for(lab, Transfer { ..transfer_to("lab", 1, false), size })
}

fn are_drawn_labs_quick(name: Str, links: [BookedLink]) -> Bool {
  var rng = random.new(1), results = List<Bool>()
  for steps_per_booking in [1, 10, 110] {
    for (is_spread, has_gaps) in [(false, false), (false, true), (true, false), (true, true)] {
      load = Load { steps_per_booking, is_spread, has_gaps }
      lab = drawn_lab(edit rng, links, load)
      results.push(
        is_quick(
          "{name}, {load}",
          max_passes_to_make_room,
          () => ask_too_soon(lab, load.large_size()),
        )
      )
    }
  }

  not results.has(false)
}

const gigabyte = 1_000_000_000
const busy_until = 1_998 * 3_600

// The narrowing chain of slow/long_chain.stet, whose bookings each use 100 links.
fn long_chain() -> State {
  var state = State {}, route: List<Text> = ["first"]
  state.links.put("first", Link { from: "set", to: "0", capacity: gigabyte })
  for hop in 1..=98 {
    link = Link { from: "{hop - 1}", to: "{hop}", capacity: (1_000 - hop) * 1_000_000 }
    for name in ["{hop}a", "{hop}b"] { state.links.put(name, link) }
    route.push("{hop}a")
  }

  state.links.put("last", Link { from: "98", to: "lab", capacity: gigabyte / 2 })
  route.push("last")
  for site in ["0", "lab"] {
    state.disks.put(site, StagingDisk { capacity: 8_000 * gigabyte, backup_speed: 10 * gigabyte })
  }

  for from in 0..busy_until by 3_600 {
    state.bookings.put("fixed{from}", Booking {
      reserved: Reservation {
        owner: "ann",
        transfer: Transfer { ..transfer_to("lab", from + 3_600, false), size: 200 * gigabyte },
        route,
        steps: [Span { from, until: from + 400, amount: gigabyte / 2 }],
        hold: Span { from, until: from + 440, amount: 200 * gigabyte },
      },
    })
  }

  flexible = Transfer {
    ..transfer_to("0", busy_until + 10_000_000, true),
    size: 2_000 * gigabyte,
    ready: Moment.from_seconds(busy_until),
  }

  _ = making_room.book(edit state, "flexible", flexible, "bo", Moment.epoch())
  state
}

fn ask_over_long_chain(lab: State) {
  offer =
    offer_for(lab, Transfer { ..transfer_to("lab", busy_until, false), size: 7_900 * gigabyte })
  if offer != busy_until + 12_640 { panic("the wrong completion was offered") }
}

// Other work on the machine comes and goes, so each try is measured against passes of its own.
fn is_quick<E>(title: Str, limit: Int, work: fn() fails E) -> Bool {
  for _ in 0..5 {
    (pass, nanos) = (nanos_per_pass(), cpu_nanos(work))
    Console.print("{title}: {nanos / pass} passes, {nanos / 1_000_000} ms")
    if nanos / pass <= limit { return true }
  }

  false
}

fn main() -> u8 {
  var results = List<Bool>()
  for shape in Shape.all {
    for step_count in [0, 2_000, 20_000, 200_000] {
      links = network(shape, busy_ledger(step_count))
      results.push(is_quick("{shape}, {step_count} steps", max_passes, () => plan(links)))
    }

    // The search can skip an idle link, so this time each has a booking.
    var links = network(shape, busy_ledger(199_800))
    for i in 1..links.size {
      links[i].ledger.booked.push(Span { from: 2 * i + 1, until: 2 * i + 2, amount: 1 })
    }

    results.push(is_quick("{shape}, no idle link", max_passes, () => plan(links)))

    lab = crowded_lab(shape)
    results.push(
      is_quick("{shape}, making room", max_passes_to_make_room, () => fail_to_make_room(lab))
    )
    results.push(are_drawn_labs_quick(shape.name, network(shape, busy_ledger(0))))
  }

  results.push(are_drawn_labs_quick("two_bundles", two_bundles()))
  results.push(are_drawn_labs_quick("fan", fan()))
  chain = long_chain()
  results.push(is_quick("long chain", max_passes_to_make_room, () => ask_over_long_chain(chain)))
  if results.has(false) { 1 } else { 0 }
}
