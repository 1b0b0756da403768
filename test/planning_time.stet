// Plans transfers around as many steps as the quota allows. Other writers wait for a plan, and the
// store gives up on one after about a second. Machines differ, so this counts the time in passes
// over those steps, of which a thousand take about that long.
import unix
import /src/booking { Booking, Reservation, Transfer }
import /src/making_room
import /src/planner
import /src/reserving { Refusal }
import /src/routing { BookedLink }
import /src/schedule { Job }
import /src/state { Link, StagingDisk, State }
import /src/timeline { Ledger, Span }
import /src/units { end_of_time }

// A request that tries to make room is planned up to three times.
const max_passes = 300
const max_passes_to_make_room = 1_000

// Bookings keep the gaps that were left for others, even once those are canceled.
fn busy_ledger(step_count: Int) -> Ledger {
  booked = List.filled_by(step_count, i => Span { from: 2 * i, until: 2 * i + 1, amount: 10 })
  Ledger { capacity: 10, booked }
}

fn link_of(from: Str, to: Str, ledger: Ledger = Ledger { capacity: 10 }) -> BookedLink {
  BookedLink { name: "{from}-{to}", from, to, ledger }
}

// Each has close to the quota of links.
table Shape     | last_hub: Int | links_per_hop: Int {
  mesh          | 13            | 1
  chain         | 198           | 1
  doubled_chain | 99            | 2
  bundles       | 3             | 66
}

// The slowest link comes last, so the search has to go through all of the hubs before it.
fn network(shape: Shape, busy: Ledger) -> List<BookedLink> {
  var links: List<BookedLink> = [link_of("set", "0", busy)]
  for a in 0..=shape.last_hub {
    for b in 0..=shape.last_hub {
      are_joined = if shape is :mesh { a != b } else { b == a + 1 }
      if not are_joined { continue }
      for _ in 0..shape.links_per_hop { links.push(link_of("{a}", "{b}")) }
    }
  }

  links + [link_of("{shape.last_hub}", "lab", Ledger { capacity: 1 })]
}

// The best of three runs, since other work on the machine can slow one down.
fn cpu_nanos<E>(work: fn() fails E) -> Int {
  var best = Int.max_value()
  for _ in 0..3 {
    start = unix.Process.read_clock(:thread)
    work()
    best = min(best, unix.Process.read_clock(:thread) - start)
  }

  best
}

fn nanos_per_pass() -> Int {
  (busy, idle) = (busy_ledger(200_000).free(), busy_ledger(0).free())
  var speeds = schedule.narrowest(idle, busy)
  total = cpu_nanos(() => for _ in 0..100 { speeds = schedule.narrowest(speeds, idle) })
  if speeds.size != 200_000 { panic("an idle link changed the speeds") }
  total / 100
}

fn plan(links: [BookedLink]) {
  job = Job { size: 100, ready: 0, backup_seconds: 1 }
  wanted = planner.Wanted { source: "set", destination: "lab", job, deadline: end_of_time }
  if planner.plan_transfer(links, Ledger { capacity: 100 }, wanted) is not :planned(_) {
    panic("no plan was found")
  }
}

fn transfer_to(destination: Str, deadline: Int, flexible: Bool) -> Transfer {
  Transfer {
    size: 1,
    source: "set",
    destination,
    ready: Moment.epoch(),
    deadline: Moment.from_seconds(deadline),
    flexible,
  }
}

// The last link is full for the first 21 seconds, with a flexible booking in each. The other
// bookings bring the lab close to both quotas.
fn crowded_lab(shape: Shape) -> State {
  var state = State {}
  for i, link in network(shape, busy_ledger(0)) {
    state.links.put("{i}", Link { from: link.from, to: link.to, capacity: link.ledger.capacity })
  }

  for site in ["0", "lab"] {
    state.disks.put(site, StagingDisk { capacity: 10_000, backup_speed: 10 })
  }

  for i in 0..21 {
    _ = making_room.book(
      edit state,
      "flexible{i.zero_pad(2)}",
      transfer_to("lab", 100, true),
      "bo",
      Moment.epoch(),
    )
  }

  busy = busy_ledger(100 + 1_950 * 100).booked
  for i in 1..=1_950 {
    steps = busy[100 * i..100 * (i + 1)]
    hold = Span { from: steps[0].from, until: steps[99].until, amount: 1 }
    reserved = Reservation {
      owner: "ann",
      transfer: transfer_to("0", hold.until, false),
      route: ["0"],
      steps,
      hold,
    }

    state.bookings.put("fixed{i}", Booking { reserved })
  }

  state
}

// This is the most that a request can do. It's planned three times, and tries 20 moves twice.
fn fail_to_make_room(lab: State) {
  var state = copy lab

  // allow(lost-edit): the request is refused.
  _ = making_room.book(
    edit state,
    "urgent",
    transfer_to("lab", 1, false),
    "cy",
    Moment.epoch(),
  ) catch Refusal(refusal) {
    if refusal.earliest_completion?.moment() == Moment.from_seconds(22) { return }
    panic("the wrong completion was offered")
  }

  panic("21 bookings were moved")
}

fn is_quick<E>(title: Str, pass: Int, limit: Int, work: fn() fails E) -> Bool {
  nanos = cpu_nanos(work)
  Console.print("{title}: {nanos / pass} passes, {nanos / 1_000_000} ms")
  nanos / pass <= limit
}

fn main() -> u8 {
  pass = nanos_per_pass()
  var results = List<Bool>()
  for shape in Shape.all {
    for step_count in [0, 2_000, 20_000, 200_000] {
      links = network(shape, busy_ledger(step_count))
      results.push(is_quick("{shape}, {step_count} steps", pass, max_passes, () => plan(links)))
    }

    // The search can skip an idle link, so this time each has a booking.
    var links = network(shape, busy_ledger(199_800))
    for i in 1..links.size {
      links[i].ledger.booked.push(Span { from: 2 * i + 1, until: 2 * i + 2, amount: 1 })
    }

    results.push(is_quick("{shape}, no idle link", pass, max_passes, () => plan(links)))

    lab = crowded_lab(shape)
    results.push(
      is_quick("{shape}, making room", pass, max_passes_to_make_room, () => fail_to_make_room(lab))
    )
  }

  if results.has(false) { 1 } else { 0 }
}
