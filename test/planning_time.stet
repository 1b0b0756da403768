// Plans transfers around as many steps as the quota allows. Other writers wait for a plan, and the
// store gives up on one after about a second. Machines differ, so this counts the time in passes
// over those steps, of which a thousand take about that long.
import unix
import /src/planner
import /src/routing { BookedLink }
import /src/schedule { Job }
import /src/timeline { Ledger, Span }
import /src/units { end_of_time }

// A request that tries to make room is planned up to three times.
const max_passes = 300

// Bookings keep the gaps that were left for others, even once those are canceled.
fn busy_ledger(step_count: Int) -> Ledger {
  booked = List.filled_by(step_count, i => Span { from: 2 * i, until: 2 * i + 1, amount: 10 })
  Ledger { capacity: 10, booked }
}

fn link_of(from: Str, to: Str, ledger: Ledger = Ledger { capacity: 10 }) -> BookedLink {
  BookedLink { name: "{from}-{to}", from, to, ledger }
}

// Each has close to the quota of links.
table Shape     | last_hub: Int | links_per_hop: Int {
  mesh          | 13            | 1
  chain         | 198           | 1
  doubled_chain | 99            | 2
  bundles       | 3             | 66
}

// The slowest link comes last, so the search has to go through all of the hubs before it.
fn network(shape: Shape, busy: Ledger) -> List<BookedLink> {
  var links: List<BookedLink> = [link_of("set", "0", busy)]
  for a in 0..=shape.last_hub {
    for b in 0..=shape.last_hub {
      are_joined = if shape is :mesh { a != b } else { b == a + 1 }
      if not are_joined { continue }
      for _ in 0..shape.links_per_hop { links.push(link_of("{a}", "{b}")) }
    }
  }

  links + [link_of("{shape.last_hub}", "lab", Ledger { capacity: 1 })]
}

// The best of three runs, since other work on the machine can slow one down.
fn cpu_nanos(work: fn()) -> Int {
  var best = Int.max_value()
  for _ in 0..3 {
    start = unix.Process.read_clock(:thread)
    work()
    best = min(best, unix.Process.read_clock(:thread) - start)
  }

  best
}

fn nanos_per_pass() -> Int {
  (busy, idle) = (busy_ledger(200_000).free(), busy_ledger(0).free())
  var speeds = schedule.narrowest(idle, busy)
  total = cpu_nanos(() => for _ in 0..100 { speeds = schedule.narrowest(speeds, idle) })
  if speeds.size != 200_000 { panic("an idle link changed the speeds") }
  total / 100
}

fn plan(links: [BookedLink]) {
  job = Job { size: 100, ready: 0, backup_seconds: 1 }
  wanted = planner.Wanted { source: "set", destination: "lab", job, deadline: end_of_time }
  if planner.plan_transfer(links, Ledger { capacity: 100 }, wanted) is not :planned(_) {
    panic("no plan was found")
  }
}

fn main() -> u8 {
  pass = nanos_per_pass()
  var are_quick = true
  for shape in Shape.all {
    for step_count in [0, 2_000, 20_000, 200_000] {
      links = network(shape, busy_ledger(step_count))
      nanos = cpu_nanos(() => plan(links))
      Console.print("{shape}, {step_count} steps: {nanos / pass} passes, {nanos / 1_000_000} ms")
      if nanos / pass > max_passes { are_quick = false }
    }
  }

  if are_quick { 0 } else { 1 }
}
