// Plans transfers around as many steps as the quota allows. Other writers wait for a plan, and the
// store gives up on one after about a second. Machines differ, so this counts the time in passes
// over those steps, of which a thousand take about that long.
import unix
import /src/planner
import /src/routing { BookedLink }
import /src/schedule { Job }
import /src/timeline { Ledger, Span }
import /src/units { end_of_time }

const max_passes = 1_000

// Bookings keep the gaps that were left for others, even once those are canceled.
fn busy_ledger(step_count: Int) -> Ledger {
  booked = List.filled_by(step_count, i => Span { from: 2 * i, until: 2 * i + 1, amount: 10 })
  Ledger { capacity: 10, booked }
}

fn link_of(from: Str, to: Str, ledger: Ledger = Ledger { capacity: 10 }) -> BookedLink {
  BookedLink { name: "{from}-{to}", from, to, ledger }
}

// The slowest link comes last, so the search has to go through the whole mesh before it.
fn mesh(busy: Ledger) -> List<BookedLink> {
  var links: List<BookedLink> = [
    link_of("set", "0", busy),
    link_of("13", "lab", Ledger { capacity: 1 }),
  ]
  for a in 0..14 {
    for b in 0..14 {
      if a != b { links.push(link_of("{a}", "{b}")) }
    }
  }

  links
}

fn cpu_nanos(work: fn()) -> Int {
  start = unix.Process.read_clock(:thread)
  work()
  unix.Process.read_clock(:thread) - start
}

fn nanos_per_pass() -> Int {
  (busy, idle) = (busy_ledger(200_000).free(), busy_ledger(0).free())
  var speeds = schedule.narrowest(idle, busy)
  total = cpu_nanos(() => for _ in 0..100 { speeds = schedule.narrowest(speeds, idle) })
  if speeds.size != 200_000 { panic("an idle link changed the speeds") }
  total / 100
}

fn plan(links: [BookedLink]) {
  job = Job { size: 100, ready: 0, backup_seconds: 1 }
  wanted = planner.Wanted { source: "set", destination: "lab", job, deadline: end_of_time }
  if planner.plan_transfer(links, Ledger { capacity: 100 }, wanted) is not :planned(_) {
    panic("no plan was found")
  }
}

fn main() -> u8 {
  pass = nanos_per_pass()
  links = mesh(busy_ledger(200_000))
  nanos = cpu_nanos(() => plan(links))
  Console.print("{nanos / pass} passes, {nanos / 1_000_000} ms")
  if nanos / pass > max_passes { 1 } else { 0 }
}
