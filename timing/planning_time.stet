// Plans transfers around as many steps as the quota allows. Other writers wait for a plan, and the
// store gives up on one after about a second. Machines differ, so this counts the time in passes
// over those steps, of which 1,500 take about that long. The limits leave half of it to spare.
import random
import unix
import /src/planner
import /src/requests
import /src/reserving { Refusal }
import /src/routing { BookedLink }
import /src/schedule { Job }
import /src/state { State }
import /src/timeline { Ledger }
import /src/units { end_of_time }
import ./labs { Shape, chain_busy_until, gigabyte }

// A request that tries to make room is planned up to three times.
const max_passes_to_plan = 250
const max_passes_to_make_room = 750

fn main() -> u8 {
  var timings = Timings {}

  // The first two kinds of case need a single link that every route ends with.
  narrowing_shapes = Shape.all.filter(shape => shape.last_links == 1)

  // One plan, of small footage.
  for shape in narrowing_shapes {
    for step_count in [0, 2_000, 20_000, 200_000] {
      links = labs.busy_network(shape, step_count)
      timings.check("{shape}, {step_count} steps", max_passes_to_plan, () => plan(links))
    }

    links = labs.network_with_no_idle_link(shape)
    timings.check("{shape}, no idle link", max_passes_to_plan, () => plan(links))
  }

  // A request that's planned twice, and gives up after 20 moves.
  for shape in narrowing_shapes {
    lab = labs.crowded_lab(shape)
    timings.check("{shape}, making room", max_passes_to_make_room, () => {
      if offer_for(lab, size: 1, deadline: 1) != 22 { panic("the wrong completion was offered") }
    })
  }

  // The most that a request can do. It's planned three times, and tries 20 moves.
  for shape in Shape.all {
    var rng = random.new(1)
    for load in labs.all_loads() {
      lab = labs.drawn_lab(edit rng, shape, load)
      timings.check("{shape}, {load}", max_passes_to_make_room, () => {
        _ = offer_for(lab, size: load.large_size(), deadline: 1)
      })
    }
  }

  // Large footage on the longest route, with only short gaps on its disk.
  chain = labs.long_chain()
  timings.check("long chain", max_passes_to_make_room, () => {
    offer = offer_for(chain, size: 7_900 * gigabyte, deadline: chain_busy_until)
    if offer != chain_busy_until + 12_640 { panic("the wrong completion was offered") }
  })

  if timings.are_within_limits { 0 } else { 1 }
}

fn plan(links: [BookedLink]) {
  job = Job { size: 100, ready: 0, backup_seconds: 1 }
  wanted = planner.Wanted { source: "set", destination: "lab", job, deadline: end_of_time }
  if planner.plan_transfer(links, Ledger { capacity: 100 }, wanted) is not :planned(_) {
    panic("no plan was found")
  }
}

// The completion that a request is offered, in seconds.
fn offer_for(lab: State, size: Int, deadline: Int) -> Int {
  var state = copy lab
  transfer = labs.transfer_to("lab", size, deadline)

  // allow(lost-edit): the request is refused.
  _ = requests.book(edit state, "urgent", transfer, "cy", Moment.epoch()) catch Refusal(refusal) {
    return refusal.earliest_completion?.moment().seconds() else panic("no completion was offered")
  }

  panic("the request was booked")
}

data Timings { are_within_limits: Bool = true }

// Other work on the machine comes and goes, so each try is measured against passes of its own.
fn Timings.check<E>(edit self, title: Str, max_passes: Int, work: fn() fails E) {
  for _ in 0..5 {
    (pass, nanos) = (nanos_per_pass(), cpu_nanos(work))
    Console.print("{title}: {nanos / pass} passes, {nanos / 1_000_000} ms")
    if nanos / pass <= max_passes { return }
  }

  @are_within_limits = false
}

// This times none of the planner's code, or a slowdown there would raise the limits.
fn nanos_per_pass() -> Int {
  spans = Ledger { capacity: 10, booked: labs.comb(200_000) }.free()
  times = List.filled_by(20, _ => cpu_nanos(() => {
    if spans.filter(span => span.amount > 0).size != 200_000 { panic("a free span was lost") }
  }))

  times.sorted()[10]
}

fn cpu_nanos<E>(work: fn() fails E) -> Int {
  start = unix.Process.read_clock(:thread)
  work()
  unix.Process.read_clock(:thread) - start
}
