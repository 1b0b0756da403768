// Plans one transfer. The search only proposes a route. The schedule along it is then built afresh,
// so the claims here don't depend on the search.
import ./routing { BookedLink }
import ./schedule { Job, bytes_moved, fits }
import ./timeline { Ledger, Span, is_in_order, total_at }
import ./units { Second }

pub data Wanted { source: Text, destination: Text, job: Job, deadline: Int }

// `route` has positions in the list of links. `hold` is the space that's reserved on the disk.
pub data Plan { route: List<Size>, steps: List<Span>, hold: Span }

// `too_late` has the earliest completion that was found, and `no_room` means that none was.
pub type Outcome = planned(Plan) | too_late(Second) | no_route | no_room

pub fn plan_transfer(links: [BookedLink], disk: Ledger, wanted: Wanted) -> Outcome {
  // The speeds multiplied by their durations cover the footage.
  claim if result is :planned(plan) { bytes_moved(plan.steps) >= wanted.job.size }

  // Every step is between the ready time and the deadline.
  claim if result is :planned(plan) {
    every step in plan.steps {
      wanted.job.ready <= step.from and step.until <= wanted.deadline
    }
  }

  // The steps come one after another, and each moves something.
  claim if result is :planned(plan) {
    plan.steps.size > 0 and is_in_order(plan.steps) and every step in plan.steps { step.amount > 0 }
  }

  claim if result is :planned(plan) {
    is_route(links, plan.route, wanted.source, wanted.destination)
  }

  // Whenever the plan uses a link, it and the earlier bookings are within the link's capacity.
  claim if result is :planned(plan) {
    every i in plan.route { i < links.size and has_room(links[i].ledger, plan.steps) }
  }

  // The same goes for the disk.
  claim if result is :planned(plan) { has_room(disk, [plan.hold]) }

  // The footage's whole size is held from before it moves until its backups should be finished.
  claim if result is :planned(plan) {
    plan.hold.amount == wanted.job.size
      and plan.hold.from == plan.steps[0].from
      and plan.hold.until == plan.steps[plan.steps.size - 1].until + wanted.job.backup_seconds
      and every step in plan.steps {
        plan.hold.from <= step.from and step.until + wanted.job.backup_seconds <= plan.hold.until
      }
  }

  // A completion that would meet the deadline is never called too late.
  claim if result is :too_late(finish) { finish > wanted.deadline }

  Wanted { source, destination, job, deadline } = wanted
  windows = schedule.disk_windows(disk, job)
  route =
    routing.quickest_route(links, source, destination, windows, job.size) else return :no_route
  if not is_route(links, route, source, destination) { panic("the search proposed a broken route") }

  steps =
    schedule.earliest_steps(speeds_along(links, route), windows, job.size) else return :no_room
  finish = steps[steps.size - 1].until
  if finish > deadline { return :too_late(finish) }

  prove every i in route { has_room(links[i].ledger, steps) } by {
    steps_fit_together(links[i].ledger, steps)
  }

  hold = Span { from: steps[0].from, until: finish + job.backup_seconds, amount: job.size }
  :planned(Plan { route, steps, hold })
}

spec fn has_room(ledger: Ledger, added: [Span]) -> Bool {
  every second: Int {
    total_at(added, second) == 0
      or total_at(ledger.booked, second) + total_at(added, second) <= ledger.capacity
  }
}

// The links join up from the source to the destination, and none comes twice.
fn is_route(links: [BookedLink], route: [Size], source: Str, destination: Str) -> Bool {
  route.size > 0
    and route.all(i => i < links.size)
    and links[route[0]].from == source
    and links[route[route.size - 1]].to == destination
    and every hop in 1..route.size {
      links[route[hop - 1]].to == links[route[hop]].from and not route[..hop].has(route[hop])
    }
}

fn speeds_along(links: [BookedLink], route: [Size]) -> List<Span> {
  require route.size > 0 and route.all(i => i < links.size)
  claim is_in_order(result)
  claim every i in route {
    every speed in result { fits(speed, links[i].ledger) }
  }

  schedule.narrowest_of(route.map(i => links[i].ledger.free()))
}

// Steps that each fit by themselves also fit together, since no two share a second.
proof fn steps_fit_together(ledger: Ledger, steps: [Span]) {
  require is_in_order(steps) and every step in steps { fits(step, ledger) }
  claim has_room(ledger, steps)

  if steps.size > 0 { steps_fit_together(ledger, steps[..steps.size - 1]) }
}
