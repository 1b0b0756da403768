// Compares the traffic with a slow model, which adds up the speeds a second at a time.
import random { Rng }
import ./booking { Transfer }
import ./timeline { Ledger }

const link_names: List<Text> = ["fiber", "radio", "van"]
const capacity = 10

// Random steps are over by this time.
const all_clear = 40

fn random_steps(edit rng: Rng) -> List<Span> {
  var steps = List<Span>(), from = rng.below(20)
  for _ in 0..=rng.below(3) {
    until = from + 1 + rng.below(5)
    steps.push(Span { from, until, amount: 1 + rng.below(7) })
    from = until + rng.below(2)
  }

  steps
}

// Only the route and the steps matter here.
fn random_plan(edit rng: Rng) -> Reservation {
  (never_read, first) = (Moment.epoch(), rng.below(3))
  transfer = Transfer {
    size: 1,
    source: "set",
    destination: "lab",
    ready: never_read,
    deadline: never_read,
  }

  steps = random_steps(edit rng)
  Reservation {
    owner: "bo",
    transfer,
    route: link_names[first..first + 1 + rng.below(3 - first)],
    steps,
    hold: steps[0],
  }
}

fn speed_at(steps: [Span], second: Int) -> Int {
  steps.sum(step => if step.from <= second < step.until { step.amount } else { 0 })
}

fn model_free(
  fixed: Map<Text, BookedLink>,
  earlier: [Reservation],
  route: [Text],
  second: Int,
) -> Int {
  free = route.map(name => {
    taken = earlier.filter(plan => plan.route.has(name)).sum(plan => speed_at(plan.steps, second))
    max(capacity - speed_at(fixed[name].ledger.booked, second) - taken, 0)
  })

  free.min() else panic("no links")
}

test "each movable booking counts what's fixed and the turns before its own" (seed: u32) {
  var rng = random.new(seed), fixed = Map<Text, BookedLink>()
  for name in link_names {
    booked = random_steps(edit rng) + random_steps(edit rng)  // These may overbook the link.
    fixed[name] = BookedLink { name, from: "set", to: "lab", ledger: Ledger { capacity, booked } }
  }

  from = rng.below(15)
  var plans = List.filled_by(1 + rng.below(6), _ => random_plan(edit rng))
  var traffic = Traffic(fixed, plans, from)
  for _ in 0..6 {
    var misfits = List<Size>()
    for i, plan in plans {
      speeds = traffic.speeds_for(i, plan.route)
      for second in from..all_clear {
        free = model_free(fixed, plans[..i], plan.route, second)
        expect speed_at(speeds, second) == free
        if speed_at(plan.steps, second) > free { misfits.push(i) }
      }
    }

    expect traffic.first_misfit() == misfits.first()
    position = misfits.first() else rng.below(plans.size)
    plans[position].steps = random_steps(edit rng)
    traffic.move(position, plans[position])
  }
}
