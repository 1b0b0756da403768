import random
import ./spans { random_free }

test "the search expects a route to finish just when its schedule would" (seed: u32) {
  var rng = random.new(seed)
  (first, second) =
    (random_free(edit rng, rng.below(80)), random_free(edit rng, rng.below(each(3, 80))))
  windows = random_free(edit rng, rng.below(40)).filter(_ => rng.below(2) == 0)
  for size in [1, 1 + rng.below(50), 1 + rng.below(2_000), 1_000_000_000_000_000] {
    steps = schedule.earliest_steps(schedule.narrowest(first, second), windows, size)
    finish = steps.map(found => Int(found[found.size - 1].until)) else Int.max_value()
    expect finish_time(first, second, windows, size) == finish

    // These leave out the times at which nothing is free.
    (a, b) = (schedule.narrowest(first, first), schedule.narrowest(second, second))
    expect finish_time(b, a, windows, size) == finish
  }
}

expect finish_time(no_limit, no_limit, no_limit, 1_000_000_000_000_000) == 1

test "a route's speeds are the same in whatever order its links are combined" (seed: u32) {
  var rng = random.new(seed), plain: List<Span> = no_limit
  var speeds = Speeds.unlimited(), effort = Effort { work: 30_000_000 }
  links = List.filled_by(2 + rng.below(8), _ => random_free(edit rng, [0, 1, 80][rng.below(3)]))
  for free in links {
    plain = schedule.narrowest(plain, free)
    speeds = speeds.through(free, edit effort)
  }

  expect schedule.narrowest(speeds.many, speeds.few else Frozen.of(no_limit)) == plain
  expect schedule.narrowest_of(links) == plain
}
