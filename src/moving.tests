import ./booking { Transfer }
import ./spans { span_of }
import ./units { end_of_time }

// 300 bytes that were ready at 0, and whose backups take 30 seconds.
fn plan_of(steps: List<Span>, deadline: Int = 200) -> Reservation {
  transfer = Transfer {
    size: 300,
    source: "set",
    destination: "lab",
    ready: Moment.epoch(),
    deadline: Moment.from_seconds(deadline),
    flexible: true,
  }

  hold = span_of(steps[0].from, steps[steps.size - 1].until + 30, 300)
  Reservation { owner: "bo", transfer, route: ["fiber"], steps, hold }
}

fn speeds_around(booked: List<Span>) -> List<Span> { Ledger { capacity: 10, booked }.free() }

const empty_disk = Ledger { capacity: 400 }

test "a moved plan keeps every second that has begun, and joins steps that meet at one speed" {
  was = plan_of([span_of(0, 4, 10), span_of(4, 30, 10)])
  speeds = speeds_around([span_of(0, 20, 10)])
  for (now, cut) in [(12s, 12), (12s + 1us, 13)] {
    expect replan(was, speeds, empty_disk, Moment.epoch() + now)
      == plan_of([span_of(0, cut, 10), span_of(20, 50 - cut, 10)])
  }

  expect replan(was, speeds_around([span_of(15, 20, 4)]), empty_disk, Moment.from_seconds(12))
    == plan_of([span_of(0, 15, 10), span_of(15, 20, 6), span_of(20, 32, 10)])
}

test "a moved plan never starts sooner, though it may finish sooner" {
  was = plan_of([span_of(50, 110, 5)])
  expect replan(was, speeds_around([span_of(60, 70, 10)]), empty_disk, Moment.epoch())
    == plan_of([span_of(50, 60, 10), span_of(70, 90, 10)])
}

test "a moved plan may finish at its deadline, and no later" {
  (steps, speeds) = ([span_of(0, 30, 10)], speeds_around([span_of(0, 10, 10)]))
  expect replan(plan_of(steps, 40), speeds, empty_disk, Moment.epoch())
    == plan_of([span_of(10, 40, 10)], 40)
  expect replan(plan_of(steps, 39), speeds, empty_disk, Moment.epoch()) is none
}

test "a moved plan waits for room on the disk only if it hasn't started" {
  (was, speeds) = (plan_of([span_of(0, 30, 10)]), speeds_around([span_of(10, 20, 10)]))
  disk = Ledger { capacity: 400, booked: [span_of(69, 120, 101)] }
  expect replan(was, speeds, disk, Moment.epoch()) == plan_of([span_of(120, 150, 10)])
  expect replan(was, speeds, disk, Moment.epoch() + 1us) is none

  just_in_time = Ledger { capacity: 400, booked: [span_of(70, end_of_time, 101)] }
  expect replan(was, speeds, just_in_time, Moment.from_seconds(1))
    == plan_of([span_of(0, 10, 10), span_of(20, 40, 10)])
}
