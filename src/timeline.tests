import ./spans { span_of }

expect Ledger { capacity: 10 }.free() == [span_of(0, end_of_time, 10)]

test "overlapping bookings add up, in whatever order they come" {
  ledger = Ledger { capacity: 10, booked: [span_of(4, 8, 7), span_of(2, 6, 5)] }
  expect ledger.free() == [
    span_of(0, 2, 10),
    span_of(2, 4, 5),
    span_of(4, 6, -2),
    span_of(6, 8, 3),
    span_of(8, end_of_time, 10),
  ]
  expect ledger.shortages() == [span_of(4, 6, -2)]
}

test "one booking may begin at the second that another ends" {
  ledger = Ledger { capacity: 10, booked: [span_of(5, end_of_time, 10), span_of(0, 5, 10)] }
  expect ledger.shortages().is_empty()
}

expect any_overlap([span_of(0, 5, 1)], [span_of(9, 10, 1), span_of(4, 6, 1)])
expect not any_overlap([span_of(2, 5, 1)], [span_of(0, 2, 1), span_of(5, 6, 1)])
