import ./spans { span_of }

test "a route is as fast as its narrowest link, and equal speeds are joined" {
  first = [span_of(0, 4, 9), span_of(4, 6, 7), span_of(6, 8, 0), span_of(8, 20, 9)]
  second = [span_of(0, 10, 5), span_of(10, 20, 12)]
  expect narrowest(first, second) == [span_of(0, 6, 5), span_of(8, 10, 5), span_of(10, 20, 9)]
}

test "a transfer slows down, pauses and speeds up, and its last second is rounded up" {
  speeds = [span_of(0, 2, 10), span_of(2, 4, 3), span_of(6, 50, 10)]
  always_open = [span_of(0, 50, 1)]
  expect earliest_steps(speeds, always_open, 26) == [span_of(0, 2, 10), span_of(2, 4, 3)]
  expect earliest_steps(speeds, always_open, 27)
    == [span_of(0, 2, 10), span_of(2, 4, 3), span_of(6, 7, 10)]
  expect earliest_steps(speeds, always_open, 467) is none
}

test "a gap on the disk is used only if the transfer and its backups both fit in it" {
  disk = Ledger { capacity: 100, booked: [span_of(3, 6, 50), span_of(10, 20, 51)] }
  speeds = [span_of(0, end_of_time, 10)]
  job = Job { size: 50, ready: 1, backup_seconds: 4 }
  expect earliest_steps(speeds, disk_windows(disk, job), 50) == [span_of(1, 6, 10)]
  expect earliest_steps(speeds, disk_windows(disk, Job { ..job, ready: 2 }), 50)
    == [span_of(20, 25, 10)]
}

test "the extremes of size and speed don't overflow" {
  petabyte = 1_000_000_000_000_000
  fastest = [span_of(0, end_of_time, 1_000_000_000_000)]
  expect earliest_steps(fastest, fastest, petabyte) == [span_of(0, 1000, 1_000_000_000_000)]
  expect earliest_steps([span_of(0, end_of_time, 1)], fastest, petabyte) is none
}
