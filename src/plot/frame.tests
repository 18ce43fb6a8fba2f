import units/run_clock { clock_from }

const gib = 1 << 30

fn frame_of(length: Size, peak: Bytes) -> Frame {
  Frame { period: spans.whole(length), peak, clock: :elapsed }
}

test "time runs to the right, and size goes up" {
  frame = frame_of(4, 100)
  expect frame.curve([0, 55, 100, 0]) == "0.0,170.0 270.0,85.0 540.0,15.5 810.0,170.0"
  expect frame.x(4) == 1080.0
}

test "ticks are round numbers" {
  expect frame_of(1440, 1).time_ticks() == [0, 360, 720, 1080, 1440]
  expect frame_of(30 * 1440, 1).time_ticks().map(minute => minute / 1440)
    == [0, 5, 10, 15, 20, 25, 30]
  expect frame_of(1, 17 * gib).size_ticks() == [0, 5 * gib, 10 * gib, 15 * gib]
  expect frame_of(1, 1900).size_ticks() == [0, 512, 1024, 1536]
}

test "any size has a few ticks, all within the plot" (size: Bytes) {
  frame = frame_of(1, max(size, 1))
  ticks = frame.size_ticks()
  expect 2 <= ticks.size <= 6
  expect ticks.all(tick => 0.0 <= frame.y(tick) <= 170.0)
}

test "a curve keeps a dip and a peak that last one minute" {
  var values = List.filled(100_000, Bytes(50))
  values[777] = 99
  values[778] = 1
  values[99_999] = 2
  kept = extremes(values, 10)
  expect kept.has(777) and kept.has(778) and kept.has(99_999)
  expect kept.is_sorted() and kept.size <= 20
}

fn date_labels(start: Str, length: Size) -> List<Text> {
  frame = Frame { period: spans.whole(length), peak: 1, clock: clock_from(start) }
  frame.time_ticks().map(minute => frame.clock.format(minute))
}

test "a log's ticks are at round times, wherever it starts" {
  expect date_labels("2027-01-04 09:31", 1) == ["2027-01-04 09:31", "2027-01-04 09:32"]
  expect date_labels("2028-02-28 23:07", 121)
    == ["2028-02-28 23:30", "2028-02-29 00:00", "2028-02-29 00:30", "2028-02-29 01:00"]
  expect date_labels("2027-01-04 09:31", 90 * 1440) == [
    "2027-01-05 00:00", "2027-01-25 00:00", "2027-02-14 00:00", "2027-03-06 00:00",
    "2027-03-26 00:00",
  ]
}

fn check_date_ticks(start: DateTime, length: Size) {
  frame = Frame { period: spans.whole(length), peak: 1, clock: :dated(start) }
  xs = frame.time_ticks().map(minute => frame.x(minute))
  expect xs.size >= 2 and xs.all(x => 0.0 <= x <= 1080.0)
  expect (every at in 1..xs.size { xs[at] - xs[at - 1] > 134.9 })
}

test "a log of any length has a few ticks, which are within the plot and far enough apart" {
  start = each(0, 1, 1439)
  for length in 1..=10 * 1440 { check_date_ticks(start, length) }
  for days in 10..=3650 {
    for extra in [-1, 0, 1] { check_date_ticks(start, days * 1440 + extra) }
  }
}
