const gib = 1 << 30

test "time runs to the right, and size goes up" {
  frame = Frame { length: 4, peak: 100 }
  expect frame.curve([0, 55, 100, 0]) == "0.0,170.0 270.0,85.0 540.0,15.5 810.0,170.0"
  expect frame.x(4) == 1080.0
}

test "ticks are round numbers" {
  expect Frame { length: 1440, peak: 1 }.time_ticks() == [0, 360, 720, 1080, 1440]
  expect Frame { length: 30 * 1440, peak: 1 }.time_ticks().map(minute => minute / 1440)
    == [0, 5, 10, 15, 20, 25, 30]
  expect Frame { length: 1, peak: 17 * gib }.size_ticks() == [0, 5 * gib, 10 * gib, 15 * gib]
  expect Frame { length: 1, peak: 1900 }.size_ticks() == [0, 512, 1024, 1536]
}

test "any size has a few ticks, all within the plot" (size: Bytes) {
  frame = Frame { length: 1, peak: max(size, 1) }
  ticks = frame.size_ticks()
  expect 2 <= ticks.size <= 6
  expect ticks.all(tick => 0.0 <= frame.y(tick) <= 170.0)
}

test "a curve keeps a dip and a peak that last one minute" {
  var values = List.filled(100_000, Bytes(50))
  values[777] = 99
  values[778] = 1
  values[99_999] = 2
  kept = extremes(values, 10)
  expect kept.has(777) and kept.has(778) and kept.has(99_999)
  expect kept.is_sorted() and kept.size <= 20
}
