test "the most blocked users come first" {
  results = Results { totals: [], minutes_refused: [5, 0, 9, 5] }
  expect most_blocked(results, 2) == [3, 1]
  expect most_blocked(results, 9) == [3, 1, 4, 2]
  expect most_blocked(results, 0).is_empty()
}
