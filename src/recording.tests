import engine/policy { Policy }
import engine/replay

fn recording_of(users: [(Text, List<(DateTime, Bytes)>)]) -> Recording {
  Recording(Map.of(users, ((name, readings)) => (name, Map.of_pairs(readings))))
}

test "demand is 0 before the first reading, and stays at the last" {
  recording = recording_of([("a", [(104, 9), (102, 5)]), ("b", [(106, 2)]), ("c", [(100, 1)])])
  expect (recording.first, recording.last, recording.length()) == (100, 106, 7)
  expect recording.demand(1) == [0, 0, 5, 7, 9, 9, 9]
  expect recording.demand(2) == [0, 0, 0, 0, 0, 0, 2]
  expect recording.demand(3) == [1, 1, 1, 1, 1, 1, 1]
}

test "one reading makes a run of one minute" {
  expect recording_of([("a", [(5, 7)])]).demand(1) == [7]
}

test "the line is rounded down, whether it rises or falls" {
  expect recording_of([("a", [(0, 0), (3, 2), (6, 0)])]).demand(1) == [0, 0, 1, 2, 1, 0, 0]
}

test "the line is exact at the largest size" {
  most = Int.max_value()
  expect recording_of([("a", [(0, 0), (3, most), (5, 0)])]).demand(1)
    == [0, 3_074_457_345_618_258_602, 6_148_914_691_236_517_204, most, (1 << 62) - 1, 0]
}

test "users are numbered in the byte order of their names" {
  names: List<Text> = ["\u{1f600}", "ann", "u9", "\u{ff5e}", "Zoe", "\u{e9}", "u10", "an"]
  expect recording_of(names.map(name => (name, [(0, 0)]))).users.map(user => user.name)
    == ["Zoe", "an", "ann", "u10", "u9", "\u{e9}", "\u{ff5e}", "\u{1f600}"]
}

type Early = Int where 1 <= it <= 40
type Sizes = Map<Early, Bytes> where not it.is_empty()

// Looks for the nearest reading on each side, and weighs them by how near they are.
fn expected_demand(sizes: Sizes, time: Int) -> i128 {
  before = sizes.keys().filter(at => at <= time).max() else return 0
  after = sizes.keys().filter(at => at > time).min() else return sizes[before]
  (i128(sizes[before]) * (after - time) + i128(sizes[after]) * (time - before)) / (after - before)
}

test "under a policy that refuses nothing, a user holds just what the readings say" (sizes: Sizes) {
  recording = recording_of([
    ("a", sizes.map((time, used) => (DateTime(time), used))),
    ("b", [(0, 0), (41, 0)]),
  ])
  most = Int.max_value()
  open = Policy {
    name: "",
    soft_limit: most,
    hard_limit: most,
    grace_length: 0,
    recovery_window: 0,
  }

  minutes = replay.replay(open, recording.demand(1))
  expect minutes.size == 42
  for time, minute in minutes { expect minute.usage == expected_demand(sizes, time) }
}

test "a period includes both of its minutes, and stops at the log's ends" {
  recording = recording_of([("a", [(100, 1), (109, 1)])])
  expect recording.period(102, 104) == Span { start: 2, end: 5 }
  expect recording.period(109, none) == Span { start: 9, end: 10 }
  expect recording.period(none, 100) == Span { start: 0, end: 1 }
  expect recording.period(each(none, 0, 100), each(none, 109, 110)) == Span { start: 0, end: 10 }
}

test "dates can leave none of a log's minutes" {
  recording = recording_of([("a", [(100, 1), (109, 1)])])
  expect recording.period(105, 104) is none
  expect recording.period(110, each(none, 120)) is none
  expect recording.period(each(none, 90), 99) is none
}
