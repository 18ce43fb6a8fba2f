import ./policy { Bytes, short_grace }
import ./replay

fn tally_of(demand: [Bytes]) -> Tally { tally_in(demand, 0, demand.size) }

fn tally_in(demand: [Bytes], start: Size, end: Size) -> Tally {
  outcome_in(demand, start, end).tally
}

fn outcome_in(demand: [Bytes], start: Size, end: Size) -> Outcome {
  Outcome.of(short_grace, replay.replay(short_grace, demand), Span { start, end })
}

test "a user who stays within the soft limit adds nothing" {
  expect outcome_in([0, 10, 5], 0, 3) == Outcome { tally: Tally {}, first_blocked: none }
}

test "users add up, apart from the longest stay above the soft limit" {
  first = outcome_in([5, 11, 10, 12, 13, 14, 7, 7, 8, 30, 31, 32], 0, 12)
  expect first.first_blocked == 4
  var total = copy first.tally
  expect total == Tally {
    blocked_users: 1,
    blocks: 2,
    minutes_refused_for_grace: 2,
    minutes_refused_at_hard_limit: 3,
    minutes_above_soft_limit: 7,
    longest_above_soft_limit: 3,
    resets: 1,
  }

  second = outcome_in([21, 22, 23, 24, 0, 0], 0, 6)
  expect second.first_blocked == 0
  total.add(second.tally)
  total.add(tally_of([11, 0, 0]))
  expect total == Tally {
    blocked_users: 2,
    blocks: 3,
    minutes_refused_for_grace: 3,
    minutes_refused_at_hard_limit: 6,
    minutes_above_soft_limit: 12,
    longest_above_soft_limit: 4,
    resets: 3,
  }

  expect total.minutes_refused() == 9
}

type Level = Int where 0 <= it <= 6

test "blocks are the runs of refusals among a user's writes, whatever comes between the writes" (
  grace_length: Level,
  recovery_window: Level,
  levels: List<Level>,
) {
  policy = Policy { ..short_grace, grace_length, recovery_window }
  demand = levels.map(level => Bytes(level * 5))
  var writes = ""
  for now, minute in replay.replay(policy, demand) {
    if demand[now] > (demand.get(now - 1) else 0) {
      writes.add(if minute.usage == minute.requested { " " } else { "x" })
    }
  }

  tally = Outcome.of(policy, replay.replay(policy, demand), spans.whole(demand.size)).tally
  expect tally.blocks == writes.words().count()
}

// Grace starts in minute 1, writes are refused in minutes 4, 5 and 7, and grace resets in minute 9.
const lockout: List<Bytes> = [5, 11, 12, 13, 14, 15, 15, 16, 4, 4, 4]

test "a block and a stay that began before the period count from their first minute in it" {
  expect tally_in(lockout, 5, 8) == Tally {
    blocked_users: 1,
    blocks: 1,
    minutes_refused_for_grace: 2,
    minutes_above_soft_limit: 3,
    longest_above_soft_limit: 3,
  }

  expect outcome_in(lockout, 5, 8).first_blocked == 5
  expect outcome_in(lockout, 6, 11).first_blocked == 7
}

test "a block with no refused write in the period doesn't count" {
  expect tally_in(lockout, 6, 7)
    == Tally { minutes_above_soft_limit: 1, longest_above_soft_limit: 1 }
  expect outcome_in(lockout, 6, 7).first_blocked is none
}

test "a reset counts in the period that has its minute, wherever its recovery began" {
  expect tally_in(lockout, 9, 10) == Tally { resets: 1 }
  expect tally_in(lockout, 8, 9) == Tally {} and tally_in(lockout, 10, 11) == Tally {}
  expect [8, 9, 10].all(start => outcome_in(lockout, start, start + 1).first_blocked is none)
}

test "two periods that meet count each minute and reset once, and share at most one block" (
  earlier: List<Level>,
  later: List<Level>,
) {
  demand = (earlier + later).map(level => Bytes(level * 5))
  all = tally_of(demand)
  var sum = tally_in(demand, 0, earlier.size)
  sum.add(tally_in(demand, earlier.size, demand.size))
  expect sum.minutes_refused_for_grace == all.minutes_refused_for_grace
  expect sum.minutes_refused_at_hard_limit == all.minutes_refused_at_hard_limit
  expect sum.minutes_above_soft_limit == all.minutes_above_soft_limit
  expect sum.resets == all.resets

  is_shared = spans.blocks(replay.replay(short_grace, demand)).any(block => {
    block.start < earlier.size < block.end and tally_in(demand, earlier.size, block.end).blocks > 0
  })

  expect sum.blocks == all.blocks + if is_shared { 1 } else { 0 }
}
