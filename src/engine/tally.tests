import ./policy { Bytes }
import ./replay

const short_grace = Policy {
  name: "test",
  soft_limit: 10,
  hard_limit: 20,
  grace_length: 3,
  recovery_window: 2,
}

fn tally_of(demand: [Bytes]) -> Tally {
  Tally.of_user(short_grace, replay.replay(short_grace, demand))
}

test "a user who stays within the soft limit adds nothing" {
  expect tally_of([0, 10, 5]) == Tally {}
}

test "users add up, apart from the first block and the longest stay above the soft limit" {
  var total = tally_of([5, 11, 10, 12, 13, 14, 7, 7, 8, 30, 31, 32])
  expect total == Tally {
    blocked_users: 1,
    blocks: 2,
    first_blocked: 4,
    minutes_refused_for_grace: 2,
    minutes_refused_at_hard_limit: 3,
    minutes_above_soft_limit: 7,
    longest_above_soft_limit: 3,
    resets: 1,
  }

  total.add(tally_of([21, 22, 23, 24, 0, 0]))
  total.add(tally_of([11, 0, 0]))
  expect total == Tally {
    blocked_users: 2,
    blocks: 3,
    first_blocked: 0,
    minutes_refused_for_grace: 3,
    minutes_refused_at_hard_limit: 6,
    minutes_above_soft_limit: 12,
    longest_above_soft_limit: 4,
    resets: 3,
  }

  expect total.minutes_refused() == 9
}

type Level = Int where 0 <= it <= 6

test "blocks are the runs of refusals among a user's writes, whatever comes between the writes" (
  grace_length: Level,
  recovery_window: Level,
  levels: List<Level>,
) {
  policy = Policy { ..short_grace, grace_length, recovery_window }
  demand = levels.map(level => Bytes(level * 5))
  var writes = ""
  for now, minute in replay.replay(policy, demand) {
    if demand[now] > (demand.get(now - 1) else 0) {
      writes.add(if minute.usage == minute.requested { " " } else { "x" })
    }
  }

  expect Tally.of_user(policy, replay.replay(policy, demand)).blocks == writes.words().count()
}
