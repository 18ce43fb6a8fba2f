import ./population { Population }

test "each number is in its own column" {
  week = Policy {
    name: "week",
    soft_limit: 1024,
    hard_limit: 2048,
    grace_length: 10080,
    recovery_window: 90,
  }

  plan = Study {
    policies: [week],
    users: :made_up(Population { seed: 5, scale: 512, days: 10 }, 4),
  }

  total = Tally {
    blocked_users: 3,
    blocks: 1200,
    minutes_refused_for_grace: 1441,
    minutes_refused_at_hard_limit: 1,
    minutes_above_soft_limit: 7200,
    longest_above_soft_limit: 125,
    resets: 7,
  }

  expect text(plan, Results { totals: [total], minutes_refused: [1, 0, 1440, 1] }, []) == """
    4 users over 10 days, at a scale of 512 B, with seed 5

    Policy  Soft limit  Hard limit  Grace  Recovery
    week       1.0 KiB     2.0 KiB     7d    1h 30m

              Users             Refused as  Refused at  Time above    Share     Longest   Grace
    Policy  blocked  Blocks  grace ran out  hard limit  soft limit  of time  stay above  resets
    week          3   1,200          1d 1m          1m          5d    12.5%       2h 5m       7

    A block lasts from a refused write until a write is accepted in full. Times are
    totals over all users, apart from the longest stay above the soft limit.

    Blocked longest, over all policies: user 3, user 1, user 4.

    """
}

expect worst_cases(Results { totals: [], minutes_refused: [0, 0] }) == "Nobody was blocked."

test "the five users who were blocked longest are named, worst first" {
  expect worst_cases(Results { totals: [], minutes_refused: [4, 0, 9, 1, 4, 7, 2, 3] })
    == "Blocked longest, over all policies: user 3, user 6, user 1, user 5, user 8."
}
