import engine/policy { Bytes }
import engine/spans { Span }
import ./population { Population }
import ./ranking
import ./usage_log

pub fn policy_with(
  soft_limit: Bytes,
  grace_length: Size = 1440,
  recovery_window: Size = 720,
) -> Policy {
  Policy { name: "test", soft_limit, hard_limit: 1_500_000, grace_length, recovery_window }
}

fn study_of(policies: [Policy]) -> Study {
  Study { policies, users: :made_up(Population { seed: 1, scale: 1_000_000, days: 20 }, 12) }
}

test "a policy's results don't depend on the policies beside it" {
  strict = policy_with(600_000)
  loose = policy_with(900_000)
  together = study_of([strict, loose, strict]).run().totals
  expect together[0] == study_of([strict]).run().totals[0]
  expect together[1] == study_of([loose]).run().totals[0]
  expect together[2] == together[0] and together[1] != together[0]
}

test "every user is counted once, though they're replayed at the same time" {
  total = study_of([policy_with(0, grace_length: 0)]).run().totals[0]
  expect total.blocked_users == 12
  expect total.minutes_above_soft_limit == 12 * 20 * 1440
}

test "longer grace refuses less and leaves usage above the soft limit for longer" {
  totals = study_of([policy_with(700_000, 60), policy_with(700_000, 7 * 1440)]).run().totals
  expect totals[0].minutes_refused_for_grace > totals[1].minutes_refused_for_grace
  expect totals[0].minutes_above_soft_limit < totals[1].minutes_above_soft_limit
}

// Returns the time above the soft limit, with the limits and the users counted in this unit.
fn minutes_above_in(unit: Size) -> Int {
  policy = Policy { ..policy_with(0), soft_limit: 700 * unit, hard_limit: 840 * unit }
  population = Population { seed: 1, scale: 1000 * unit, days: 20 }
  Study {
    policies: [policy],
    users: :made_up(population, 12),
  }.run().totals[0].minutes_above_soft_limit
}

test "small limits give the same time above the soft limit as large ones, to a fiftieth" {
  large = minutes_above_in(1 << 30)
  expect (minutes_above_in(each(1, 10, 100)) - large).abs() < large / 50
}

test "each user's refusals are kept under their own number" {
  plan = study_of([policy_with(600_000), policy_with(900_000)])
  results = plan.run()
  for user in 1..=12 {
    expect results.minutes_refused[user - 1]
      == plan.replay_user(user).sum(outcome => outcome.tally.minutes_refused())
  }
}

test "recorded users are replayed by the same rules, each over the whole run" {
  log = usage_log.parse(
    "user,time,used\na,2027-01-04,9\nb,2027-01-04 00:05,6\nb,2027-01-04 00:09,10"
  )
  users = Users.recorded(log, spans.whole(log.length()))
  results = Study { policies: [policy_with(5, grace_length: 2)], users }.run()
  expect results.minutes_refused == [0, 3]
  expect results.totals[0].minutes_above_soft_limit == 10 + 5
}

test "made-up users' own outcomes aren't kept" {
  expect study_of([policy_with(0)]).run().outcomes.is_empty()
}

test "users are counted and ranked by the period alone, with the grace that they had left" {
  log = usage_log.parse("""
    user,time,used
    a,2027-01-04,6
    a,2027-01-04 00:07,13
    b,2027-01-04 00:04,6
    b,2027-01-04 00:09,11
    """)
  policies = [policy_with(5, grace_length: 2)]
  all = Study { policies, users: :recorded(log, spans.whole(10)) }.run()
  expect all.minutes_refused == [6, 4] and ranking.most_blocked(all, 1) == [1]

  late = Study { policies, users: :recorded(log, Span { start: 7, end: 9 }) }.run()
  expect late.minutes_refused == [1, 2] and ranking.most_blocked(late, 1) == [2]
  expect late.totals[0].minutes_above_soft_limit == 2 + 2
}
