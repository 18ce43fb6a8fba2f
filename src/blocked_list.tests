import engine/spans
import ./study { Study, policy_with }
import ./usage_log

test "each block is listed under its user and policy, with the most blocked users first" {
  log = usage_log.parse("""
    user,time,used
    a,2027-01-04,6
    a,2027-01-04 00:03,9
    b,2027-01-04,1
    c,2027-01-04 00:04,6
    c,2027-01-04 00:09,11
    d,2027-01-04,6
    d,2027-01-04 00:03,9
    """)
  policies = [policy_with(5, grace_length: 4), policy_with(5, grace_length: 2)]
  rows = of_results(Study { policies, users: :recorded(log, spans.whole(log.length())) }.run())
  expect rows.map(
    row => (row.user, row.policy, row.outcome.first_blocked, row.outcome.tally.minutes_refused())
  ) == [(3, 0, 8, 2), (3, 1, 6, 4), (1, 1, 2, 2), (4, 1, 2, 2)]
}
