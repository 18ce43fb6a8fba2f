// Writes the table that compares the policies, and says who was blocked.
import unicode
import units { format_bytes, format_minutes }
import engine/policy { Policy }
import engine/tally { Tally }
import plot/timeline
import ./blocked_list
import ./population { UserNumber }
import ./ranking
import ./study { Results, Study }

const nobody_blocked = "Nobody was blocked."

pub fn text(study: Study, results: Results, drawn: [UserNumber]) -> Text {
  ending = match study.users {
    :made_up(_, _) => worst_cases(results)
    :recorded(_, _) => whom_to_warn(study, results, Set.of(drawn))
  }

  """
    {study.users.count().with_noun("user", "users")} {study.users.describe()}

    {policy_table(study.policies)}
    {results_table(study, results)}
    A block lasts from a refused write until a write is accepted in full. Times are
    totals over all users, apart from the longest stay above the soft limit.

    {ending}

    """
}

// Says whose timelines to look at first.
fn worst_cases(results: Results) -> Text {
  blocked = ranking.most_blocked(results, 5).filter(user => results.minutes_refused[user - 1] > 0)
  if blocked.is_empty() { return nobody_blocked }
  "Blocked longest, over all policies: {blocked.map(user => "user {user}").join(", ")}."
}

fn whom_to_warn(study: Study, results: Results, drawn: Set<UserNumber>) -> Text {
  blocked = blocked_list.of_results(results)
  if blocked.is_empty() { return nobody_blocked }

  var rows: List<List<Text>> = [
    ["User", "Policy", "First blocked", "Blocks", "Time refused", "Timeline"],
  ]
  for row in blocked {
    first_minute = row.outcome.first_blocked else panic("a block has a first minute")
    rows.push([
      study.users.name(row.user),
      study.policies[row.policy].name,
      study.users.clock().format(first_minute),
      row.outcome.tally.blocks.with_commas(),
      format_minutes(row.outcome.tally.minutes_refused()),
      if drawn.has(row.user) { timeline.file_name(row.user) } else { "-" },
    ])
  }

  align(rows, name_columns: 2).trim_suffix("\n")
}

fn policy_table(policies: [Policy]) -> Text {
  header: List<Text> = ["Policy", "Soft limit", "Hard limit", "Grace", "Recovery"]
  align([header] + policies.map(policy => policy_row(policy)))
}

fn policy_row(policy: Policy) -> List<Text> {
  [
    policy.name,
    format_bytes(policy.soft_limit),
    format_bytes(policy.hard_limit),
    format_minutes(policy.grace_length),
    format_minutes(policy.recovery_window),
  ]
}

fn results_table(study: Study, results: Results) -> Text {
  var rows: List<List<Text>> = [
    ["", "Users", "", "Refused as", "Refused at", "Time above", "Share", "Longest", "Grace"],
    [
      "Policy", "blocked", "Blocks", "grace ran out", "hard limit", "soft limit", "of time",
      "stay above", "resets",
    ],
  ]
  all_minutes = study.users.count() * study.users.period().length()
  for at, policy in study.policies {
    rows.push(results_row(policy, results.totals[at], all_minutes))
  }

  align(rows)
}

fn results_row(policy: Policy, total: Tally, all_minutes: Int) -> List<Text> {
  [
    policy.name,
    total.blocked_users.with_commas(),
    total.blocks.with_commas(),
    format_minutes(total.minutes_refused_for_grace),
    format_minutes(total.minutes_refused_at_hard_limit),
    format_minutes(total.minutes_above_soft_limit),
    "{(100.0 * F64(total.minutes_above_soft_limit) / F64(all_minutes)).to_fixed(1)}%",
    format_minutes(total.longest_above_soft_limit),
    total.resets.with_commas(),
  ]
}

// Puts the names on the left, and lines up the numbers on the right.
fn align(rows: [List<Text>], name_columns: Size = 1) -> Text {
  alignments = List.filled_by(rows[0].size, at => if at < name_columns {
    unicode.Align.left
  } else {
    unicode.Align.right
  })

  unicode.format_table(rows, alignments)
}
