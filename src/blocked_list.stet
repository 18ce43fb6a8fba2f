// Lists the recorded users whom each policy blocked.
import engine/tally { Outcome, Tally }
import ./population { UserNumber }
import ./ranking
import ./study { Results, tally_at }

// How a user fared under a policy that blocked them. `policy` is its position in the study.
pub data Blocked { user: UserNumber, policy: Size, outcome: Outcome }

// Returns each recorded user and policy with a block, by the users' ranking and then by policy.
pub fn of_results(results: Results) -> List<Blocked> {
  require results.outcomes.size == results.minutes_refused.size
  claim every row in result {
    results.outcomes.get(row.user - 1)?.get(row.policy) == row.outcome
      and row.outcome.tally.blocks > 0
  }

  // For each policy, the list adds up to the table.
  claim if results.is_itemized() {
    every at, total in results.totals {
      every column: Column { listed(result, at, column) == column.in_table(total) }
    }
  }

  ranked = ranking.most_blocked(results, results.outcomes.size)
  var rows = List<Blocked>()
  for place, user in ranked {
    invariant if results.is_itemized() {
      every at in 0..results.totals.size {
        every column: Column {
          listed(rows, at, column)
            == ranked[..place].sum(done => column.in_table(tally_of(results, done, at)))
        }
      }
    }

    rows.append(blocks_of(user, results.outcomes[user - 1]))
  }

  prove every at in 0..results.totals.size, column: Column {
    if results.is_itemized() {
      ranked.sum(user => column.in_table(tally_of(results, user, at)))
        == column.in_table(results.totals[at])
    }
  } by {
    if results.is_itemized() { ranking_adds_up(results, ranked, at, column) }
  }

  rows
}

fn blocks_of(user: UserNumber, outcomes: [Outcome]) -> List<Blocked> {
  claim every row in result {
    row.user == user and outcomes.get(row.policy) == row.outcome and row.outcome.tally.blocks > 0
  }

  claim if (every outcome in outcomes { outcome.tally.is_of_one_user() }) {
    every at: Size, column: Column {
      listed(result, at, column) == column.in_table(tally_at(outcomes, at))
    }
  }

  var rows = List<Blocked>()
  for policy, outcome in outcomes {
    // The rows so far account for just the policies before this one.
    invariant if (every own in outcomes { own.tally.is_of_one_user() }) {
      every at: Size, column: Column {
        listed(rows, at, column)
          == if at < policy { column.in_table(tally_at(outcomes, at)) } else { 0 }
      }
    }

    if outcome.tally.blocks > 0 { rows.push(Blocked { user, policy, outcome }) }
  }

  rows
}

// What the list and the table both give for a policy.
type Column = users_blocked | blocks | time_refused

spec fn Column.in_table(self, tally: Tally) -> Int {
  match self {
    :users_blocked => tally.blocked_users
    :blocks => tally.blocks
    :time_refused => tally.minutes_refused_for_grace + tally.minutes_refused_at_hard_limit
  }
}

// Adds up the list's rows for the policy at this position. Each row counts as one user.
spec fn listed(rows: [Blocked], at: Int, column: Column) -> Int {
  rows.sum(row => if row.policy != at {
    0
  } else if column is :users_blocked {
    1
  } else {
    column.in_table(row.outcome.tally)
  })
}

spec fn tally_of(results: Results, user: Int, at: Int) -> Tally {
  if 1 <= user <= results.outcomes.size {
    tally_at(results.outcomes[user - 1], at)
  } else {
    Tally {}
  }
}

// The order in which the users are taken doesn't change a total.
proof fn ranking_adds_up(results: Results, ranked: [UserNumber], at: Size, column: Column) {
  require results.is_itemized() and at < results.totals.size
  require is_permutation(ranked, range_list(1, results.outcomes.size + 1))
  claim ranked.sum(user => column.in_table(tally_of(results, user, at)))
    == column.in_table(results.totals[at])

  spec numbers = range_list(1, results.outcomes.size + 1)
  permutation_sum(ranked, numbers, user => column.in_table(tally_of(results, user, at)))
  prove numbers.map(user => column.in_table(tally_of(results, user, at)))
    == results.outcomes.map(row => column.in_table(tally_at(row, at)))
  prove results.outcomes.sum(row => column.in_table(tally_at(row, at)))
      == column.in_table(results.totals[at]) by {
    cases column
  }
}
