// Replays every policy over every user.
import cores
import engine/policy { Policy }
import engine/replay
import engine/tally { Outcome, Tally }
import ./population { UserNumber }
import ./users { Users }

pub data Study { policies: List<Policy>, users: Users }

pub data Results {
  totals: List<Tally>,         // for each of the study's policies, in their order
  minutes_refused: List<Int>,  // for each user, from user 1 on, under all the policies together

  // For each user, an outcome for each policy. It's empty for made-up users, who can be too many.
  outcomes: List<List<Outcome>> = [],
}

pub fn Study.run(self) -> Results {
  claim result.totals.size == @policies.size and result.minutes_refused.size == @users.count()
  claim if user_numbers(@users.count()).map(user => @replay_user(user)) returns by_user {
    adds_up(result, by_user)
      and if @users is :recorded(_, _) { result.outcomes == by_user and result.is_itemized() }
  }

  keeps_outcomes = @users is :recorded(_, _)
  empty = Results { totals: List.filled(@policies.size, Tally {}), minutes_refused: [] }
  progress = cores.fold(
    user_numbers(@users.count()),
    :in_order,
    Progress { results: empty, keeps_outcomes, by_user: proof_only([]) },
    user => @replay_user(user),
    (edit so_far, take outcomes) => so_far.add_user(outcomes),
  )

  progress.results
}

// The results of the users so far. The proof keeps each one's outcomes, even if the results don't.
type Progress { results: Results, keeps_outcomes: Bool, by_user: ProofOnly<List<List<Outcome>>> }
  claim adds_up(@results, @by_user)
  claim if @keeps_outcomes { @results.outcomes == @by_user }

fn Progress.add_user(edit self, outcomes: List<Outcome>) {
  require outcomes.size == @results.totals.size
  claim @by_user == old @by_user + [outcomes] and @keeps_outcomes == old @keeps_outcomes
  claim @results.totals.size == old @results.totals.size

  for at, outcome in outcomes {
    // The totals before `at` include this user.
    invariant @results.totals.size == outcomes.size
    invariant every done in 0..at {
      is_total(@results.totals[done], old @by_user + [outcomes], done)
    }

    // The totals that the loop has yet to reach are as they were.
    invariant every rest in at..outcomes.size {
      @results.totals[rest] == (old @results.totals)[rest]
    }

    @results.totals[at].add(outcome.tally)
  }

  @results.minutes_refused.push(outcomes.sum(outcome => outcome.tally.minutes_refused()))
  if @keeps_outcomes { @results.outcomes.push(outcomes) }
  @by_user = proof_only(@by_user + [outcomes])
}

fn Study.replay_user(self, user: UserNumber) -> List<Outcome> {
  // Every policy meets the same demand, which is this user's.
  claim result.size == @policies.size
  claim every outcome in result { outcome.tally.is_of_one_user() }
  claim every at, policy in @policies {
    result[at] == Outcome.of(policy, replay.replay(policy, @users.demand(user)), @users.period())
  }

  demand = @users.demand(user)
  @policies.map(policy => Outcome.of(policy, replay.replay(policy, demand), @users.period()))
}

pub fn user_numbers(count: Size) -> List<UserNumber> {
  claim result == range_list(1, count + 1)

  List.filled_by(count, index => UserNumber(index + 1))
}

// The results have each user's own outcomes, and the totals are those of these.
pub spec fn Results.is_itemized(self) -> Bool {
  adds_up(self, @outcomes) and every row in @outcomes {
    every outcome in row { outcome.tally.is_of_one_user() }
  }
}

// `by_user` has a row for each user, with an outcome for each policy.
spec fn adds_up(results: Results, by_user: [List<Outcome>]) -> Bool {
  results.minutes_refused.size == by_user.size
    and (every at, total in results.totals { is_total(total, by_user, at) })
    and every at, row in by_user {
      results.minutes_refused[at] == row.sum(outcome => {
        outcome.tally.minutes_refused_for_grace + outcome.tally.minutes_refused_at_hard_limit
      })
    }
}

// The total adds up the users' tallies for the policy at this position, and has their longest stay.
spec fn is_total(total: Tally, by_user: [List<Outcome>], at: Int) -> Bool {
  total.blocked_users == by_user.sum(row => tally_at(row, at).blocked_users)
    and total.blocks == by_user.sum(row => tally_at(row, at).blocks)
    and total.minutes_refused_for_grace
      == by_user.sum(row => tally_at(row, at).minutes_refused_for_grace)
    and total.minutes_refused_at_hard_limit
      == by_user.sum(row => tally_at(row, at).minutes_refused_at_hard_limit)
    and total.minutes_above_soft_limit
      == by_user.sum(row => tally_at(row, at).minutes_above_soft_limit)
    and total.resets == by_user.sum(row => tally_at(row, at).resets)
    and (every row in by_user {
      tally_at(row, at).longest_above_soft_limit <= total.longest_above_soft_limit
    })
    and (total.longest_above_soft_limit == 0 or any row in by_user {
      tally_at(row, at).longest_above_soft_limit == total.longest_above_soft_limit
    })
}

// One user's tally for the policy at this position.
pub spec fn tally_at(row: [Outcome], at: Int) -> Tally { row.get(at)?.tally else Tally {} }
