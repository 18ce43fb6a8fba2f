// Replays every policy over every user.
import cores
import engine/policy { Policy }
import engine/replay
import engine/tally { Tally }
import ./population { UserNumber }
import ./users { Users }

pub data Study { policies: List<Policy>, users: Users }

pub data Results {
  totals: List<Tally>,         // for each of the study's policies, in their order
  minutes_refused: List<Int>,  // for each user, from user 1 on, under all the policies together

  // For each user, a tally for each policy. It's empty for made-up users, who can be too many.
  tallies: List<List<Tally>> = [],
}

// How a user fared under a policy that blocked them. `policy` is its position in the study.
pub data Blocked { user: UserNumber, policy: Size, tally: Tally }

pub fn Study.run(self) -> Results {
  claim result.totals.size == @policies.size and result.minutes_refused.size == @users.count()
  claim if user_numbers(@users.count()).map(user => @tally_user(user)) returns by_user {
    adds_up(result, by_user)
      and if @users is :recorded(_, _) { result.tallies == by_user and result.is_itemized() }
  }

  is_kept = @users is :recorded(_, _)
  empty = Results { totals: List.filled(@policies.size, Tally {}), minutes_refused: [] }
  progress = cores.fold(
    user_numbers(@users.count()),
    :in_order,
    Progress { results: empty, is_kept, by_user: proof_only([]) },
    user => @tally_user(user),
    (edit so_far, take tallies) => so_far.add_user(tallies),
  )

  progress.results
}

// The results of the users so far. Unless `is_kept`, only the proof keeps each one's tallies.
type Progress { results: Results, is_kept: Bool, by_user: ProofOnly<List<List<Tally>>> }
  claim adds_up(@results, @by_user)
  claim if @is_kept { @results.tallies == @by_user }

fn Progress.add_user(edit self, tallies: List<Tally>) {
  require tallies.size == @results.totals.size
  claim @by_user == old @by_user + [tallies] and @is_kept == old @is_kept
  claim @results.totals.size == old @results.totals.size

  for at, tally in tallies {
    // The totals before `at` include this user.
    invariant @results.totals.size == tallies.size
    invariant every done in 0..at {
      is_total(@results.totals[done], old @by_user + [tallies], done)
    }

    // The totals that the loop has yet to reach are as they were.
    invariant every rest in at..tallies.size {
      @results.totals[rest] == (old @results.totals)[rest]
    }

    @results.totals[at].add(tally)
  }

  @results.minutes_refused.push(tallies.sum(tally => tally.minutes_refused()))
  if @is_kept { @results.tallies.push(tallies) }
  @by_user = proof_only(@by_user + [tallies])
}

fn Study.tally_user(self, user: UserNumber) -> List<Tally> {
  // Every policy meets the same demand, which is this user's.
  claim result.size == @policies.size
  claim every tally in result { tally.is_of_one_user() }
  claim every at, policy in @policies {
    result[at] == Tally.of_user(policy, replay.replay(policy, @users.demand(user)), @users.period())
  }

  demand = @users.demand(user)
  @policies.map(policy => Tally.of_user(policy, replay.replay(policy, demand), @users.period()))
}

// Returns the `count` users who were refused for longest, worst first, and by number in a tie.
pub fn Results.most_blocked(self, count: Size) -> List<UserNumber> {
  claim result.size == min(count, @minutes_refused.size)
  claim every user in result { user <= @minutes_refused.size }
  claim every at in 1..result.size { @ranks_above(result[at - 1], result[at]) }

  claim if count >= @minutes_refused.size {
    is_permutation(result, range_list(1, @minutes_refused.size + 1))
  }

  // Nobody is left out in favor of a user who was refused less.
  claim every user in 1..@minutes_refused.size + 1 {
    result.has(user) or every listed in result { @ranks_above(listed, user) }
  }

  ranked = user_numbers(@minutes_refused.size).sorted_by(user => -@minutes_refused[user - 1])
  prove every later in 0..ranked.size {
    every earlier in 0..later { @ranks_above(ranked[earlier], ranked[later]) }
  }

  prove every user in 1..@minutes_refused.size + 1 { ranked.has(user) }
  ranked.first_items(count)
}

// Returns each recorded user and policy with a block, by the users' ranking and then by policy.
pub fn Results.blocked(self) -> List<Blocked> {
  require @tallies.size == @minutes_refused.size
  claim every row in result {
    @tallies.get(row.user - 1)?.get(row.policy) == row.tally and row.tally.blocks > 0
  }

  // For each policy, the list adds up to the table.
  claim if @is_itemized() {
    every at, total in @totals {
      every column: Column { listed(result, at, column) == column.in_table(total) }
    }
  }

  ranked = @most_blocked(@tallies.size)
  var rows = List<Blocked>()
  for place, user in ranked {
    invariant if @is_itemized() {
      every at in 0..@totals.size {
        every column: Column {
          listed(rows, at, column)
            == ranked[..place].sum(done => column.in_table(@tally_of(done, at)))
        }
      }
    }

    rows.append(blocks_of(user, @tallies[user - 1]))
  }

  prove every at in 0..@totals.size, column: Column {
    if @is_itemized() {
      ranked.sum(user => column.in_table(@tally_of(user, at))) == column.in_table(@totals[at])
    }
  } by {
    if @is_itemized() { ranking_adds_up(self, ranked, at, column) }
  }

  rows
}

fn blocks_of(user: UserNumber, tallies: [Tally]) -> List<Blocked> {
  claim every row in result {
    row.user == user and tallies.get(row.policy) == row.tally and row.tally.blocks > 0
  }

  claim if (every tally in tallies { tally.is_of_one_user() }) {
    every at: Size, column: Column {
      listed(result, at, column) == column.in_table(share(tallies, at))
    }
  }

  var rows = List<Blocked>()
  for policy, tally in tallies {
    invariant if (every own in tallies { own.is_of_one_user() }) {
      every at: Size, column: Column {
        listed(rows, at, column)
          == if at < policy { column.in_table(share(tallies, at)) } else { 0 }
      }
    }

    if tally.blocks > 0 { rows.push(Blocked { user, policy, tally }) }
  }

  rows
}

fn user_numbers(count: Size) -> List<UserNumber> {
  claim result == range_list(1, count + 1)

  List.filled_by(count, index => UserNumber(index + 1))
}

// The results have each user's own tallies, and the totals are those of these.
spec fn Results.is_itemized(self) -> Bool {
  adds_up(self, @tallies) and every row in @tallies {
    every tally in row { tally.is_of_one_user() }
  }
}

// `by_user` has a row for each user, with a tally for each policy.
spec fn adds_up(results: Results, by_user: [List<Tally>]) -> Bool {
  results.minutes_refused.size == by_user.size
    and (every at, total in results.totals { is_total(total, by_user, at) })
    and every at, row in by_user {
      results.minutes_refused[at]
        == row.sum(tally => tally.minutes_refused_for_grace + tally.minutes_refused_at_hard_limit)
    }
}

// The total adds up the users' tallies for the policy at this position, and has their longest stay.
spec fn is_total(total: Tally, by_user: [List<Tally>], at: Int) -> Bool {
  total.blocked_users == by_user.sum(row => share(row, at).blocked_users)
    and total.blocks == by_user.sum(row => share(row, at).blocks)
    and total.minutes_refused_for_grace
      == by_user.sum(row => share(row, at).minutes_refused_for_grace)
    and total.minutes_refused_at_hard_limit
      == by_user.sum(row => share(row, at).minutes_refused_at_hard_limit)
    and total.minutes_above_soft_limit
      == by_user.sum(row => share(row, at).minutes_above_soft_limit)
    and total.resets == by_user.sum(row => share(row, at).resets)
    and (every row in by_user {
      share(row, at).longest_above_soft_limit <= total.longest_above_soft_limit
    })
    and (total.longest_above_soft_limit == 0 or any row in by_user {
      share(row, at).longest_above_soft_limit == total.longest_above_soft_limit
    })
}

spec fn share(row: [Tally], at: Int) -> Tally { row.get(at) else Tally {} }

spec fn Results.ranks_above(self, user: Int, other: Int) -> Bool {
  minutes = @minutes_refused.get(user - 1) else return false
  other_minutes = @minutes_refused.get(other - 1) else return false
  minutes > other_minutes or (minutes == other_minutes and user < other)
}

// What the list and the table both give for a policy.
type Column = users_blocked | blocks | time_refused

spec fn Column.in_table(self, tally: Tally) -> Int {
  match self {
    :users_blocked => tally.blocked_users
    :blocks => tally.blocks
    :time_refused => tally.minutes_refused_for_grace + tally.minutes_refused_at_hard_limit
  }
}

// Adds up the list's rows for the policy at this position. Each row counts as one user.
spec fn listed(rows: [Blocked], at: Int, column: Column) -> Int {
  rows.sum(row => if row.policy != at {
    0
  } else if column is :users_blocked {
    1
  } else {
    column.in_table(row.tally)
  })
}

spec fn Results.tally_of(self, user: Int, at: Int) -> Tally {
  if 1 <= user <= @tallies.size { share(@tallies[user - 1], at) } else { Tally {} }
}

// The order in which the users are taken doesn't change a total.
proof fn ranking_adds_up(results: Results, ranked: [UserNumber], at: Size, column: Column) {
  require results.is_itemized() and at < results.totals.size
  require is_permutation(ranked, range_list(1, results.tallies.size + 1))
  claim ranked.sum(user => column.in_table(results.tally_of(user, at)))
    == column.in_table(results.totals[at])

  spec numbers = range_list(1, results.tallies.size + 1)
  permutation_sum(ranked, numbers, user => column.in_table(results.tally_of(user, at)))
  prove numbers.map(user => column.in_table(results.tally_of(user, at)))
    == results.tallies.map(row => column.in_table(share(row, at)))
  prove results.tallies.sum(row => column.in_table(share(row, at)))
      == column.in_table(results.totals[at]) by {
    cases column
  }
}
