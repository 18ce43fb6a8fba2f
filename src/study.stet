// Replays every policy over every user.
import cores
import engine/policy { Bytes, Policy }
import engine/replay
import engine/tally { Tally }
import ./population { Population, UserNumber }

pub type UserCount = Int where it >= 1, "has to be at least 1"

pub data Study { policies: List<Policy>, population: Population, user_count: UserCount }

pub data Results {
  totals: List<Tally>,         // for each of the study's policies, in their order
  minutes_refused: List<Int>,  // for each user, from user 1 on, under all the policies together
}

pub fn Study.run(self) -> Results {
  empty = Results { totals: List.filled(@policies.size, Tally {}), minutes_refused: [] }
  cores.fold(
    user_numbers(@user_count),
    :in_order,
    empty,
    user => @tally_user(user),
    (edit results, take tallies) => {
      for at, tally in tallies { results.totals[at].add(tally) }
      results.minutes_refused.push(tallies.sum(tally => tally.minutes_refused()))
    },
  )
}

fn Study.tally_user(self, user: UserNumber) -> List<Tally> {
  demand = @population.demand(user)
  @policies.map(policy => Tally.of_user(policy, replay.replay(policy, demand)))
}

// Returns the `count` users who were refused for longest, worst first, and by number in a tie.
pub fn Results.most_blocked(self, count: Size) -> List<UserNumber> {
  user_numbers(@minutes_refused.size)
    .sorted_by(user => -@minutes_refused[user - 1])
    .first_items(count)
}

fn user_numbers(count: Size) -> List<UserNumber> {
  List.filled_by(count, index => UserNumber(index + 1))
}

// Returns the middle soft limit, or the lower of the middle two. Users of that size test the
// policies, where much smaller or larger ones would never or always be blocked.
pub fn median_soft_limit(policies: [Policy]) -> Bytes {
  require not policies.is_empty()

  policies.map(policy => policy.soft_limit).sorted()[(policies.size - 1) / 2]
}
