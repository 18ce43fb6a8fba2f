// Replays every policy over every user.
import cores
import engine/policy { Bytes, Policy }
import engine/replay
import engine/tally { Tally }
import ./population { Population, UserNumber }

pub type UserCount = Int where it >= 1, "has to be at least 1"

pub data Study { policies: List<Policy>, population: Population, user_count: UserCount }

// `totals` has a tally for each of the study's policies, in their order.
pub data Results { totals: List<Tally> }

pub fn Study.users(self) -> List<UserNumber> {
  List.filled_by(@user_count, index => UserNumber(index + 1))
}

pub fn Study.run(self) -> Results {
  empty = Results { totals: List.filled(@policies.size, Tally {}) }
  cores.fold(
    @users(),
    :in_order,
    empty,
    user => @tally_user(user),
    (edit results, take tallies) => {
      for at, tally in tallies { results.totals[at].add(tally) }
    },
  )
}

fn Study.tally_user(self, user: UserNumber) -> List<Tally> {
  demand = @population.demand(user)
  @policies.map(policy => Tally.of_user(policy, replay.replay(policy, demand)))
}

// Returns the middle soft limit, or the lower of the middle two. Users of that size test the
// policies, where much smaller or larger ones would never or always be blocked.
pub fn median_soft_limit(policies: [Policy]) -> Bytes {
  require not policies.is_empty()

  policies.map(policy => policy.soft_limit).sorted()[(policies.size - 1) / 2]
}
