// Ranks a study's users by how long they were refused.
import ./population { UserNumber }
import ./study { Results, user_numbers }

// Returns the `count` users who were refused for longest, worst first, and by number in a tie.
pub fn most_blocked(results: Results, count: Size) -> List<UserNumber> {
  claim result.size == min(count, results.minutes_refused.size)
  claim every user in result { user <= results.minutes_refused.size }
  claim every at in 1..result.size { ranks_above(results, result[at - 1], result[at]) }

  claim if count >= results.minutes_refused.size {
    is_permutation(result, range_list(1, results.minutes_refused.size + 1))
  }

  // Nobody is left out in favor of a user who was refused less.
  claim every user in 1..results.minutes_refused.size + 1 {
    result.has(user) or every listed in result { ranks_above(results, listed, user) }
  }

  ranked =
    user_numbers(results.minutes_refused.size).sorted_by(user => -results.minutes_refused[user - 1])
  prove every later in 0..ranked.size {
    every earlier in 0..later { ranks_above(results, ranked[earlier], ranked[later]) }
  }

  prove every user in 1..results.minutes_refused.size + 1 { ranked.has(user) }
  ranked.first_items(count)
}

spec fn ranks_above(results: Results, user: Int, other: Int) -> Bool {
  minutes = results.minutes_refused.get(user - 1) else return false
  other_minutes = results.minutes_refused.get(other - 1) else return false
  minutes > other_minutes or (minutes == other_minutes and user < other)
}
