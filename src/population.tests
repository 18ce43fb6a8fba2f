const scale = 1_000_000_000
const two_months = Population { seed: 1, scale, days: 60 }

test "a user has a value for every minute, which the seed and their number decide" {
  demand = two_months.demand(7)
  expect demand.size == 60 * 24 * 60
  expect demand == two_months.demand(7)
  expect demand != two_months.demand(8)
  expect demand != Population { ..two_months, seed: 2 }.demand(7)
}

test "another seed doesn't just renumber the users" {
  var demands = Set<List<Bytes>>()
  for seed in [u64(1), 2, 3] {
    for user in 1..=4 {
      demands.add(Population { seed, scale, days: 1 }.demand(user))
    }
  }

  expect demands.size == 12
}

test "more days only add to the end" {
  user = UserNumber(each(1..=5))
  shorter = Population { ..two_months, days: 20 }.demand(user)
  expect two_months.demand(user)[..shorter.size] == shorter
}

test "demand never jumps, even in a burst" {
  demand = two_months.demand(UserNumber(each(1..=20)))
  expect (every minute in 1..demand.size {
    (demand[minute] - demand[minute - 1]).abs() < scale / 40
  })
}

test "a trend wanders both ways, and slowly" {
  var rng = random.new(each(1..=10))
  levels = Trend.draw(edit rng).levels(30 * minutes_per_day)
  hourly = List.filled_by(30 * 24 - 1, hour => levels[hour * 60 + 60] - levels[hour * 60])
  expect hourly.count(change => change > 0.0) > 200
  expect hourly.count(change => change < 0.0) > 200
  expect hourly.all(change => change.abs() < 0.05)
}

test "a burst rises, holds and falls back" {
  burst = Burst { height: 0.5, rise: 2, hold: 2, fall: 2 }
  expect List.filled_by(7, at => burst.level_at(at)) == [0.0, 0.25, 0.5, 0.5, 0.5, 0.25, 0.0]
}

test "most users have a burst, and together they grow slowly" {
  var first = 0, last = 0, bursting_users = 0
  for user in 1..=50 {
    demand = two_months.demand(user)
    first += demand[0]
    last += demand[demand.size - 1]

    // This is a quicker rise than wandering brings.
    if (any minute in 1..demand.size { demand[minute] - demand[minute - 1] > scale / 1000 }) {
      bursting_users += 1
    }
  }

  expect bursting_users > 25
  expect first * 11 / 10 < last < first * 3 / 2
}

test "the largest scale doesn't overflow in the longest run" {
  demand = Population { seed: 1, scale: 1 << 57, days: 3650 }.demand(1)
  expect demand.all(bytes => 0 < bytes < 1 << 62)
}
