// Real users' readings, and the demand that they stand for in each minute.
import engine/policy { Bytes, Policy }
import engine/replay
import engine/spans { Span }
import units/calendar { DateTime }
import units/run_clock { RunClock }
import ./population { UserNumber }

pub data Reading { time: DateTime, used: Bytes }

pub data User { name: Text, readings: List<Reading> }

// The run lasts from the minute `first` to the minute `last`, including both.
pub type Recording {
  pub readonly users: List<User>,  // from user 1 on
  pub readonly first: DateTime,
  pub readonly last: DateTime,
}
  claim @first <= @last
  claim every user in @users { is_in_order(user.readings) }
  claim every user in @users {
    every reading in user.readings { @first <= reading.time <= @last }
  }

// What each user held in each minute that has a reading, in any order.
pub type Readings = Map<Text, Map<DateTime, Bytes>>

pub fn Recording.new(by_name: Readings) -> Recording {
  require not by_name.is_empty() and by_name.all((_, by_time) => not by_time.is_empty())
  claim is_recording_of(result, by_name)

  users = by_name.keys().sorted().map(name => User { name, readings: in_order(by_name[name]) })
  first = users.map(user => user.readings[0].time).min() else never
  last = users.map(user => user.readings[user.readings.size - 1].time).max() else never
  Recording { users, first, last }
}

fn in_order(by_time: Map<DateTime, Bytes>) -> List<Reading> {
  require not by_time.is_empty()
  claim is_in_order(result) and has_just(result, by_time)

  by_time.keys().sorted().map(time => Reading { time, used: by_time[time] })
}

pub fn Recording.length(self) -> Size { @last - @first + 1 }

pub fn Recording.clock(self) -> RunClock { :dated(@first) }

// Names the run's first and last minutes.
pub fn Recording.describe(self) -> Text { @clock().describe(spans.whole(@length())) }

// Returns the run's minutes from `from` to `to`, including both, or none if it has no such minute.
pub fn Recording.period(self, from: DateTime?, to: DateTime?) -> Span? {
  claim if result is some(period) { period.start < period.end <= @last - @first + 1 }
  claim every time: Int {
    (result is some(period) and period.start <= time - @first < period.end)
      == (@first <= time <= @last and is_asked_for(time, from, to))
  }

  // Dates that cover the whole log are the same as none.
  claim if is_asked_for(@first, from, to) and is_asked_for(@last, from, to) {
    result is some(period) and period.start == 0 and period.end == @last - @first + 1
  }

  first = max(from else @first, @first)
  last = min(to else @last, @last)
  if first > last { return none }
  Span { start: first - @first, end: last - @first + 1 }
}

// Returns the user's demand in each minute of the run.
pub fn Recording.demand(self, user: UserNumber) -> List<Bytes> {
  require user <= @users.size
  claim result.size == @last - @first + 1
  claim every now in 0..result.size {
    follows(@users[user - 1].readings, @first + now, result[now])
  }

  readings = @users[user - 1].readings
  var demand = List.filled(readings[0].time - @first, Bytes(0))
  demand.reserve(@length() - demand.size)
  for next in 1..readings.size {
    invariant @first + demand.size == readings[next - 1].time
    invariant every now in 0..demand.size { follows(readings, @first + now, demand[now]) }

    earlier = readings[next - 1]
    later = readings[next]
    for time in earlier.time..later.time { demand.push(between(earlier, later, time)) }
  }

  demand.grow_to(@length(), readings[readings.size - 1].used)
  demand
}

// Returns the straight line from one reading to the next, rounded down to a whole byte.
fn between(earlier: Reading, later: Reading, time: DateTime) -> Bytes {
  require earlier.time <= time < later.time
  claim is_on_line(earlier, later, time, result)

  change = (later.used - earlier.used).mul_div(
    time - earlier.time,
    later.time - earlier.time,
    :floor,
  ) else panic("a part of the change is no more than all of it")
  earlier.used + change
}

// What follows states README.md's rules for a log, and shares no logic with the code above.

spec fn is_in_order(readings: [Reading]) -> Bool {
  readings.size > 0 and every later in 0..readings.size {
    every earlier in 0..later { readings[earlier].time < readings[later].time }
  }
}

spec fn is_asked_for(time: Int, from: DateTime?, to: DateTime?) -> Bool {
  not (from is some(first) and time < first) and not (to is some(last) and time > last)
}

// Each user has just their own readings, and the run is no longer than it has to be.
spec fn is_recording_of(log: Recording, by_name: Readings) -> Bool {
  log.users.map(user => user.name) == by_name.keys().sorted()
    and (every user in log.users {
      by_name.get(user.name) is some(by_time) and has_just(user.readings, by_time)
    })
    and has_reading_at(log, log.first)
    and has_reading_at(log, log.last)
}

spec fn has_reading_at(log: Recording, time: Int) -> Bool {
  any user in log.users {
    any reading in user.readings { reading.time == time }
  }
}

spec fn has_just(readings: [Reading], by_time: Map<DateTime, Bytes>) -> Bool {
  (every reading in readings { by_time.get(reading.time) == reading.used })
    and every time, _ in by_time {
      any reading in readings { reading.time == time }
    }
}

// Demand is 0 before the first reading, stays at the last, and follows the line between two.
spec fn follows(readings: [Reading], time: Int, demand: Int) -> Bool {
  [first, ..] = readings else return false
  last = readings[readings.size - 1]
  if time < first.time { return demand == 0 }
  if time >= last.time { return demand == last.used }
  every next in 1..readings.size {
    if readings[next - 1].time <= time < readings[next].time {
      is_on_line(readings[next - 1], readings[next], time, demand)
    }
  }
}

// `demand` is the mean of the two readings, weighted by how near they are, and rounded down.
spec fn is_on_line(earlier: Reading, later: Reading, time: Int, demand: Int) -> Bool {
  gap = later.time - earlier.time
  weighted = earlier.used * (later.time - time) + later.used * (time - earlier.time)
  demand * gap <= weighted < (demand + 1) * gap
}

// Under a policy that refuses nothing, a user holds exactly each reading in its minute, and until
// the next one neither more than both nor less than both.
pub proof fn usage_follows_readings(
  log: Recording,
  user: UserNumber,
  policy: Policy,
  at: Size,
  time: Int,
) {
  require user <= log.users.size and at < log.users[user - 1].readings.size

  spec readings = log.users[user - 1].readings
  spec reading = readings[at]
  spec minutes = replay.replay(policy, log.demand(user))
  spec refuses_nothing = minutes.all(minute => minute.refusal is none)
  claim if refuses_nothing { minutes[reading.time - log.first].usage == reading.used }
  claim if refuses_nothing
      and readings.get(at + 1) is some(next)
      and reading.time < time < next.time {
    min(reading.used, next.used) <= minutes[time - log.first].usage <= max(reading.used, next.used)
  }

  replay.usage_is_demand(policy, log.demand(user), reading.time - log.first)
  if log.first <= time <= log.last {
    replay.usage_is_demand(policy, log.demand(user), time - log.first)
  }
}

// The order in which the readings were collected makes no difference.
pub proof fn order_is_ignored(some_order: Readings, other_order: Readings) {
  require some_order == other_order
  require not some_order.is_empty() and some_order.all((_, by_time) => not by_time.is_empty())
  claim if Recording(some_order) returns one {
    if Recording(other_order) returns other { one == other }
  }

  if Recording(some_order) returns one {
    if Recording(other_order) returns other { same_recording(one, other, some_order, other_order) }
  }
}

proof fn same_recording(
  one: Recording,
  other: Recording,
  some_order: Readings,
  other_order: Readings,
) {
  require is_recording_of(one, some_order) and is_recording_of(other, other_order)
  require some_order == other_order
  claim one == other

  same_members_sorted(some_order.keys().sorted(), other_order.keys().sorted(), (a, b) => a < b)
  prove one.users.size == other.users.size
  prove every at in 0..one.users.size { one.users[at].name == other.users[at].name }
  prove every at in 0..one.users.size { one.users[at] == other.users[at] } by {
    same_readings(
      one.users[at].readings,
      other.users[at].readings,
      some_order[one.users[at].name],
      other_order[one.users[at].name],
    )
  }
}

proof fn same_readings(
  one: [Reading],
  other: [Reading],
  sizes: Map<DateTime, Bytes>,
  same_sizes: Map<DateTime, Bytes>,
) {
  require is_in_order(one) and is_in_order(other)
  require has_just(one, sizes) and has_just(other, same_sizes) and sizes == same_sizes
  claim one == other

  same_members_sorted(one, other, (a, b) => a.time < b.time)
}
