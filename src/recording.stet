// Real users' readings, and the demand that they stand for in each minute.
import engine/policy { Bytes }
import units/calendar { DateTime }
import ./population { UserNumber }

pub data Reading { time: DateTime, used: Bytes }

pub data User { name: Text, readings: List<Reading> }

// The run lasts from the minute `first` to the minute `last`, including both.
pub type Recording {
  pub readonly users: List<User>,  // from user 1 on
  pub readonly first: DateTime,
  pub readonly last: DateTime,
}

// What each user held in each minute that has a reading, in any order.
pub type Readings = Map<Text, Map<DateTime, Bytes>>

pub fn Recording.new(by_name: Readings) -> Recording {
  require not by_name.is_empty() and by_name.all((_, by_time) => not by_time.is_empty())

  users = by_name.keys().sorted().map(name => User { name, readings: in_order(by_name[name]) })
  first = users.map(user => user.readings[0].time).min() else never
  last = users.map(user => user.readings[user.readings.size - 1].time).max() else never
  Recording { users, first, last }
}

fn in_order(by_time: Map<DateTime, Bytes>) -> List<Reading> {
  by_time.keys().sorted().map(time => Reading { time, used: by_time[time] })
}

pub fn Recording.length(self) -> Size { @last - @first + 1 }

// Returns the user's demand in each minute of the run.
pub fn Recording.demand(self, user: UserNumber) -> List<Bytes> {
  readings = @users[user - 1].readings
  var demand = List.filled(readings[0].time - @first, Bytes(0))
  demand.reserve(@length() - demand.size)
  for next in 1..readings.size {
    earlier = readings[next - 1]
    later = readings[next]
    for time in earlier.time..later.time { demand.push(between(earlier, later, time)) }
  }

  demand.grow_to(@length(), readings[readings.size - 1].used)
  demand
}

// Returns the straight line from one reading to the next, rounded down to a whole byte.
fn between(earlier: Reading, later: Reading, time: DateTime) -> Bytes {
  require earlier.time <= time < later.time

  change = (later.used - earlier.used).mul_div(
    time - earlier.time,
    later.time - earlier.time,
    :floor,
  ) else panic("a part of the change is no more than all of it")
  earlier.used + change
}
