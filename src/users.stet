// The users that a study follows, who are made up or come from a log.
import units { format_bytes, minutes_per_day }
import engine/policy { Bytes }
import engine/spans { Span }
import units/run_clock { RunClock }
import ./population { Population, UserNumber }
import ./recording { Recording }

// A study holds about 50 bytes for each made-up user, to rank them.
pub type UserCount = Int where 1 <= it <= 100_000_000, "has to be from 1 to 100,000,000"

// A log is replayed from its start, whichever period of it is shown, so that nobody gets new grace
// or an empty account when the period begins.
pub type Users = made_up(Population, UserCount) | recorded(Recording, period: Span)

pub fn Users.count(self) -> Size {
  match self {
    :made_up(_, count) => count
    :recorded(log, _) => log.users.size
  }
}

// Returns the minutes of the run that are counted and drawn.
pub fn Users.period(self) -> Span {
  match self {
    :made_up(population, _) => spans.whole(population.days * minutes_per_day)
    :recorded(_, period) => period
  }
}

pub fn Users.clock(self) -> RunClock {
  match self {
    :made_up(_, _) => :elapsed
    :recorded(log, _) => log.clock()
  }
}

// Returns the user's demand in each minute of the run.
pub fn Users.demand(self, user: UserNumber) -> List<Bytes> {
  match self {
    :made_up(population, _) => population.demand(user)
    :recorded(log, _) => log.demand(user)
  }
}

pub fn Users.name(self, user: UserNumber) -> Text {
  match self {
    :made_up(_, _) => "User {user}"
    :recorded(log, _) => log.users[user - 1].name
  }
}

// Returns what a heading says of the run, after the number of users or one user's name.
pub fn Users.describe(self) -> Text {
  match self {
    :made_up(population, _) => {
      days = population.days.with_noun("day", "days")
      "over {days}, at a scale of {format_bytes(population.scale)}, with seed {population.seed}"
    }
    :recorded(_, period) => "{@clock().describe(period)}, as recorded"
  }
}
