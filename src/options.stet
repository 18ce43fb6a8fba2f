// The command line: its options, their defaults, and which of them can be given together.
import cli
import units
import engine/policy { Bytes, Policy }
import engine/spans { Span }
import units/calendar { DateTime }
import ./population { Days, Population, Scale }
import ./recording { Recording }
import ./users { UserCount, Users }

// Replays quota grace policies over synthetic or recorded users, compares them and draws timelines.
//
// POLICIES is a CSV file such as:
//   name,soft,hard,grace,recovery
//   week,10G,15G,7d,12h
//
// A log of usage is a CSV file such as:
//   user,time,used
//   ann,2027-01-04 09:30,8G
pub data Options {
  policies: cli.File,
  out: cli.File?,     // the folder for the timelines (default: timelines)
  usage: cli.File?,   // replay this log of usage, in place of made-up users
  from: Text?,        // show the log from this date, or date and time (default: its start)
  to: Text?,          // show it up to and including this one (default: its end)
  users: UserCount?,  // how many users to make up (100 by default)
  days: Days?,        // how long to follow them (60 by default)
  seed: u64?,         // another seed gives other users (1 by default)
  scale: Text?,       // about what the busier users hold (default: the median soft limit)
  draw: Size?,        // draw only the N users who were blocked longest, and not everyone
}

pub Options is cli.Cli {
  policies as "POLICIES",
  out as "-o --out FOLDER",
  usage as "--usage FILE",
  from as "--from TIME",
  to as "--to TIME",
  users as "-u --users",
  scale as "--scale SIZE"
}

pub data BadOptions { message: Text }

pub fn Options.folder(self) -> Path {
  if @out is some(out) { out.path() } else { "timelines" }
}

pub fn Options.most_to_draw(self, users: Users) -> Size { @draw else users.count() }

// Fails if an option is for the other kind of users.
pub fn Options.check_clashes(self) {
  for_made_up_users = names_given([
    ("--users", @users is not none),
    ("--days", @days is not none),
    ("--seed", @seed is not none),
    ("--scale", @scale is not none),
  ])
  if @usage is not none and not for_made_up_users.is_empty() {
    fail BadOptions { message: "--usage can't be used with {for_made_up_users.join(" or ")}" }
  }

  if @usage is none and not @date_options().is_empty() {
    fail BadOptions { message: "{@date_options()} can't be used without --usage" }
  }
}

// Names those of --from and --to that were given.
fn Options.date_options(self) -> Text {
  names_given([("--from", @from is not none), ("--to", @to is not none)]).join(" and ")
}

fn names_given(options: [(Str, Bool)]) -> List<Text> {
  options.filter(((_, is_given)) => is_given).map(((name, _)) => copy name)
}

pub fn Options.made_up_users(self, policies: [Policy]) -> Users {
  population = Population {
    seed: @seed else 1,
    scale: choose_scale(@scale, policies),
    days: @days else 60,
  }

  :made_up(population, @users else 100)
}

fn choose_scale(given: Text?, policies: [Policy]) -> Scale {
  if given is some(text) {
    if units.parse_bytes(text) is some(bytes) and Scale.of(bytes) is some(scale) { return scale }
    fail BadOptions { message: "--scale has to be a size from 1 byte to 128P, such as 10G" }
  }

  Scale.of(median_soft_limit(policies))
    else fail BadOptions { message: "give --scale, since the median soft limit is 0 or above 128P" }
}

// Returns the middle soft limit, or the lower of the middle two. Users of that size test the
// policies, where much smaller or larger ones would never or always be blocked.
fn median_soft_limit(policies: [Policy]) -> Bytes {
  require not policies.is_empty()

  policies.map(policy => policy.soft_limit).sorted()[(policies.size - 1) / 2]
}

// The times of --from and --to, and what a message calls those that were given.
pub type Dates { from: DateTime?, to: DateTime?, names: Text }

pub fn Options.dates(self) -> Dates {
  Dates {
    from: @from.map(text => calendar.parse(text.trim()) else fail bad_time("--from")),
    to: @to.map(text => calendar.parse_last(text.trim()) else fail bad_time("--to")),
    names: @date_options(),
  }
}

fn bad_time(option: Str) -> BadOptions {
  BadOptions { message: "{option} has to be a real time {calendar.valid_times}" }
}

pub fn Dates.period_in(self, log: Recording) -> Span {
  log.period(@from, @to) else fail BadOptions {
    message: "{@names} would leave no minute of the log, which runs {log.describe()}",
  }
}
