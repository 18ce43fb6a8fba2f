// The command line, and all of the program's input and output.
import cli
import cores
import io
import system
import units
import engine/policy { Policy }
import plot/timeline
import units/calendar
import ./policy_file
import ./population { Days, Population, Scale, UserNumber }
import ./recording { Recording }
import ./study { Study }
import ./summary
import ./usage_log
import ./users { UserCount, Users }

// Replays quota grace policies over synthetic or recorded users, compares them and draws timelines.
//
// POLICIES is a CSV file such as:
//   name,soft,hard,grace,recovery
//   week,10G,15G,7d,12h
//
// A log of usage is a CSV file such as:
//   user,time,used
//   ann,2027-01-04 09:30,8G
data Options {
  policies: cli.File,
  out: cli.File?,     // the folder for the timelines (default: timelines)
  usage: cli.File?,   // replay this log of usage, in place of made-up users
  from: Text?,        // show the log from this date, or date and time (default: its start)
  to: Text?,          // show it up to and including this one (default: its end)
  users: UserCount?,  // how many users to make up (100 by default)
  days: Days?,        // how long to follow them (60 by default)
  seed: u64?,         // another seed gives other users (1 by default)
  scale: Text?,       // about what the busier users hold (default: the median soft limit)
  draw: Size?,        // draw only the N users who were blocked longest, and not everyone
}

Options is cli.Cli {
  policies as "POLICIES",
  out as "-o --out FOLDER",
  usage as "--usage FILE",
  from as "--from TIME",
  to as "--to TIME",
  users as "-u --users",
  scale as "--scale SIZE"
}

// Each case holds the message for the user.
type Failure = bad_input(Text) | write_failed(Text)

// Nothing is removed or renamed, and the only files that are written are timelines.
claim never uses files except [files.read, io.make_folders, io.save]
claim never uses io.save except [save_timeline]

fn main() -> u8 {
  options = cli.read<Options>("graceplot", reject_repeats: true) catch e { return cli.report(e) }
  run(options) catch failure {
    return match failure {
      :bad_input(message) => report_error(2, message)
      :write_failed(message) => report_error(3, message)
    }
  }

  0
}

fn run(options: Options) {
  // The folder is looked at only once the timelines are saved, and never with --draw 0.
  claim before io.list_names(_) { save_timelines returned _ }
  claim if options.draw == 0 { io.list_names never called }

  // Any other way to print would end the program when its reader goes away.
  claim never uses Stdout except [io.write_stdout]

  policies = read_policies(options.policies)
  plan = Study { policies, users: choose_users(options, policies) }
  results = plan.run()
  drawn = results.most_blocked(options.draw else plan.users.count())
  folder: Path = if options.out is some(out) { out.path() } else { "timelines" }
  write_output(summary.text(plan, results, drawn), plan, drawn, folder)
}

fn write_output(text: Str, plan: Study, drawn: [UserNumber], folder: Path) {
  // Whatever becomes of the summary, it doesn't cost the timelines or the warning of old ones.
  claim if not drawn.is_empty() { save_timelines(plan, drawn, folder) called }
  claim after save_timelines returned _ { warn_of_old_timelines(drawn, folder) called }

  // It succeeds just if all of the output was written.
  claim succeeds == (io.printed() == text.bytes and (drawn.is_empty() or save_timelines returned _))

  var problems = List<Text>()
  io.write_stdout(text) catch e { problems.push("{e}") }
  if not drawn.is_empty() {
    {
      save_timelines(plan, drawn, folder)
      warn_of_old_timelines(drawn, folder)
    } catch e {
      problems.push("{e}")
    }
  }

  if not problems.is_empty() {
    fail Failure.write_failed("the output is incomplete: {problems.join("; ")}")
  }
}

fn save_timelines(plan: Study, users: [UserNumber], folder: Path) {
  io.make_folders(folder)
  _ = cores.map(users, user => save_timeline(plan, user, folder))
}

// The user is generated again here, so that the study needn't keep anyone's history.
fn save_timeline(plan: Study, user: UserNumber, folder: Path) {
  // A user's file is drawn from the same demand, policies and period as their share of the table.
  claim before io.save(path, svg, _) {
    path == timeline_path(folder, user)
      and svg
        == timeline.draw(
          plan.users.name(user),
          plan.users.describe(),
          plan.policies,
          plan.users.demand(user),
          plan.users.clock(),
          plan.users.period(),
        ).bytes
  }

  claim if succeeds { io.save returned _ }

  svg = timeline.draw(
    plan.users.name(user),
    plan.users.describe(),
    plan.policies,
    plan.users.demand(user),
    plan.users.clock(),
    plan.users.period(),
  )
  io.save(timeline_path(folder, user), svg, durable: false)
}

// A timeline that this run didn't draw could pass for one that it did.
fn warn_of_old_timelines(drawn: [UserNumber], folder: Path) {
  // The timelines are saved by now, so a folder that can't be listed doesn't fail the run.
  names = io.list_names(folder) catch _ { return }
  written = Set.of(drawn.map(user => timeline.file_name(user)))
  count = names.count(name => timeline.is_file_name(name) and not written.has(name))
  if count > 0 {
    Log.line("graceplot: timelines left from earlier runs: {count}")
  }
}

fn timeline_path(folder: Path, user: UserNumber) -> Path { "{folder}/{timeline.file_name(user)}" }

fn read_policies(file: cli.File) -> List<Policy> {
  text = io.read_text(file.path()) catch e { fail Failure.bad_input("{e}") }
  policy_file.parse(text) catch e { fail Failure.bad_input("{file.text()}: {e.message}") }
}

fn choose_users(options: Options, policies: [Policy]) -> Users {
  if options.usage is some(file) {
    given = options.for_made_up_users()
    if not given.is_empty() {
      fail Failure.bad_input("--usage can't be used with {given.join(" or ")}")
    }

    return recorded_users(options, file)
  }

  dates = options.for_dates()
  if not dates.is_empty() {
    fail Failure.bad_input("{dates.join(" and ")} can't be used without --usage")
  }

  population = Population {
    seed: options.seed else 1,
    scale: choose_scale(options.scale, policies),
    days: options.days else 60,
  }

  :made_up(population, options.users else 100)
}

// Returns the options that were given, of those that say which users to make up.
fn Options.for_made_up_users(self) -> List<Text> {
  var given = List<Text>()
  if @users is not none { given.push("--users") }
  if @days is not none { given.push("--days") }
  if @seed is not none { given.push("--seed") }
  if @scale is not none { given.push("--scale") }
  given
}

// Returns the options that were given, of those that say which dates to show.
fn Options.for_dates(self) -> List<Text> {
  var given = List<Text>()
  if @from is not none { given.push("--from") }
  if @to is not none { given.push("--to") }
  given
}

fn recorded_users(options: Options, file: cli.File) -> Users {
  from = options.from.map(text => calendar.parse(text.trim()) else fail bad_time("--from"))
  to = options.to.map(text => calendar.parse_last(text.trim()) else fail bad_time("--to"))
  log = read_log(file)
  period = log.period(from, to) else {
    given = options.for_dates().join(" and ")
    fail Failure.bad_input("{given} would leave no minute of the log, which runs {log.describe()}")
  }

  :recorded(log, period)
}

fn bad_time(option: Str) -> Failure {
  :bad_input("{option} has to be a real time {calendar.valid_times}")
}

fn read_log(file: cli.File) -> Recording {
  contents = io.read(file.path()) catch e { fail Failure.bad_input("{e}") }
  log = usage_log.parse(contents) catch e { fail Failure.bad_input("{file.text()}: {e.message}") }

  // What's left of a size or a name that was cut short can still be a valid one.
  if not contents.ends_with("\n") {
    name = system.unquoted_line(file.text())
    Log.line("graceplot: {name}: the last line has no line break, so the log may be cut short")
  }

  log
}

fn choose_scale(given: Text?, policies: [Policy]) -> Scale {
  if given is some(text) {
    if units.parse_bytes(text) is some(bytes) and Scale.of(bytes) is some(scale) { return scale }
    fail Failure.bad_input("--scale has to be a size from 1 byte to 128P, such as 10G")
  }

  Scale.of(study.median_soft_limit(policies))
    else fail Failure.bad_input("give --scale, since the median soft limit is 0 or above 128P")
}

fn report_error(exit_code: u8, message: Str) -> u8 {
  io.report(exit_code, "graceplot: {system.unquoted_line(message)}")
}
