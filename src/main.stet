// All of the program's input and output.
import cli
import cores
import io
import system
import engine/policy { Policy }
import plot/timeline
import ./options { BadOptions, Options }
import ./policy_file
import ./population { UserNumber }
import ./ranking
import ./recording { Recording }
import ./study { Study }
import ./summary
import ./usage_log
import ./users { Users }

// Each case holds the message for the user.
type Failure = bad_input(Text) | write_failed(Text)

// Nothing is removed or renamed, and the only files that are written are timelines.
claim never uses files except [files.read, io.make_folders, io.save]
claim never uses io.save except [save_timeline]

fn main() -> u8 {
  options = cli.read<Options>("graceplot", reject_repeats: true) catch e { return cli.report(e) }
  run(options) catch failure {
    return match failure {
      :bad_input(message) => report_error(2, message)
      :write_failed(message) => report_error(3, message)
    }
  }

  0
}

fn run(options: Options) {
  // The folder is looked at only once the timelines are saved, and never with --draw 0.
  claim before io.list_names(_) { save_timelines returned _ }
  claim if options.draw == 0 { io.list_names never called }

  // Any other way to print would end the program when its reader goes away.
  claim never uses Stdout except [io.write_stdout]

  policies = read_policies(options.policies)
  users = choose_users(options, policies) catch BadOptions(e) { fail Failure.bad_input(e.message) }
  plan = Study { policies, users }
  results = plan.run()
  drawn = ranking.most_blocked(results, options.most_to_draw(plan.users))
  write_output(summary.text(plan, results, drawn), plan, drawn, options.folder())
}

fn write_output(text: Str, plan: Study, drawn: [UserNumber], folder: Path) {
  // Whatever becomes of the summary, it doesn't cost the timelines or the warning of old ones.
  claim if not drawn.is_empty() { save_timelines(plan, drawn, folder) called }
  claim after save_timelines returned _ { warn_of_old_timelines(drawn, folder) called }

  // It succeeds just if all of the output was written.
  claim succeeds == (io.printed() == text.bytes and (drawn.is_empty() or save_timelines returned _))

  var problems = List<Text>()
  io.write_stdout(text) catch e { problems.push("{e}") }
  if not drawn.is_empty() {
    {
      save_timelines(plan, drawn, folder)
      warn_of_old_timelines(drawn, folder)
    } catch e {
      problems.push("{e}")
    }
  }

  if not problems.is_empty() {
    fail Failure.write_failed("the output is incomplete: {problems.join("; ")}")
  }
}

fn save_timelines(plan: Study, users: [UserNumber], folder: Path) {
  io.make_folders(folder)
  _ = cores.map(users, user => save_timeline(plan, user, folder))
}

// The user is generated again here, so that the study needn't keep anyone's history.
fn save_timeline(plan: Study, user: UserNumber, folder: Path) {
  // A user's file is drawn from the same demand, policies and period as their share of the table.
  claim before io.save(path, svg, _) {
    path == timeline_path(folder, user)
      and svg
        == timeline.draw(
          plan.users.name(user),
          plan.users.describe(),
          plan.policies,
          plan.users.demand(user),
          plan.users.clock(),
          plan.users.period(),
        ).bytes
  }

  claim if succeeds { io.save returned _ }

  svg = timeline.draw(
    plan.users.name(user),
    plan.users.describe(),
    plan.policies,
    plan.users.demand(user),
    plan.users.clock(),
    plan.users.period(),
  )
  io.save(timeline_path(folder, user), svg, durable: false)
}

// A timeline that this run didn't draw could pass for one that it did.
fn warn_of_old_timelines(drawn: [UserNumber], folder: Path) {
  // The timelines are saved by now, so a folder that can't be listed doesn't fail the run.
  names = io.list_names(folder) catch _ { return }
  written = Set.of(drawn.map(user => timeline.file_name(user)))
  count = names.count(name => timeline.is_file_name(name) and not written.has(name))
  if count > 0 {
    Log.line("graceplot: timelines left from earlier runs: {count}")
  }
}

fn timeline_path(folder: Path, user: UserNumber) -> Path { "{folder}/{timeline.file_name(user)}" }

fn read_policies(file: cli.File) -> List<Policy> {
  text = io.read_text(file.path()) catch e { fail Failure.bad_input("{e}") }
  policy_file.parse(text) catch e { fail Failure.bad_input("{file.text()}: {e.message}") }
}

fn choose_users(options: Options, policies: [Policy]) -> Users {
  options.check_clashes()
  file = options.usage else return options.made_up_users(policies)

  // A log can take long to read, so a bad time is reported first.
  dates = options.dates()
  log = read_log(file)
  period = dates.period_in(log)
  :recorded(log, period)
}

fn read_log(file: cli.File) -> Recording {
  contents = io.read(file.path()) catch e { fail Failure.bad_input("{e}") }
  log = usage_log.parse(contents) catch e { fail Failure.bad_input("{file.text()}: {e.message}") }

  // What's left of a size or a name that was cut short can still be a valid one.
  if not contents.ends_with("\n") {
    name = system.unquoted_line(file.text())
    Log.line("graceplot: {name}: the last line has no line break, so the log may be cut short")
  }

  log
}

fn report_error(exit_code: u8, message: Str) -> u8 {
  io.report(exit_code, "graceplot: {system.unquoted_line(message)}")
}
