// Runs the real main on a simulated machine, for the tests in end_to_end/. That folder has a file
// for each subject, and three of helpers: inputs.tests, printed.tests and drawn.tests.
import server/scenarios { CommandResult, main_host, run_command, write_file }
import ./end_to_end/inputs { policy_header }

// The machine starts with just in.csv, which has two policies.
pub fn with_tool(scene: fn()) {
  policies = "{policy_header}tight,1M,1.2M,1h,1d\nloose,1G,2G,7d,0\n"
  scenarios.run(main, autostart: false, files: [("in.csv", policies)], scene)
}

// A run may never remove a file, and one that's refused has to leave them all as they were. Both
// are checked here, so that no test has to.
pub fn run_tool(arguments: Str) -> CommandResult {
  before = all_files()
  result = run_command(arguments)
  after = all_files()
  expect before.all((path, _) => after.has(path))
  if result.exit_code == 2 { expect after == before }
  result
}

pub fn replay_made_up(policies: Str, options: Str = "") -> CommandResult {
  write_file("in.csv", policies)
  run_tool("in.csv {options}")
}

pub fn replay_log(policies: Str, log: Str, options: Str = "") -> CommandResult {
  write_file("in.csv", policies)
  write_file("usage.csv", log)
  run_tool("in.csv --usage usage.csv {options}")
}

pub fn all_files() -> Map<Text, List<u8>> { main_host().edit_disk(disk => copy disk.files) }

// Returns the path of every file but the policies and the log.
pub fn saved_files() -> List<Text> {
  all_files().keys().filter(path => path is not "in.csv" | "usage.csv").sorted()
}

pub fn rejection(message: Str) -> CommandResult {
  CommandResult { exit_code: 2, stderr: "graceplot: {message}\n" }
}

pub fn old_timelines_warning(count: Int) -> Text {
  "graceplot: timelines left from earlier runs: {count}\n"
}
