// Which files a run saves, what it says of older ones, and output that can't be written.
import file_details
import server/scenarios { CommandResult, read_file, start_command, write_file }
import ../main { all_files, old_timelines_warning, replay_log, run_tool, saved_files, with_tool }
import ./drawn { timelines_in }
import ./inputs { log_header, policy_header, three_policies }
import ./printed { summary_of }

// What a folder might hold before the tool has run.
table Stray    | path: Str                               | is_counted: Bool {
  other_user   | "user-0009.svg"                         | true
  user_zero    | "user-0000.svg"                         | true
  extra_zero   | "user-00001.svg"                        | true
  huge_number  | "user-99999999999999999999999.svg"      | true
  folder       | "user-0008.svg/user-0001.svg"           | true
  in_subfolder | "kept/user-0005.svg"                    | false
  three_digits | "user-001.svg"                          | false
  no_digits    | "user-.svg"                             | false
  letter       | "user-0001a.svg"                        | false
  sign         | "user-+0001.svg"                        | false
  other_digits | "user-\u{661}\u{662}\u{663}\u{664}.svg" | false
  longer_start | "old-user-0001.svg"                     | false
  longer_end   | "user-0001.svg.svg"                     | false
  no_start     | "0001.svg"                              | false
  no_end       | "user-0001"                             | false
  capitals     | "user-0007.SVG"                         | false
}

type Few = Int where 0 <= it <= 4
data Run { users: Few, draw: Few? } where users > 0
type Runs = List<Run> where 1 <= it.size <= 4

const lost_summary = "\"standard output\": it's closed"

fn quiet_summary(seed: Int) -> Text {
  summary_of("""
    3 users over 2 days, at a scale of 10.0 GiB, with seed {seed}

    week      10.0 GiB    15.0 GiB     7d       12h

    week          0       0             0m          0m          0m     0.0%          0m       0

    Nobody was blocked.
    """)
}

fn run_with_no_reader(arguments: Str) -> CommandResult {
  process = start_command(arguments)
  process.close_output()
  exit_code = process.wait_for_exit(1m) else panic("it's still running")
  CommandResult { exit_code, stderr: process.stderr() }
}

test "each user gets a timeline, which doesn't depend on how many others there are" with scenarios {
  with_tool(() => {
    expect run_tool("in.csv --users 2 --days 2").exit_code == 0
    expect run_tool("in.csv --users 3 --days 2 --out a/b").exit_code == 0
    second = read_file("timelines/user-0002.svg") else panic("it wasn't saved")
    expect second.contains(">User 2<") and second.contains(">tight<") and second.contains(">loose<")
    expect read_file("timelines/user-0003.svg") is none
    expect read_file("a/b/user-0002.svg") == second
    expect read_file("a/b/user-0003.svg") is not none
  })
}

test "--draw picks the most blocked users, and doesn't change the table" with scenarios {
  with_tool(() => {
    table = run_tool("in.csv --users 8 --days 20 --draw 0")
    expect run_tool("in.csv --users 8 --days 20 --draw 1 --out worst") == table
    drawn = List
      .filled_by(8, at => at + 1)
      .filter(user => read_file("worst/user-000{user}.svg") is not none)
    expect drawn.size == 1 and table.stdout.contains("all policies: user {drawn[0]}")
    expect read_file("timelines/user-000{drawn[0]}.svg") is none
  })
}

test "a run replaces the timelines that it draws, and leaves other files alone" with scenarios {
  with_tool(() => {
    expect run_tool("in.csv --users 2 --days 1").exit_code == 0
    first = read_file("timelines/user-0001.svg")
    second = read_file("timelines/user-0002.svg") else panic("it wasn't saved")
    write_file("timelines/notes.txt", "mine")

    expect run_tool("in.csv --users 1 --days 1 --seed 2").exit_code == 0
    expect read_file("timelines/user-0001.svg") is some(new)
      and new != first
      and new.contains("seed 2")
    expect read_file("timelines/user-0002.svg") == second
    expect read_file("timelines/notes.txt") == "mine"
  })
}

test "a run says how many timelines are left from earlier runs, and keeps them" with scenarios {
  with_tool(() => {
    write_file("in.csv", "{policy_header}week,10G,15G,7d,12h\n")
    kept = ["user-0009.svg", "user-10000.svg", "user-7.svg", "user-0009.svg.bak", "notes.txt"]
    write_file("timelines/user-0001.svg", "old\n")
    for name in kept { write_file("timelines/{name}", "old\n") }

    expect run_tool("in.csv --users 3 --days 2")
      == CommandResult { stdout: quiet_summary(1), stderr: old_timelines_warning(2) }
    expect kept.all(name => read_file("timelines/{name}") == "old\n")
    [first, second, third] =
      [1, 2, 3].map(user => read_file("timelines/user-000{user}.svg")) else panic("there are three")
    expect [first, second, third].all(svg => svg is some(text) and text.contains("seed 1"))

    expect run_tool("in.csv --users 3 --days 2 --seed 2 --draw 1")
      == CommandResult { stdout: quiet_summary(2), stderr: old_timelines_warning(4) }
    expect kept.all(name => read_file("timelines/{name}") == "old\n")
    expect read_file("timelines/user-0001.svg") is some(new) and new.contains("seed 2")
    expect read_file("timelines/user-0002.svg") == second
    expect read_file("timelines/user-0003.svg") == third
  })
}

test "whatever the folder holds, a run writes just what it draws, and counts the other timelines" (
  strays: Set<Stray>,
  runs: Runs,
) with scenarios {
  with_tool(() => {
    for stray in strays { write_file("out/{stray.path}", "old") }
    for seed, run in runs {
      before = all_files()
      draw = if run.draw is some(count) { " --draw {count}" } else { "" }
      result = run_tool("in.csv --out out --days 1 --users {run.users} --seed {seed}{draw}")

      // Each run has a seed of its own, so a timeline says which run drew it.
      after = all_files()
      timelines =
        List.filled_by(4, at => "out/user-000{at + 1}.svg").filter(path => after.has(path))
      drawn = timelines.filter(path => after[path].contains("with seed {seed}<"))
      expect drawn.size == min(run.users, run.draw else run.users)
      expect (before.keys() + after.keys()).all(
        path => drawn.has(path) or after.get(path) == before.get(path)
      )

      left = timelines.size - drawn.size + strays.count(stray => stray.is_counted)
      expect result.exit_code == 0
      expect result.stderr
        == if left == 0 or run.draw == 0 { "" } else { old_timelines_warning(left) }
    }
  })
}

test "a folder that can be written but not listed gets its timelines, and no warning"
    with scenarios {
  with_tool(() => {
    write_file("timelines/user-0009.svg", "old")
    file_details.chmod("timelines", 0b011_000_000)
    result = run_tool("in.csv --users 1 --days 1")
    expect result.exit_code == 0 and result.stderr == ""
    expect read_file("timelines/user-0001.svg") is not none
  })
}

test "one timeline that can't be saved is reported, though the others can be" with scenarios {
  with_tool(() => {
    write_file("timelines/user-0002.svg/in-the-way", "")
    write_file("timelines/user-0009.svg", "old")
    result = run_tool("in.csv --users 3 --days 1")
    expect result.exit_code == 3
    expect result.stderr
      == "graceplot: the output is incomplete: \"timelines/user-0002.svg\": it's a folder\n"
  })
}

test "a folder that can't be made is reported" with scenarios {
  with_tool(() => {
    result = run_tool("in.csv --users 1 --days 1 --out in.csv")
    expect result.exit_code == 3
    expect result.stderr == "graceplot: the output is incomplete: \"in.csv\": it isn't a folder\n"
  })
}

test "if the folder can't be made, the summary is still printed in full" with scenarios {
  with_tool(() => {
    log = "{log_header}ann,2027-01-04,9G\nann,2027-01-06,14G\n"
    stdout = summary_of("""
      1 user from 2027-01-04 00:00 to 2027-01-06 00:00, as recorded

      classic    10.0 GiB    15.0 GiB     7d        0m
      steady     10.0 GiB    15.0 GiB     7d        2d
      strict     10.0 GiB    12.0 GiB     1d        2d

      classic        0       0             0m          0m  1d 14h 24m    80.0%  1d 14h 24m       0
      steady         0       0             0m          0m  1d 14h 24m    80.0%  1d 14h 24m       0
      strict         1       1        14h 24m      4h 48m  1d 14h 24m    80.0%  1d 14h 24m       0

      ann   strict  2027-01-05 04:49       1       19h 12m  user-0001.svg
      """)
    stderr = "graceplot: the output is incomplete: \"in.csv\": it isn't a folder\n"
    expect replay_log(three_policies, log, "--out in.csv")
      == CommandResult { exit_code: 3, stdout, stderr }
    expect saved_files().is_empty()
  })
}

test "a reader that goes away costs no timeline, and the lost summary is reported" with scenarios {
  draw = each(0..=3)
  with_tool(() => {
    expect run_tool("in.csv --users 3 --days 1 --draw {draw} --out read").exit_code == 0
    write_file("unread/user-0009.svg", "old")
    of_old = if draw == 0 { "" } else { old_timelines_warning(1) }
    expect run_with_no_reader("in.csv --users 3 --days 1 --draw {draw} --out unread")
      == CommandResult {
        exit_code: 3,
        stderr: "{of_old}graceplot: the output is incomplete: {lost_summary}\n",
      }

    expect timelines_in("unread") == timelines_in("read")
  })
}

test "a lost summary and a timeline that can't be saved are both reported" with scenarios {
  with_tool(() => {
    write_file("timelines/user-0001.svg/in-the-way", "")
    problems = "{lost_summary}; \"timelines/user-0001.svg\": it's a folder"
    expect run_with_no_reader("in.csv --users 1 --days 1")
      == CommandResult { exit_code: 3, stderr: "graceplot: the output is incomplete: {problems}\n" }
  })
}
