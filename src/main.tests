// These tests run the real main on a simulated machine.
import server/scenarios { CommandResult, read_file, run_command, start_command, write_file }

const header = "name,soft,hard,grace,recovery\n"

fn with_tool(scene: fn()) {
  policies = "{header}tight,1M,1.2M,1h,1d\nloose,1G,2G,7d,0\n"
  scenarios.run(main, autostart: false, files: [("in.csv", policies)], scene)
}

fn rejection(message: Str) -> CommandResult {
  CommandResult { exit_code: 2, stderr: "graceplot: {message}\n" }
}

// Returns the cells of a policy's row in the table of results, with one space between words.
fn results_of(name: Str, output: Str) -> Text {
  row = output.lines().last_where(line => line.starts_with(name)) else panic("there's no such row")
  row.words().list().join(" ")
}

test "the table compares the policies" with scenarios {
  with_tool(() => {
    write_file("in.csv", "{header}no-room,0,0,7d,0\nalways-over,0,1G,7d,0\nroomy,1G,1G,0,0\n")
    output = run_command("in.csv --users 3 --days 2 --scale 1M").stdout
    expect output.starts_with("3 users over 2 days, at a scale of 1.0 MiB, with seed 1\n")
    expect results_of("no-room", output).starts_with("no-room 3 ")
    expect results_of("always-over", output) == "always-over 0 0 0m 0m 6d 100.0% 2d 0"
    expect results_of("roomy", output) == "roomy 0 0 0m 0m 0m 0.0% 0m 0"
  })
}

test "the same command gives the same table, and another seed gives another" with scenarios {
  with_tool(() => {
    first = run_command("in.csv --users 8 --days 20")
    expect first.exit_code == 0 and first.stdout.contains("at a scale of 1.0 MiB")
    expect run_command("in.csv --users 8 --days 20") == first
    reseeded = run_command("in.csv --users 8 --days 20 --seed 2")
    expect results_of("tight", reseeded.stdout) != results_of("tight", first.stdout)
  })
}

test "each user gets a timeline, which doesn't depend on how many others there are" with scenarios {
  with_tool(() => {
    expect run_command("in.csv --users 2 --days 2").exit_code == 0
    expect run_command("in.csv --users 3 --days 2 --out a/b").exit_code == 0
    second = read_file("timelines/user-0002.svg") else panic("it wasn't saved")
    expect second.contains(">User 2<") and second.contains(">tight<") and second.contains(">loose<")
    expect read_file("timelines/user-0003.svg") is none
    expect read_file("a/b/user-0002.svg") == second
    expect read_file("a/b/user-0003.svg") is not none
  })
}

test "--draw picks the most blocked users, and doesn't change the table" with scenarios {
  with_tool(() => {
    table = run_command("in.csv --users 8 --days 20 --draw 0")
    expect run_command("in.csv --users 8 --days 20 --draw 1 --out worst") == table
    drawn = List
      .filled_by(8, at => at + 1)
      .filter(user => read_file("worst/user-000{user}.svg") is not none)
    expect drawn.size == 1 and table.stdout.contains("all policies: user {drawn[0]}")
    expect read_file("timelines/user-000{drawn[0]}.svg") is none
  })
}

test "a folder that can't be made is reported" with scenarios {
  with_tool(() => {
    result = run_command("in.csv --users 1 --days 1 --out in.csv")
    expect result.exit_code == 3
    expect result.stderr == "graceplot: the output is incomplete: \"in.csv\": it isn't a folder\n"
  })
}

test "bad input is rejected with a reason" with scenarios {
  with_tool(() => {
    expect run_command("x") == rejection("\"x\": no such file or folder")
    expect run_command("in.csv --users 0")
      == rejection("--users: has to be at least 1 (see --help)")
    expect run_command("in.csv --days 3651")
      == rejection("--days: has to be from 1 to 3650 (see --help)")
    for scale in ["0", "129P", "big"] {
      expect run_command("in.csv --scale {scale}")
        == rejection("--scale has to be a size from 1 byte to 128P, such as 10G")
    }

    write_file("in.csv", "{header}a,2,1,0,0")
    expect run_command("in.csv")
      == rejection("in.csv: line 2: the soft limit is above the hard limit")
    write_file("in.csv", "{header}a,0,1,0,0")
    expect run_command("in.csv")
      == rejection("give --scale, since the median soft limit is 0 or above 128P")
  })
}

test "a reader that goes away ends the tool with 141" with scenarios {
  with_tool(() => {
    process = start_command("in.csv --users 1 --days 1")
    process.close_output()
    expect process.wait_for_exit(1m) == 141
  })
}
