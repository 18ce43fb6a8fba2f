// These tests run the real main on a simulated machine.
import engine/policy { Bytes }
import engine/replay
import plot/picture { Panel, minutes_in, position_of }
import server/scenarios { CommandResult, main_host, read_file, run_command, write_file }
import ./end_to_end/drawn {
  check_list_matches_timelines, check_row_matches_panels, heading_of, ranked_by_shading,
  refusals_in, timeline_of, timelines_in,
}
import ./end_to_end/inputs {
  SmallLog, Soon, log_of, policy_header, rows_of, small_names, small_policies, three_policies,
  two_weeks_log, two_weeks_summary,
}
import ./end_to_end/printed { check_list_adds_up, list_of, results_of, summary_of }

// The machine starts with just in.csv, which has two policies.
pub fn with_tool(scene: fn()) {
  policies = "{policy_header}tight,1M,1.2M,1h,1d\nloose,1G,2G,7d,0\n"
  scenarios.run(main, autostart: false, files: [("in.csv", policies)], scene)
}

// A run may never remove a file, and one that's refused has to leave them all as they were. Both
// are checked here, so that no test has to.
pub fn run_tool(arguments: Str) -> CommandResult {
  before = all_files()
  result = run_command(arguments)
  after = all_files()
  expect before.all((path, _) => after.has(path))
  if result.exit_code == 2 { expect after == before }
  result
}

pub fn replay_made_up(policies: Str, options: Str = "") -> CommandResult {
  write_file("in.csv", policies)
  run_tool("in.csv {options}")
}

pub fn replay_log(policies: Str, log: Str, options: Str = "") -> CommandResult {
  write_file("in.csv", policies)
  write_file("usage.csv", log)
  run_tool("in.csv --usage usage.csv {options}")
}

pub fn all_files() -> Map<Text, List<u8>> { main_host().edit_disk(disk => copy disk.files) }

// Returns the path of every file but the policies and the log.
pub fn saved_files() -> List<Text> {
  all_files().keys().filter(path => path is not "in.csv" | "usage.csv").sorted()
}

pub fn rejection(message: Str) -> CommandResult {
  CommandResult { exit_code: 2, stderr: "graceplot: {message}\n" }
}

pub fn old_timelines_warning(count: Int) -> Text {
  "graceplot: timelines left from earlier runs: {count}\n"
}

// These users meet both kinds of refusal under each policy, and have resets.
const compared_policies = "{policy_header}tight,600K,800K,1d,12h\nlonger,700K,900K,2d,0\n"
const compared_options = "--days 12 --seed 3 --scale 1M"
const compared_population = Population { seed: 3, scale: 1 << 20, days: 12 }

test "a saved timeline opens in a browser, and shows a name that has markup in it" with scenarios {
  with_tool(() => {
    stdout = summary_of("""
      1 user over 30 days, at a scale of 14.0 GiB, with seed 1

      R&D <lab>    10.0 GiB    12.0 GiB     1d        2d

      R&D <lab>        0       0             0m          0m     11h 17m     1.6%      7h 24m       2

      Nobody was blocked.
      """)
    expect replay_made_up(
      "{policy_header}R&D <lab>,10G,12G,1d,2d\n",
      "--users 1 --days 30 --scale 14G",
    ) == CommandResult { stdout }
    expect timeline_of(1).panels.map(panel => panel.heading()[0]) == ["R&D <lab>"]
  })
}

// A write that isn't shaded as refused was accepted in full, and only that parts two blocks.
fn blocks_shaded(panel: Panel, user: UserNumber) -> Int {
  demand = compared_population.demand(user)
  refusals = refusals_in(panel).sorted_by(band => band.start)
  var count = min(refusals.size, 1)
  for at in 1..refusals.size {
    gap = demand[refusals[at - 1].end - 1..refusals[at].start]
    if (any now in 1..gap.size { gap[now] > gap[now - 1] }) { count += 1 }
  }

  count
}

test "each user adds to the table just what their timeline shows" with scenarios {
  with_tool(() => {
    write_file("in.csv", compared_policies)
    for user_count in 1..=4 {
      output = run_tool("in.csv --users {user_count} {compared_options}").stdout
      timelines = List.filled_by(user_count, at => timeline_of(at + 1))
      for at, name in ["tight", "longer"] {
        panels = timelines.map(drawing => drawing.panels[at])
        row = results_of(name, output)
        expect panels.all(panel => panel.heading()[0] == name)
        check_row_matches_panels(row, panels)
        expect row.blocks
          == List.filled_by(user_count, index => blocks_shaded(panels[index], index + 1)).sum()
        if user_count == 4 {
          expect row.refused_for_grace != "0m"
            and row.refused_at_hard_limit != "0m"
            and row.resets > 0
        }
      }
    }
  })
}

test "the users who are named and drawn are those whose timelines show most refusals"
    with scenarios {
  with_tool(() => {
    output = replay_made_up(compared_policies, "--users 9 {compared_options}").stdout
    ranked = ranked_by_shading(9)
    names = ranked[..5].map(user => "user {user}").join(", ")
    expect output.ends_with("Blocked longest, over all policies: {names}.\n")

    expect run_tool("in.csv --users 9 {compared_options} --draw 3 --out worst").exit_code == 0
    for place, user in ranked {
      name = "user-000{user}.svg"
      expect read_file("worst/{name}")
        == if place < 3 { read_file("timelines/{name}") } else { none }
    }
  })
}

test "the curves and the time above the soft limit are those of each user's replay" with scenarios {
  with_tool(() => {
    output = replay_made_up(compared_policies, "--users 3 {compared_options}").stdout
    for at, policy in policy_file.parse(compared_policies) {
      var minutes_above = 0, longest_stay = 0
      for user in 1..=3 {
        expect heading_of(user)
          == ["User {user}", "over 12 days, at a scale of 1.0 MiB, with seed 3"]

        usage = replay.replay(policy, compared_population.demand(user)).map(minute => minute.usage)
        check_usage_curve(timeline_of(user).panels[at], usage)
        var stay = 0
        for bytes in usage {
          stay = if bytes > policy.soft_limit { stay + 1 } else { 0 }
          minutes_above += min(stay, 1)
          longest_stay = max(longest_stay, stay)
        }
      }

      row = results_of(policy.name, output)
      expect minutes_above > 0 and minutes_in(row.time_above) == minutes_above
      expect row.share_of_time == "{(F64(minutes_above) / (3.0 * 12.0 * 14.4)).to_fixed(1)}%"
      expect minutes_in(row.longest_stay) == longest_stay
    }
  })
}

// A point's x is rounded to a tenth of a pixel, so it could be any of a few minutes.
fn check_usage_curve(panel: Panel, usage: [Bytes]) {
  plot = panel.plot()
  labels = panel.size_labels()
  points = panel.of_class("usage")[0].points()
  expect points.size >= 360
  for (x, y) in points {
    now = ((x - plot.x()) / plot.number("width") * F64(usage.size)).to_int()
      else panic("it's a number")
    nearby = usage[max(now - 1, 0)..min(now + 3, usage.size)]
    expect nearby.any(bytes => (position_of(F64(bytes), labels) - y).abs() < 0.3)
  }
}

test "for each policy, the list adds up to the table" (log: SmallLog) with scenarios {
  with_tool(() => {
    output = replay_log(small_policies, log_of(rows_of(log)), "--draw 0").stdout
    check_list_adds_up(output)
  })
}

test "the list has just the refusals that the timelines show, with the worst users first" (
  log: SmallLog,
) with scenarios {
  with_tool(() => {
    output = replay_log(small_policies, log_of(rows_of(log))).stdout
    names = Set.of(log.map(((user, _), _) => small_names[user])).keys().sorted()
    expect List.filled_by(names.size, at => heading_of(at + 1)[0]) == names
    check_list_matches_timelines(output, names.size)
  })
}

test "--to with a date alone shows the log to the end of that day" with scenarios {
  with_tool(() => {
    stdout = summary_of("""
      3 users from 2027-01-04 00:00 to 2027-01-06 23:59, as recorded

      classic    10.0 GiB    15.0 GiB     7d        0m
      steady     10.0 GiB    15.0 GiB     7d        2d
      strict     10.0 GiB    12.0 GiB     1d        2d

      classic        0       0             0m          0m  3d 21h 41m    43.4%  1d 23h 59m       1
      steady         0       0             0m          0m  3d 21h 41m    43.4%  1d 23h 59m       0
      strict         2       2      1d 7h 59m          8h  3d 15h 58m    40.7%  1d 23h 59m       0

      bob   strict  2027-01-06 00:01       1       23h 59m  user-0002.svg
      ann   strict  2027-01-05 08:01       1           16h  user-0001.svg
      """)
    expect replay_log(three_policies, two_weeks_log, "--to 2027-01-06") == CommandResult { stdout }
    expect heading_of(3) == ["cy", "from 2027-01-04 00:00 to 2027-01-06 23:59, as recorded"]
  })
}

test "--from leaves old blocks out of the list and the ranking, and keeps every user"
    with scenarios {
  with_tool(() => {
    log = """
      user,time,used
      ann,2027-01-01,8G
      ann,2027-01-21,18G
      ann,2027-01-22,0
      ann,2027-03-01,8G
      ann,2027-03-05,12G
      ann,2027-03-06,6G
      bob,2027-01-01,5G
      bob,2027-03-01,9G
      bob,2027-03-13,12G
      bob,2027-03-31,12G
      cy,2027-01-10,4G

      """
    stdout = summary_of("""
      3 users from 2027-03-01 00:00 to 2027-03-31 00:00, as recorded

      classic    10.0 GiB    15.0 GiB     7d        0m
      steady     10.0 GiB    15.0 GiB     7d        2d
      strict     10.0 GiB    12.0 GiB     1d        2d

      classic        1       1             1d          0m  28d 7h 59m    31.5%         26d       1
      steady         1       1             1d          0m  28d 7h 59m    31.5%         26d       1
      strict         2       2             8d          0m  28d 4h 21m    31.3%         26d       1

      bob   classic  2027-03-12 00:01       1            1d  user-0002.svg
      bob   steady   2027-03-12 00:01       1            1d  user-0002.svg
      bob   strict   2027-03-06 00:01       1            7d  user-0002.svg
      ann   strict   2027-03-04 00:01       1            1d              -
      """)
    expect replay_log(three_policies, log, "--from 2027-03-01 --draw 1") == CommandResult { stdout }
    expect saved_files() == ["timelines/user-0002.svg"]
    expect heading_of(2) == ["bob", "from 2027-03-01 00:00 to 2027-03-31 00:00, as recorded"]
  })
}

fn replay_half_hour(dates: Str) -> CommandResult {
  log = """
    user,time,used
    ann,2027-01-04 09:00,90
    ann,2027-01-04 09:30,120
    bob,2027-01-04 09:25,50

    """
  replay_log("{policy_header}quick,100,200,5,0\ntight,100,104,1h,0\n", log, dates)
}

test "the dates can be times as in a log, and both minutes are included" with scenarios {
  with_tool(() => {
    stdout = summary_of("""
      2 users from 2027-01-04 09:04 to 2027-01-04 09:20, as recorded

      quick        100 B       200 B     5m        0m
      tight        100 B       104 B     1h        0m

      quick         1       1             5m          0m         10m    29.4%         10m       0
      tight         1       1             0m          6m         10m    29.4%         10m       0

      ann   quick   2027-01-04 09:16       1            5m  user-0001.svg
      ann   tight   2027-01-04 09:15       1            6m  user-0001.svg
      """)
    expect replay_half_hour("--from 2027-01-04T09:04:30 --to '2027-01-04 09:20'")
      == CommandResult { stdout }
    expect replay_half_hour("--from ' 2027-01-04 09:04' --to '2027-01-04T09:20:59 '")
      == CommandResult { stdout }
  })
}

test "the dates can be one minute" with scenarios {
  with_tool(() => {
    stdout = summary_of("""
      2 users from 2027-01-04 09:10 to 2027-01-04 09:10, as recorded

      quick        100 B       200 B     5m        0m
      tight        100 B       104 B     1h        0m

      quick         0       0             0m          0m          0m     0.0%          0m       0
      tight         0       0             0m          0m          0m     0.0%          0m       0

      Nobody was blocked.
      """)
    expect replay_half_hour("--from '2027-01-04 09:10' --to '2027-01-04 09:10'")
      == CommandResult { stdout }
  })
}

test "dates that reach past the log stop at its ends" with scenarios {
  with_tool(() => {
    expect replay_log(three_policies, two_weeks_log, "--from 2026-01-01 --to 2027-12-31")
      == CommandResult { stdout: two_weeks_summary("user-0001.svg") }
  })
}

test "dates that leave no minute are rejected, by the options that were given" with scenarios {
  with_tool(() => {
    ending = "no minute of the log, which runs from 2027-01-04 00:00 to 2027-01-18 00:00"
    for (options, named) in [
      ("--from '2027-01-18 00:01'", "--from"),
      ("--to 2027-01-03", "--to"),
      ("--from 2027-01-07 --to 2027-01-06", "--from and --to"),
      ("--from 2027-02-01 --to 2027-02-28", "--from and --to"),
    ] {
      expect replay_log(three_policies, two_weeks_log, options)
        == rejection("{named} would leave {ending}")
    }
  })
}

test "grace that began before --from runs out on time, and an old lockout goes on" with scenarios {
  with_tool(() => {
    output = replay_log(three_policies, two_weeks_log, "--from 2027-01-10 --to 2027-01-12").stdout
    expect output.ends_with(list_of("""
      bob   steady  2027-01-12 00:01       1       23h 59m  user-0002.svg
      bob   strict  2027-01-10 00:00       2    1d 15h 59m  user-0002.svg
      """))
  })
}

// Returns the options for these minutes of the half hour.
fn dates_of(first: Int, last: Int) -> Text {
  "--from 2027-01-04T09:{first.zero_pad(2)} --to 2027-01-04T09:{last.zero_pad(2)}"
}

test "dates that cover the whole log give the same summary and timelines as none" (log: SmallLog)
    with scenarios {
  minutes = log.map(((_, minute), _) => minute).sorted()
  text = log_of(rows_of(log))
  with_tool(() => {
    plain = replay_log(small_policies, text, "--out plain")
    expect plain.exit_code == 0 and plain.stderr == "" and timelines_in("plain")[0] is not none
    for at, dates in [
      dates_of(minutes[0], minutes[minutes.size - 1]),
      "--from 1970-01-01",
      "--to 9999-12-31",
    ] {
      expect replay_log(small_policies, text, "--out dated{at} {dates}") == plain
      expect timelines_in("dated{at}") == timelines_in("plain")
    }
  })
}

fn bands_between(panel: Panel, start: Int, end: Int) -> List<(Text, Int, Int)> {
  panel.bands()
    .filter(band => band.start < end and start < band.end)
    .map(band => (band.label, max(band.start, start), min(band.end, end)))
}

test "any dates show and count just that part of the whole log's timelines" (
  readings: SmallLog,
  one: Soon,
  other: Soon,
) with scenarios {
  // Another user makes the log last the whole half hour.
  others: List<Text> = ["zed,2027-01-04 09:00,1", "zed,2027-01-04 09:29,35"]
  log = log_of(others + rows_of(readings))
  user_count = 1 + Set.of(readings.map(((user, _), _) => user)).size
  start = picture.time_in("2027-01-04 09:00") + min(one, other)
  end = picture.time_in("2027-01-04 09:00") + max(one, other) + 1
  with_tool(() => {
    expect replay_log(small_policies, log).exit_code == 0
    whole = List.filled_by(user_count, at => timeline_of(at + 1))
    output = replay_log(small_policies, log, dates_of(min(one, other), max(one, other))).stdout
    shown = List.filled_by(user_count, at => timeline_of(at + 1))
    for at, name in ["wall", "quick", "slow"] {
      panels = shown.map(drawing => drawing.panels[at])
      var resets = 0
      for user, panel in panels {
        expect panel.bands().map(band => (band.label, band.start, band.end))
          == bands_between(whole[user].panels[at], start, end)
        resets += whole[user].panels[at].bands().count(band => {
          band.label.starts_with("Recovery") and start < band.end <= end
        })
      }

      row = results_of(name, output)
      check_row_matches_panels(row, panels)
      expect row.resets == resets
    }

    check_list_adds_up(output)
    check_list_matches_timelines(output, user_count)
  })
}
