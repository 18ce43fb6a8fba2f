// Showing just a part of a log, with --from and --to.
import plot/picture { Panel }
import server/scenarios { CommandResult }
import ../main { rejection, replay_log, saved_files, with_tool }
import ./drawn {
  check_list_matches_timelines, check_row_matches_panels, heading_of, timeline_of, timelines_in,
}
import ./inputs {
  SmallLog, Soon, log_header, log_of, policy_header, rows_of, small_policies, three_policies,
  two_weeks_log, two_weeks_summary,
}
import ./printed { check_list_adds_up, list_of, results_of, summary_of }

fn replay_half_hour(dates: Str) -> CommandResult {
  log = """
    user,time,used
    ann,2027-01-04 09:00,90
    ann,2027-01-04 09:30,120
    bob,2027-01-04 09:25,50

    """
  replay_log("{policy_header}quick,100,200,5,0\ntight,100,104,1h,0\n", log, dates)
}

// Returns the options for these minutes of the half hour.
fn dates_of(first: Int, last: Int) -> Text {
  "--from 2027-01-04T09:{first.zero_pad(2)} --to 2027-01-04T09:{last.zero_pad(2)}"
}

fn bands_between(panel: Panel, start: Int, end: Int) -> List<(Text, Int, Int)> {
  panel.bands()
    .filter(band => band.start < end and start < band.end)
    .map(band => (band.label, max(band.start, start), min(band.end, end)))
}

test "--to with a date alone shows the log to the end of that day" with scenarios {
  with_tool(() => {
    stdout = summary_of("""
      3 users from 2027-01-04 00:00 to 2027-01-06 23:59, as recorded

      classic    10.0 GiB    15.0 GiB     7d        0m
      steady     10.0 GiB    15.0 GiB     7d        2d
      strict     10.0 GiB    12.0 GiB     1d        2d

      classic        0       0             0m          0m  3d 21h 41m    43.4%  1d 23h 59m       1
      steady         0       0             0m          0m  3d 21h 41m    43.4%  1d 23h 59m       0
      strict         2       2      1d 7h 59m          8h  3d 15h 58m    40.7%  1d 23h 59m       0

      bob   strict  2027-01-06 00:01       1       23h 59m  user-0002.svg
      ann   strict  2027-01-05 08:01       1           16h  user-0001.svg
      """)
    expect replay_log(three_policies, two_weeks_log, "--to 2027-01-06") == CommandResult { stdout }
    expect heading_of(3) == ["cy", "from 2027-01-04 00:00 to 2027-01-06 23:59, as recorded"]
  })
}

test "--from leaves old blocks out of the list and the ranking, and keeps every user"
    with scenarios {
  with_tool(() => {
    log = """
      user,time,used
      ann,2027-01-01,8G
      ann,2027-01-21,18G
      ann,2027-01-22,0
      ann,2027-03-01,8G
      ann,2027-03-05,12G
      ann,2027-03-06,6G
      bob,2027-01-01,5G
      bob,2027-03-01,9G
      bob,2027-03-13,12G
      bob,2027-03-31,12G
      cy,2027-01-10,4G

      """
    stdout = summary_of("""
      3 users from 2027-03-01 00:00 to 2027-03-31 00:00, as recorded

      classic    10.0 GiB    15.0 GiB     7d        0m
      steady     10.0 GiB    15.0 GiB     7d        2d
      strict     10.0 GiB    12.0 GiB     1d        2d

      classic        1       1             1d          0m  28d 7h 59m    31.5%         26d       1
      steady         1       1             1d          0m  28d 7h 59m    31.5%         26d       1
      strict         2       2             8d          0m  28d 4h 21m    31.3%         26d       1

      bob   classic  2027-03-12 00:01       1            1d  user-0002.svg
      bob   steady   2027-03-12 00:01       1            1d  user-0002.svg
      bob   strict   2027-03-06 00:01       1            7d  user-0002.svg
      ann   strict   2027-03-04 00:01       1            1d              -
      """)
    expect replay_log(three_policies, log, "--from 2027-03-01 --draw 1") == CommandResult { stdout }
    expect saved_files() == ["timelines/user-0002.svg"]
    expect heading_of(2) == ["bob", "from 2027-03-01 00:00 to 2027-03-31 00:00, as recorded"]
  })
}

test "the dates can be times as in a log, and both minutes are included" with scenarios {
  with_tool(() => {
    stdout = summary_of("""
      2 users from 2027-01-04 09:04 to 2027-01-04 09:20, as recorded

      quick        100 B       200 B     5m        0m
      tight        100 B       104 B     1h        0m

      quick         1       1             5m          0m         10m    29.4%         10m       0
      tight         1       1             0m          6m         10m    29.4%         10m       0

      ann   quick   2027-01-04 09:16       1            5m  user-0001.svg
      ann   tight   2027-01-04 09:15       1            6m  user-0001.svg
      """)
    expect replay_half_hour("--from 2027-01-04T09:04:30 --to '2027-01-04 09:20'")
      == CommandResult { stdout }
    expect replay_half_hour("--from ' 2027-01-04 09:04' --to '2027-01-04T09:20:59 '")
      == CommandResult { stdout }
  })
}

test "the dates can be one minute" with scenarios {
  with_tool(() => {
    stdout = summary_of("""
      2 users from 2027-01-04 09:10 to 2027-01-04 09:10, as recorded

      quick        100 B       200 B     5m        0m
      tight        100 B       104 B     1h        0m

      quick         0       0             0m          0m          0m     0.0%          0m       0
      tight         0       0             0m          0m          0m     0.0%          0m       0

      Nobody was blocked.
      """)
    expect replay_half_hour("--from '2027-01-04 09:10' --to '2027-01-04 09:10'")
      == CommandResult { stdout }
  })
}

test "dates that reach past the log stop at its ends" with scenarios {
  with_tool(() => {
    expect replay_log(three_policies, two_weeks_log, "--from 2026-01-01 --to 2027-12-31")
      == CommandResult { stdout: two_weeks_summary("user-0001.svg") }
  })
}

test "dates that leave no minute are rejected, by the options that were given" with scenarios {
  with_tool(() => {
    ending = "no minute of the log, which runs from 2027-01-04 00:00 to 2027-01-18 00:00"
    for (options, named) in [
      ("--from '2027-01-18 00:01'", "--from"),
      ("--to 2027-01-03", "--to"),
      ("--from 2027-01-07 --to 2027-01-06", "--from and --to"),
      ("--from 2027-02-01 --to 2027-02-28", "--from and --to"),
    ] {
      expect replay_log(three_policies, two_weeks_log, options)
        == rejection("{named} would leave {ending}")
    }
  })
}

test "dates in the wrong order are rejected, though both are in the log" with scenarios {
  with_tool(() => {
    log = "{log_header}ann,2027-01-04,9G\nann,2027-01-06,14G\n"
    ending = "no minute of the log, which runs from 2027-01-04 00:00 to 2027-01-06 00:00"
    expect replay_log(three_policies, log, "--from 2027-01-06 --to 2027-01-05")
      == rejection("--from and --to would leave {ending}")
  })
}

test "grace that began before --from runs out on time, and an old lockout goes on" with scenarios {
  with_tool(() => {
    output = replay_log(three_policies, two_weeks_log, "--from 2027-01-10 --to 2027-01-12").stdout
    expect output.ends_with(list_of("""
      bob   steady  2027-01-12 00:01       1       23h 59m  user-0002.svg
      bob   strict  2027-01-10 00:00       2    1d 15h 59m  user-0002.svg
      """))
  })
}

test "blocks, stays and resets that cross an end of the dates count just what's inside"
    with scenarios {
  with_tool(() => {
    log = """
      user,time,used
      ann,2027-01-04 09:00,101
      ann,2027-01-04 09:30,131
      bob,2027-01-04 09:00,101
      bob,2027-01-04 09:07,101
      bob,2027-01-04 09:08,90
      cy,2027-01-04 09:00,50
      cy,2027-01-04 09:07,50
      cy,2027-01-04 09:08,101
      cy,2027-01-04 09:17,110
      cy,2027-01-04 09:18,90

      """
    stdout = summary_of("""
      3 users from 2027-01-04 09:10 to 2027-01-04 09:19, as recorded

      slow         100 B       200 B     5m        4m

      slow          2       2            15m          0m         18m    60.0%         10m       1

      ann   slow    2027-01-04 09:10       1           10m  user-0001.svg
      cy    slow    2027-01-04 09:13       1            5m              -
      """)
    options = "--from '2027-01-04 09:10' --to '2027-01-04 09:19' --draw 1"
    expect replay_log("{policy_header}slow,100,200,5,4\n", log, options) == CommandResult { stdout }
    expect saved_files() == ["timelines/user-0001.svg"]
  })
}

test "dates that cover the whole log give the same summary and timelines as none" (log: SmallLog)
    with scenarios {
  minutes = log.map(((_, minute), _) => minute).sorted()
  text = log_of(rows_of(log))
  with_tool(() => {
    plain = replay_log(small_policies, text, "--out plain")
    expect plain.exit_code == 0 and plain.stderr == "" and timelines_in("plain")[0] is not none
    for at, dates in [
      dates_of(minutes[0], minutes[minutes.size - 1]),
      "--from 1970-01-01",
      "--to 9999-12-31",
    ] {
      expect replay_log(small_policies, text, "--out dated{at} {dates}") == plain
      expect timelines_in("dated{at}") == timelines_in("plain")
    }
  })
}

test "any dates show and count just that part of the whole log's timelines" (
  readings: SmallLog,
  one: Soon,
  other: Soon,
) with scenarios {
  // Another user makes the log last the whole half hour.
  others: List<Text> = ["zed,2027-01-04 09:00,1", "zed,2027-01-04 09:29,35"]
  log = log_of(others + rows_of(readings))
  user_count = 1 + Set.of(readings.map(((user, _), _) => user)).size
  start = picture.time_in("2027-01-04 09:00") + min(one, other)
  end = picture.time_in("2027-01-04 09:00") + max(one, other) + 1
  with_tool(() => {
    expect replay_log(small_policies, log).exit_code == 0
    whole = List.filled_by(user_count, at => timeline_of(at + 1))
    output = replay_log(small_policies, log, dates_of(min(one, other), max(one, other))).stdout
    shown = List.filled_by(user_count, at => timeline_of(at + 1))
    for at, name in ["wall", "quick", "slow"] {
      panels = shown.map(drawing => drawing.panels[at])
      var resets = 0
      for user, panel in panels {
        expect panel.bands().map(band => (band.label, band.start, band.end))
          == bands_between(whole[user].panels[at], start, end)
        resets += whole[user].panels[at].bands().count(band => {
          band.label.starts_with("Recovery") and start < band.end <= end
        })
      }

      row = results_of(name, output)
      check_row_matches_panels(row, panels)
      expect row.resets == resets
    }

    check_list_adds_up(output)
    check_list_matches_timelines(output, user_count)
  })
}
