// The summary for the users in a log.
import random
import server/scenarios { CommandResult, read_file, write_file }
import ../main { old_timelines_warning, replay_log, saved_files, with_tool }
import ./drawn { heading_of, timeline_of, timelines_in }
import ./inputs {
  SmallLog, example_policies, log_header, log_of, policy_header, rows_of, small_policies,
  three_policies, two_weeks_log, two_weeks_summary,
}
import ./printed { ResultsRow, results_of, summary_of }

test "a log's summary lists whom to warn, and the timelines that this run draws" with scenarios {
  with_tool(() => {
    expect replay_log(three_policies, two_weeks_log)
      == CommandResult { stdout: two_weeks_summary("user-0001.svg") }
    expect [1, 2, 3].map(user => heading_of(user)[0]) == ["ann", "bob", "cy"]
    bobs = read_file("timelines/user-0002.svg")

    // These are the same readings, in another order and written in other ways.
    rewritten = """
      used,user,time
      6G, cy ,2027-01-18
      13G, bob ,2027-01-18 00:00
      9G, ann ,2027-01-18T00:00
      11G, bob ,2027-01-12 00:00:59
      9.5G, bob ,2027-01-11T00:00:07
      11.5G, bob ,2027-01-10
      7G, ann ,2027-01-07 00:00
      11G, bob ,2027-01-06T00:00
      14G, ann ,2027-01-06 00:00:59
      4G, cy ,2027-01-04T00:00:07
      9G, bob ,2027-01-04
      8G, ann ,2027-01-04 00:00
      14336M,ann,2027-01-06 00:00:30
      """
    write_file("timelines/user-0002.svg", "old")
    expect replay_log(three_policies, "{rewritten}\n".replace("\n", "\r\n"), "--draw 1")
      == CommandResult { stdout: two_weeks_summary("-"), stderr: old_timelines_warning(2) }
    expect read_file("timelines/user-0002.svg") == bobs
  })
}

test "a log with one reading is replayed and drawn, as a run of one minute" with scenarios {
  with_tool(() => {
    stdout = summary_of("""
      1 user from 2027-01-04 09:30 to 2027-01-04 09:30, as recorded

      classic    10.0 GiB    15.0 GiB     7d        0m
      steady     10.0 GiB    15.0 GiB     7d        2d
      strict     10.0 GiB    12.0 GiB     1d        2d

      classic        0       0             0m          0m          1m   100.0%          1m       0
      steady         0       0             0m          0m          1m   100.0%          1m       0
      strict         0       0             0m          0m          1m   100.0%          1m       0

      Nobody was blocked.
      """)
    expect replay_log(three_policies, "{log_header}ann,2027-01-04 09:30,11G\n")
      == CommandResult { stdout }
    expect heading_of(1) == ["ann", "from 2027-01-04 09:30 to 2027-01-04 09:30, as recorded"]
    expect timeline_of(1).panels.map(panel => panel.bands()[0].rect.text)
      == List.filled(3, "Grace running, from 2027-01-04 09:30 to 2027-01-04 09:31")
  })
}

test "a log needs no scale, so its soft limits can be 0" with scenarios {
  with_tool(() => {
    result = replay_log(
      "{policy_header}over,0,1G,7d,0\n",
      "{log_header}a,2027-01-04,1\nb,2027-01-04 00:03,1\n",
    )
    expect results_of("over", result.stdout)
      == ResultsRow { time_above: "5m", share_of_time: "62.5%", longest_stay: "4m" }
  })
}

test "a recorded dip is measured to the minute, with its line rounded down" with scenarios {
  with_tool(() => {
    log = """
      user,time,used
      ann,2027-01-04 09:00,100
      ann,2027-01-04 09:02,102
      ann,2027-01-04 09:06,100
      ann,2027-01-04 09:07,101
      ann,2027-01-04 09:09,100
      ann,2027-01-04 09:10,100
      ann,2027-01-04 09:11,100
      ann,2027-01-04 09:12,110
      ann,2027-01-04 09:20,126

      """
    stdout = summary_of("""
      1 user from 2027-01-04 09:00 to 2027-01-04 09:20, as recorded

      quick        100 B       200 B     5m        0m
      slow         100 B       200 B     5m        4m
      slower       100 B       200 B     5m        5m

      quick         1       1             4m          0m         14m    66.7%          9m       2
      slow          1       1             4m          0m         14m    66.7%          9m       1
      slower        1       1             8m          0m         14m    66.7%          9m       0

      ann   quick   2027-01-04 09:17       1            4m         -
      ann   slow    2027-01-04 09:17       1            4m         -
      ann   slower  2027-01-04 09:13       1            8m         -
      """)
    expect replay_log(
      "{policy_header}quick,100,200,5,0\nslow,100,200,5,4\nslower,100,200,5,5\n",
      log,
      "--draw 0",
    ) == CommandResult { stdout }
    expect saved_files().is_empty()
  })
}

test "the write after a brief dip is refused at the hard limit, and the next for grace"
    with scenarios {
  with_tool(() => {
    log = """
      user,time,used
      ann,2027-01-04 09:00,101
      ann,2027-01-04 09:06,101
      ann,2027-01-04 09:07,90
      ann,2027-01-04 09:08,250
      ann,2027-01-04 09:09,251

      """
    stdout = summary_of("""
      1 user from 2027-01-04 09:00 to 2027-01-04 09:09, as recorded

      slow         100 B       200 B     5m        4m

      slow          1       1             1m          1m          9m    90.0%          7m       0

      ann   slow    2027-01-04 09:08       1            2m         -
      """)
    expect replay_log("{policy_header}slow,100,200,5,4\n", log, "--draw 0")
      == CommandResult { stdout }
    expect saved_files().is_empty()
  })
}

test "a log can have a leap day, a huge size and a name with markup in it" with scenarios {
  with_tool(() => {
    log = """
      user,time,used
      ann,2028-02-29 12:00,3G
      R&D <lab>,2028-02-28 23:00,0
      Zoe,2028-02-28 23:30,3G
      R&D <lab>,2028-03-01 01:00,9007199254740992002

      """
    stdout = summary_of("""
      3 users from 2028-02-28 23:00 to 2028-03-01 01:00, as recorded

      small      1.0 GiB     2.0 GiB     1h        0m
      vast       3.9 EiB     7.8 EiB     0m        0m

      small         3       3          1d 1h       1h 2m  2d 16h 32m    82.7%       1d 2h       0
      vast          1       1            13h          0m      13h 1m    16.7%      13h 1m       0

      R&D <lab>  small   2028-02-28 23:01       1         1d 2h  user-0001.svg
      R&D <lab>  vast    2028-02-29 12:01       1           13h  user-0001.svg
      Zoe        small   2028-02-28 23:30       1            1m  user-0002.svg
      ann        small   2028-02-29 12:00       1            1m  user-0003.svg
      """)
    expect replay_log("{policy_header}small,1G,2G,1h,0\nvast,4000P,8000P,0,0\n", log)
      == CommandResult { stdout }
    expect heading_of(1) == ["R&D <lab>", "from 2028-02-28 23:00 to 2028-03-01 01:00, as recorded"]
  })
}

test "reordering or repeating a log's rows changes no summary or timeline" (
  log: SmallLog,
  repeats: List<u8>,
  seed: u64,
) with scenarios {
  rows = rows_of(log)
  var shuffled = rows + repeats.map(at => rows[at % rows.size]), rng = random.new(seed)
  rng.shuffle(edit shuffled)
  with_tool(() => {
    first = replay_log(small_policies, log_of(rows), "--out first")
    expect first.exit_code == 0 and first.stderr == "" and timelines_in("first")[0] is not none
    expect replay_log(small_policies, log_of(shuffled), "--out second") == first
    expect timelines_in("second") == timelines_in("first")
  })
}

test "deleting stops at the soft limit until demand is under it" with scenarios {
  with_tool(() => {
    log = """
      user,time,used
      ann,2027-01-04 09:00,90
      ann,2027-01-04 09:01,240
      ann,2027-01-04 09:02,220
      ann,2027-01-04 09:03,180
      ann,2027-01-04 09:04,150
      ann,2027-01-04 09:05,152
      ann,2027-01-04 09:06,100
      ann,2027-01-04 09:07,80
      ann,2027-01-04 09:08,100
      ann,2027-01-04 09:09,104
      ann,2027-01-04 09:10,108
      ann,2027-01-04 09:11,112

      """
    stdout = summary_of("""
      1 user from 2027-01-04 09:00 to 2027-01-04 09:11, as recorded

      quick        100 B       120 B     2m        0m
      slow         100 B       120 B     2m        7m
      flat         100 B       100 B     1h        0m

      quick         1       2             1m          1m          6m    50.0%          3m       2
      slow          1       2             2m          1m          6m    50.0%          3m       0
      flat          1       2             0m          5m          0m     0.0%          0m       0

      ann   quick   2027-01-04 09:01       2            2m         -
      ann   slow    2027-01-04 09:01       2            3m         -
      ann   flat    2027-01-04 09:01       2            5m         -
      """)
    expect replay_log(
      "{policy_header}quick,100,120,2,0\nslow,100,120,2,7\nflat,100,100,1h,0\n",
      log,
      "--draw 0",
    ) == CommandResult { stdout }
  })
}

test "an old spike doesn't keep a user off a later month's list" with scenarios {
  with_tool(() => {
    log = """
      user,time,used
      ann,2025-01-01,9G
      ann,2025-01-02,90G
      ann,2025-01-03,9G
      ann,2026-12-01,9G
      ann,2026-12-31,16G

      """
    stdout = summary_of("""
      1 user from 2026-12-01 00:00 to 2026-12-31 00:00, as recorded

      classic    10.0 GiB    15.0 GiB     7d        0m
      steady     10.0 GiB    15.0 GiB     7d        2d
      strict     10.0 GiB    12.0 GiB     1d        2d
      roomy      12.0 GiB    20.0 GiB     3d       12h

      classic        1       1     18d 17h 9m          0m  25d 17h 9m    85.7%  25d 17h 9m       0
      steady         1       1     18d 17h 9m          0m  25d 17h 9m    85.7%  25d 17h 9m       0
      strict         1       1     24d 17h 9m          0m  25d 17h 9m    85.7%  25d 17h 9m       0
      roomy          1       1     14d 3h 26m          0m  17d 3h 26m    57.1%  17d 3h 26m       0

      ann   classic  2026-12-12 06:52       1    18d 17h 9m  user-0001.svg
      ann   steady   2026-12-12 06:52       1    18d 17h 9m  user-0001.svg
      ann   strict   2026-12-06 06:52       1    24d 17h 9m  user-0001.svg
      ann   roomy    2026-12-16 20:35       1    14d 3h 26m  user-0001.svg
      """)
    expect replay_log(example_policies, log, "--from 2026-12-01") == CommandResult { stdout }
  })
}

test "a spike that ends above the soft limit leaves a user at that limit" with scenarios {
  with_tool(() => {
    log = """
      user,time,used
      ann,2027-01-01,9G
      ann,2027-01-02,60G
      ann,2027-01-03,12G
      ann,2027-02-01,12G
      ann,2027-02-21,16G

      """
    stdout = summary_of("""
      1 user from 2027-02-01 00:00 to 2027-02-21 00:00, as recorded

      classic    10.0 GiB    15.0 GiB     7d        0m
      steady     10.0 GiB    15.0 GiB     7d        2d
      strict     10.0 GiB    12.0 GiB     1d        2d
      roomy      12.0 GiB    20.0 GiB     3d       12h

      classic        1       1            13d          0m         20d   100.0%         20d       0
      steady         1       1            13d          0m         20d   100.0%         20d       0
      strict         1       1            19d          0m         20d   100.0%         20d       0
      roomy          1       1            17d          0m         20d   100.0%         20d       0

      ann   classic  2027-02-08 00:01       1           13d  user-0001.svg
      ann   steady   2027-02-08 00:01       1           13d  user-0001.svg
      ann   strict   2027-02-02 00:01       1           19d  user-0001.svg
      ann   roomy    2027-02-04 00:01       1           17d  user-0001.svg
      """)
    expect replay_log(example_policies, log, "--from 2027-02-01") == CommandResult { stdout }
  })
}
