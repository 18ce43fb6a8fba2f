// The summary for made-up users.
import server/scenarios { CommandResult }
import ../main { replay_made_up, run_tool, saved_files, with_tool }
import ./inputs { example_policies, policy_header }
import ./printed { ResultsRow, results_of, summary_of }

test "the table compares the policies" with scenarios {
  with_tool(() => {
    output = replay_made_up(
      "{policy_header}no-room,0,0,7d,0\nalways-over,0,1G,7d,0\nroomy,1G,1G,0,0\n",
      "--users 3 --days 2 --scale 1M",
    ).stdout
    expect output.starts_with("3 users over 2 days, at a scale of 1.0 MiB, with seed 1\n")
    expect results_of("no-room", output).users_blocked == 3
    expect results_of("always-over", output)
      == ResultsRow { time_above: "6d", share_of_time: "100.0%", longest_stay: "2d" }
    expect results_of("roomy", output) == ResultsRow {}
  })
}

test "the same command gives the same table, and another seed gives another" with scenarios {
  with_tool(() => {
    first = run_tool("in.csv --users 8 --days 20")
    expect first.exit_code == 0 and first.stdout.contains("at a scale of 1.0 MiB")
    expect run_tool("in.csv --users 8 --days 20") == first
    reseeded = run_tool("in.csv --users 8 --days 20 --seed 2")
    expect results_of("tight", reseeded.stdout) != results_of("tight", first.stdout)
  })
}

test "roomy's eight lockouts are eight blocks, with limits in G or in K" with scenarios {
  unit = each("G", "K")
  with_tool(() => {
    output = replay_made_up(
      "{policy_header}roomy,12{unit},20{unit},3d,12h\n",
      "--scale 10{unit} --draw 0",
    ).stdout
    row = results_of("roomy", output)
    expect row.users_blocked == 7 and row.blocks == 8
  })
}

test "with K for G, the example has nearly the same blocks" with scenarios {
  with_tool(() => {
    stdout = summary_of("""
      100 users over 60 days, at a scale of 10.0 KiB, with seed 1

      classic    10.0 KiB    15.0 KiB     7d        0m
      steady     10.0 KiB    15.0 KiB     7d        2d
      strict     10.0 KiB    12.0 KiB     1d        2d
      roomy      12.0 KiB    20.0 KiB     3d       12h

      classic       23      48      3d 22h 1m   5d 4h 13m    606d 6h 8m    10.1%  10d 10h 20m     351
      steady        29     140    18d 10h 47m    5d 1h 9m      582d 54m     9.7%   10d 9h 47m     221
      strict        65     528     91d 12h 8m  12d 9h 57m    481d 9h 7m     8.0%   8d 23h 44m     227
      roomy          7       8     4d 16h 47m          0m  130d 11h 57m     2.2%   8d 23h 11m     109

      Blocked longest, over all policies: user 58, user 44, user 50, user 60, user 86.
      """)
    expect replay_made_up(example_policies.replace("G", "K"), "--draw 0")
      == CommandResult { stdout }
  })
}

test "a block at the hard limit lasts through deletions, or for the whole run" with scenarios {
  with_tool(() => {
    stdout = summary_of("""
      6 users over 20 days, at a scale of 10.0 GiB, with seed 1

      nothing         0 B         0 B     0m        0m
      wall        8.0 GiB     8.0 GiB     7d        0m

      nothing        6       6             0m  63d 21h 58m          0m     0.0%          0m       0
      wall           5       7             0m       21d 1h          0m     0.0%          0m       0

      Blocked longest, over all policies: user 6, user 5, user 4, user 2, user 1.
      """)
    expect replay_made_up(
      "{policy_header}nothing,0,0,0,0\nwall,8G,8G,7d,0\n",
      "--users 6 --days 20 --scale 10G --draw 0",
    ) == CommandResult { stdout }
  })
}

test "a block lasts through resets, and through a change in the reason for refusal" with scenarios {
  with_tool(() => {
    stdout = summary_of("""
      6 users over 30 days, at a scale of 10.0 GiB, with seed 1

      instant       7.0 GiB    20.0 GiB     0m        0m
      remembers     7.0 GiB    20.0 GiB     2d       30d
      both          7.0 GiB     8.0 GiB     6h        1d

      instant          6      79    34d 22h 21m          0m   42d 6h 38m    23.5%  6d 15h 56m      77
      remembers        5      72     32d 7h 21m          0m   45d 3h 22m    25.1%  7d 19h 48m       0
      both             6      76      32d 1h 2m   1d 1h 25m  47d 18h 57m    26.5%  3d 17h 48m      13

      Blocked longest, over all policies: user 6, user 5, user 3, user 4, user 1.
      """)
    expect replay_made_up(
      "{policy_header}instant,7G,20G,0,0\nremembers,7G,20G,2d,30d\nboth,7G,8G,6h,1d\n",
      "--users 6 --days 30 --scale 10G --draw 0",
    ) == CommandResult { stdout }
  })
}

test "a spreadsheet's policies are replayed exactly, and rounded only in the table" with scenarios {
  with_tool(() => {
    rows = "0, 1d, 14G, 12G, a\r\n12h, 36h, 7G, 6G, b\r\n90, 2d, 10.04G, 8G, c\r\n0, 0, 20G, 20G, d"
    policies = "\u{feff}Recovery, Grace, Hard, Soft, Name\r\n\r\n{rows}"
    stdout = summary_of("""
      8 users over 20 days, at a scale of 8.0 GiB, with seed 7

      a         12.0 GiB    14.0 GiB      1d        0m
      b          6.0 GiB     7.0 GiB  1d 12h       12h
      c          8.0 GiB    10.0 GiB      2d    1h 30m
      d         20.0 GiB    20.0 GiB      0m        0m

      a             0       0             0m          0m          0m     0.0%          0m       0
      b             8      49    25d 19h 38m   2d 6h 21m  71d 9h 24m    44.6%  6d 21h 40m      25
      c             3       6      4d 4h 20m     12h 18m  17d 3h 47m    10.7%  6d 20h 44m       6
      d             0       0             0m          0m          0m     0.0%          0m       0

      Blocked longest, over all policies: user 3, user 4, user 6, user 7, user 1.
      """)
    expect replay_made_up(policies, "--users 8 --days 20 --seed 7 --draw 0")
      == CommandResult { stdout }
    expect saved_files().is_empty()
  })
}
