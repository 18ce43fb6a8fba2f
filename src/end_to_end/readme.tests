// What README.md shows and says of the defaults is what the tool does.
import server/scenarios { CommandResult, write_file }
import ../main { replay_log, replay_made_up, run_tool, with_tool }
import ./inputs { example_log, example_policies, policy_header }
import ./printed { list_of, summary_of }

test "the defaults are those in README.md" with scenarios {
  with_tool(() => {
    write_file("in.csv", "{policy_header}a,1M,9M,0,0\nb,4M,9M,0,0\nc,3M,9M,0,0\nd,2M,9M,0,0\n")
    expect run_tool("in.csv --days 1 --draw 0").stdout.starts_with("100 users over 1 day,")
    expect run_tool("in.csv --users 1 --draw 0").stdout
      .starts_with("1 user over 60 days, at a scale of 2.0 MiB, with seed 1\n")
  })
}

test "the example's policies are read as README.md describes them" with scenarios {
  with_tool(() => {
    expect replay_made_up(example_policies, "--users 1 --days 1").stdout.contains("""
      classic    10.0 GiB    15.0 GiB     7d        0m
      steady     10.0 GiB    15.0 GiB     7d        2d
      strict     10.0 GiB    12.0 GiB     1d        2d
      roomy      12.0 GiB    20.0 GiB     3d       12h
      """)
  })
}

test "the example gives the table in README.md" with scenarios {
  with_tool(() => {
    stdout = summary_of("""
      100 users over 60 days, at a scale of 10.0 GiB, with seed 1

      classic    10.0 GiB    15.0 GiB     7d        0m
      steady     10.0 GiB    15.0 GiB     7d        2d
      strict     10.0 GiB    12.0 GiB     1d        2d
      roomy      12.0 GiB    20.0 GiB     3d       12h

      classic       23      48      8d 20h 7m   9d 12h 45m  606d 20h 10m    10.1%  10d 10h 33m     352
      steady        29     144     40d 8h 30m    9d 9h 30m   582d 14h 5m     9.7%      10d 10h     221
      strict        65     544    205d 7h 12m  20d 16h 14m   482d 8h 11m     8.0%   8d 23h 44m     227
      roomy          7       8    10d 19h 15m           0m  130d 13h 59m     2.2%   8d 23h 11m     109

      Blocked longest, over all policies: user 58, user 44, user 14, user 50, user 84.
      """)
    expect replay_made_up(example_policies, "--draw 0") == CommandResult { stdout }
  })
}

test "the example's log gives the list in README.md" with scenarios {
  with_tool(() => {
    expect replay_log(example_policies, example_log, "--draw 1").stdout.ends_with(list_of("""
      bob   steady  2027-01-12 00:01       1            6d  user-0002.svg
      bob   strict  2027-01-06 00:01       2   10d 15h 59m  user-0002.svg
      ann   strict  2027-01-05 08:01       1           16h              -
      """))
  })
}

test "the example's dates give the summary in README.md" with scenarios {
  with_tool(() => {
    output = replay_log(example_policies, example_log, "--from 2027-01-10 --to 2027-01-12").stdout
    expect output.starts_with("3 users from 2027-01-10 00:00 to 2027-01-12 23:59, as recorded\n")
    expect output.ends_with(list_of("""
      bob   steady  2027-01-12 00:01       1       23h 59m  user-0002.svg
      bob   strict  2027-01-10 00:00       2    1d 15h 59m  user-0002.svg
      """))
  })
}
