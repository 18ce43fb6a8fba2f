// Logs and policy files that are faulty or cut short.
import server/scenarios { CommandResult }
import ../main { rejection, replay_log, replay_made_up, run_tool, with_tool }
import ./inputs { log_header, policy_header, small_policies, three_policies }
import ./printed { summary_of }

const cut_warning =
  "graceplot: usage.csv: the last line has no line break, so the log may be cut short\n"

test "a bad log is rejected with its name and line, and nothing is saved" with scenarios {
  with_tool(() => {
    expect run_tool("in.csv --usage x") == rejection("\"x\": no such file or folder")
    expect replay_log(
      three_policies,
      "{log_header}ann,2027-01-04 09:30:05,8G\nbob,2027-01-04 09:30,9G\nann,2027-01-04 09:30:40,9G\n",
    )
      == rejection(
        "usage.csv: line 4: an earlier row gives this user another size in the same minute"
      )
    expect replay_log(three_policies, "{log_header}ann,2027-02-28,8G\nann,2027-02-29,9G\n")
      == rejection(
        "usage.csv: line 3: time has to be a real one from 1970 to 9999, such as 2027-01-04 09:30"
      )
  })
}

test "a bad log gets the same message, though its fault is outside the dates" with scenarios {
  row = each("ann,2027-01-18,1G", "dee,2026-01-01,much", "dee,2040-01-01,1G")
  with_tool(() => {
    log = "{log_header}ann,2027-01-04,8G\nann,2027-01-18,9G\n{row}\n"
    plain = replay_log(three_policies, log)
    expect plain.exit_code == 2
    expect replay_log(three_policies, log, "--from 2027-01-05 --to 2027-01-06") == plain
  })
}

test "a log that's too long is rejected, though the dates are short" with scenarios {
  with_tool(() => {
    log = "{log_header}ann,2027-01-04,1G\nbob,2037-01-01,1G\n"
    problem = "the run from 2027-01-04 00:00 to 2037-01-01 00:00 is longer than 3,650 days"
    expect replay_log(three_policies, log, "--from 2036-12-01") == rejection("usage.csv: {problem}")
  })
}

test "a missing quote is blamed on its own row, in a log or a policy file" with scenarios {
  with_tool(() => {
    problem = "there's text after a cell's closing quote"
    hint = "(a quote inside a quoted cell has to be doubled)"
    log = "{log_header}\"ann,2027-01-04,1G\nbob,2027-01-04,1G\n\"Doe, J\",2027-01-04,1G\n"
    expect replay_log(three_policies, log) == rejection("usage.csv: {problem}, on line 2 {hint}")

    rows = "a,10G,15G,7d,0\n\nb,\"10G,15G,7d,0\nc,10G,15G,7d,0\n\"d, e\",10G,15G,7d,0\n"
    expect replay_made_up("{policy_header}{rows}")
      == rejection("in.csv: {problem}, on line 4 {hint}")
  })
}

test "a log that's cut inside its last size is replayed, with a warning" with scenarios {
  options = each("", "--draw 0")
  with_tool(() => {
    log = "{log_header}ann,2027-01-04,9G\nann,2027-01-05,12G\nann,2027-01-20,13"
    stdout = summary_of("""
      1 user from 2027-01-04 00:00 to 2027-01-20 00:00, as recorded

      classic    10.0 GiB    15.0 GiB     7d        0m
      steady     10.0 GiB    15.0 GiB     7d        2d
      strict     10.0 GiB    12.0 GiB     1d        2d

      classic        0       0             0m          0m       3d 4h    19.8%       3d 4h       1
      steady         0       0             0m          0m       3d 4h    19.8%       3d 4h       1
      strict         0       0             0m          0m       3d 4h    19.8%       3d 4h       1

      Nobody was blocked.
      """)
    expect replay_log(three_policies, log, options) == CommandResult { stdout, stderr: cut_warning }
  })
}

test "wherever a log is cut inside a line, it's refused or replayed with one warning"
    with scenarios {
  ending = each("\n", "\r\n")
  lines = each(
    "user,time,used\nann,2027-01-04,9\n\nbob,2027-01-04 00:03,1.5K\n",
    "used,user,time\n25,ann,2027-01-04 00:02\n12,bob,2027-01-04 00:03:30\n",
    "time,used,user\n2027-01-04,25,\"Doe, J\"\n2027-01-04 00:01,12,ann\n",
  )
  log = lines.replace("\n", ending)
  with_tool(() => {
    for size in 0..=log.size {
      cut = log[..size]
      is_whole = cut.ends_with("\n")
      result = replay_log(small_policies, cut, "--draw 0")
      if result.exit_code == 2 {
        expect size < log.size and result.stdout == "" and not result.stderr.contains("cut short")
      } else {
        stdout = replay_log(small_policies, "{cut}{ending}", "--draw 0").stdout
        expect result == CommandResult { stdout, stderr: if is_whole { "" } else { cut_warning } }
      }
    }
  })
}

test "a log that may be cut short says so before dates that it doesn't reach are refused"
    with scenarios {
  with_tool(() => {
    result = replay_log(three_policies, "{log_header}ann,2027-01-04,8", "--from 2027-01-05")
    expect result.exit_code == 2
    expect result.stderr.starts_with("{cut_warning}graceplot: --from would leave no minute")
  })
}

test "a policy file needs no line break at its end" with scenarios {
  with_tool(() => {
    result = replay_log("{policy_header}week,10G,15G,7d,12", "{log_header}ann,2027-01-04,8G\n")
    expect result.exit_code == 0 and result.stderr == ""
  })
}
