// Options that are refused.
import server/scenarios { write_file }
import ../main { rejection, replay_log, replay_made_up, run_tool, with_tool }
import ./inputs { log_header, policy_header, three_policies, two_weeks_log }

table NumberOption | largest: i128 | others: Str {
  users            | 100_000_000   | "--days 1"
  days             | 3650          | "--users 1"
  seed             | (1 << 64) - 1 | "--users 1 --days 1"
  scale            | 1 << 57       | "--users 1 --days 1"
  draw             | 1 << 56       | "--users 1 --days 1"
}

table ValidOption | letter: Str | value: Str   | others: Str {
  out             | "o"         | "folder"     | "--usage usage.csv"
  usage           | ""          | "usage.csv"  | "--draw 1"
  from            | ""          | "2027-01-04" | "--usage usage.csv"
  to              | ""          | "2027-01-04" | "--usage usage.csv"
  users           | "u"         | "1"          | "--days 1"
  days            | ""          | "1"          | "--users 1"
  seed            | ""          | "1"          | "--users 1 --days 1"
  scale           | ""          | "1M"         | "--users 1 --days 1"
  draw            | ""          | "0"          | "--usage usage.csv"
}

fn ValidOption.spellings(self) -> List<Text> {
  long: List<Text> = ["--{@name} {@value}", "--{@name}={@value}"]
  if @letter.is_empty() { long } else { long + ["-{@letter} {@value}", "-{@letter}{@value}"] }
}

test "bad input is rejected with a reason" with scenarios {
  with_tool(() => {
    expect run_tool("x") == rejection("\"x\": no such file or folder")
    expect run_tool("in.csv --users 0")
      == rejection("--users: has to be from 1 to 100,000,000 (see --help)")
    expect run_tool("in.csv --days 3651")
      == rejection("--days: has to be from 1 to 3650 (see --help)")
    for scale in ["0", "129P", "big"] {
      expect run_tool("in.csv --scale {scale}")
        == rejection("--scale has to be a size from 1 byte to 128P, such as 10G")
    }

    expect replay_made_up("{policy_header}a,2,1,0,0")
      == rejection("in.csv: line 2: the soft limit is above the hard limit")
    expect replay_made_up("{policy_header}a,0,1,0,0")
      == rejection("give --scale, since the median soft limit is 0 or above 128P")
  })
}

test "too many users are rejected, and don't crash the tool" with scenarios {
  with_tool(() => {
    expect run_tool("in.csv --users 9223372036854775807")
      == rejection("--users: has to be from 1 to 100,000,000 (see --help)")
  })
}

test "a huge number in any option either works or is rejected, by that option's limit"
    with scenarios {
  option = each(NumberOption.all)
  with_tool(() => {
    powers = List.filled_by(38, at => i128(1) << (64 - at))
    for number in powers + [option.largest + 1] {
      result = run_tool("in.csv --{option.name} {number} {option.others}")
      if number <= option.largest {
        expect result.exit_code == 0 and result.stderr == ""
      } else {
        expect result.exit_code == 2 and result.stderr.starts_with("graceplot: --{option.name}")
      }
    }
  })
}

test "a second log is refused, and doesn't replace the first" with scenarios {
  with_tool(() => {
    write_file("jan.csv", "{log_header}ann,2027-01-04,9G\nann,2027-01-31,16G\n")
    write_file("feb.csv", "{log_header}bob,2027-02-01,1G\n")
    expect run_tool("in.csv --usage jan.csv --usage feb.csv")
      == rejection("--usage was given twice (see --help)")
  })
}

test "any option that's given twice is refused, in any spelling, even with the same value"
    with scenarios {
  option = each(ValidOption.all)
  with_tool(() => {
    write_file("usage.csv", "{log_header}ann,2027-01-04,8G\n")
    for first in option.spellings() {
      for second in option.spellings() {
        expect run_tool("{first} in.csv {option.others} {second}")
          == rejection("--{option.name} was given twice (see --help)")
      }
    }

    for once in option.spellings() {
      expect run_tool("{once} in.csv {option.others}").exit_code == 0
    }
  })
}

test "a log can't be given with an option for made-up users, even at its default" with scenarios {
  with_tool(() => {
    for (options, named) in [
      ("--users 100", "--users"),
      ("-u 100", "--users"),
      ("--days 60", "--days"),
      ("--seed 1", "--seed"),
      ("--scale 10G", "--scale"),
      ("--scale 10G --days 2", "--days or --scale"),
      ("--scale x --days 2", "--days or --scale"),
    ] {
      expect replay_log(three_policies, "{log_header}ann,2027-01-04,8G\n", options)
        == rejection("--usage can't be used with {named}")
    }
  })
}

test "dates are rejected without a log" with scenarios {
  with_tool(() => {
    for (options, named) in [
      ("--from 2027-01-04", "--from"),
      ("--to 2027-01-04", "--to"),
      ("--to 2027-01-05 --from 2027-01-04", "--from and --to"),
    ] {
      expect run_tool("in.csv {options}") == rejection("{named} can't be used without --usage")
    }
  })
}

test "a bad time is rejected by its option's name" with scenarios {
  with_tool(() => {
    for (options, named) in [
      ("--to 2027-02-29", "--to"),
      ("--from 2027-01-05 --to soon", "--to"),
      ("--from 1969-12-31 --to 2027-01-06", "--from"),
      ("--from ''", "--from"),
    ] {
      expect replay_log(three_policies, two_weeks_log, options)
        == rejection("{named} has to be a real time from 1970 to 9999, such as 2027-01-04 09:30")
    }
  })
}

test "a bad time is reported before a bad log" with scenarios {
  with_tool(() => {
    expect replay_log(three_policies, "{log_header}ann,2027-01-04,much\n", "--to soon")
      == rejection("--to has to be a real time from 1970 to 9999, such as 2027-01-04 09:30")
  })
}
