import ./csv_file { Kind }
import ./recording { Reading, User }

const header = "user,time,used\n"

test "each user has their own readings, in order" {
  log = parse("{header}bob,1970-01-02,1.5K\n\"a, b\",1970-01-01T00:07:59,0\nbob,1970-01-01 01:00,3")
  expect (log.first, log.last) == (7, 1440)
  expect log.users == [
    User { name: "a, b", readings: [Reading { time: 7, used: 0 }] },
    User {
      name: "bob",
      readings: [Reading { time: 60, used: 3 }, Reading { time: 1440, used: 1536 }],
    },
  ]
}

test "a spreadsheet's or a hand-aligned log is accepted" {
  expect parse("\u{feff}Used, Time, User\r\n\r\n1 , 2027-01-04 , a\r\n2,2027-01-05,a \r\n")
    == parse("{header}a,2027-01-04,1\na,2027-01-05,2")
}

test "a log needs the three columns and a reading" {
  expect Kind.log.problem_with(each("", "a,2027-01-04,1\n", "user,time\n", "user,time,used,x\n"))
    == "the first line has to name the columns user,time,used"
  expect Kind.log.problem_with(header) == "there are no readings"
}

table BadRow  | text: Str                        | problem: Str {
  no_name     | "\u{a0},2027-01-04,1"            | "the name is empty"
  control     | "\"a\nb\",2027-01-04,1"          | "the name has a control character"
  invisible   | "e\u{200b} \u{e9},2027-01-05,1"  | "an earlier row spells this name in another way"
  spaces      | "e  \u{e9},2027-01-05,1"         | "an earlier row spells this name in another way"
  accent      | "e e\u{301},2027-01-05,1"        | "an earlier row spells this name in another way"
  no_such_day | "a,2027-02-29,1"                 | "time has to be a real one from 1970 to 9999, such as 2027-01-04 09:30"
  negative    | "a,2027-01-04,-1"                | "used has to be a size, such as 4096, 500M or 1.5G"
  other_size  | "e \u{e9},2027-01-04 00:00:59,2" | "an earlier row gives this user another size in the same minute"
}

test "the first bad row is reported with its line, which is the later of two that disagree" {
  row = each(BadRow.all)
  good = "e \u{e9},2027-01-04,1\n"
  expect Kind.log.problem_with("{header}{good}\n{good}{row.text}\n{good}{each(BadRow.all).text}")
    == "line 5: {row.problem}"
}

test "a row that's cut short, or isn't UTF-8, is reported with its line" {
  expect Kind.log.problem_with("{header}a,2027-01-04,1\na,2027-01-05")
    == "a row has a different number of cells than the header, on line 3"
  expect Kind.log.problem_with(concat([
    "{header}a,2027-01-04,1\r\nJos",
    [u8(0xe9)],
    ",2027-01-04,1\r\n",
  ])) == "line 3: the text isn't UTF-8"
}

test "names that differ in case are different users, who may share a minute" {
  expect parse("{header}ann,2027-01-04,1\nAnn,2027-01-04,2").users.map(user => user.name)
    == ["Ann", "ann"]
}

test "one size in one minute counts once, however it's written" {
  expect parse("{header}a,2027-01-04,1K\na,2027-01-04T00:00:30,1024")
    == parse("{header}a,2027-01-04,1K")
}

test "a run can have 3,650 days of minutes, and no more, whoever's readings they are" {
  expect parse("{header}a,2027-01-04,1\nb,2036-12-31 23:59,1").length() == 3650 * 1440
  expect Kind.log.problem_with("{header}a,2027-01-04,1\nb,2037-01-01,1")
    == "the run from 2027-01-04 00:00 to 2037-01-01 00:00 is longer than 3,650 days"
  expect Kind.log.problem_with("{header}a,9999-12-31 23:59,1\na,1970-01-01,1")
    == "the run from 1970-01-01 00:00 to 9999-12-31 23:59 is longer than 3,650 days"
}

test "a damaged log is read or refused, and never panics" (position: u16, new_byte: u8?) {
  var contents = copy "{header}a,2027-01-04 09:30:05,1.5K\n\"\u{e9}\",2027-01-05,0\n".bytes
  at = Int(position) % contents.size
  if new_byte is some(byte) { contents[at] = byte } else { contents.truncate(at) }
  _ = Kind.log.problem_with(contents)
}
