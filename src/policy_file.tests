import ./csv_file { Kind }

const header = "name,soft,hard,grace,recovery\n"

test "policies are read in order" {
  expect parse("{header}week,1K,2K,7d,12h\n\"none, at all\",5,5,0,0\n") == [
    Policy {
      name: "week",
      soft_limit: 1024,
      hard_limit: 2048,
      grace_length: 10080,
      recovery_window: 720,
    },
    Policy {
      name: "none, at all",
      soft_limit: 5,
      hard_limit: 5,
      grace_length: 0,
      recovery_window: 0,
    },
  ]
}

test "a spreadsheet's or a hand-aligned file is accepted" {
  expect parse(
    "\u{feff}Recovery, Grace, Hard, Soft, Name\r\n\r\n4,        3,     2,    1,    a\r\n"
  ) == parse("{header}a,1,2,3,4")
}

test "a file needs the five columns and a policy" {
  expect Kind.policies.problem_with(
    each("", "a,1,2,3,4\n", "name,soft,hard,grace\n", "name,soft,hard,grace,recovery,x\n")
  ) == "the first line has to name the columns name,soft,hard,grace,recovery"
  expect Kind.policies.problem_with(header) == "there are no policies"
}

test "a bad row is reported with its line" {
  expect Kind.policies.problem_with("{header}a,1,2,3,4\n\na,1,2,3,4")
    == "line 4: an earlier policy has the same name"
  expect Kind.policies.problem_with("{header}a,1,2,3,4\nb,1,2,3,4\na,5,6,7,8")
    == "line 4: an earlier policy has the same name"
  expect Kind.policies.problem_with("{header} ,1,2,3,4") == "line 2: the name is empty"
  expect Kind.policies.problem_with("{header}\"a\nb\",1,2,3,4")
    == "line 2: the name has a control character"
  expect Kind.policies.problem_with("{header}a,3,2,3,4")
    == "line 2: the soft limit is above the hard limit"
  expect Kind.policies.problem_with("{header}a,-1,2,3,4")
    == "line 2: soft has to be a size, such as 4096, 500M or 1.5G"
  expect Kind.policies.problem_with("{header}a,1,2,3,30s")
    == "line 2: recovery has to be whole minutes, such as 90, 12h or 1d12h"
  expect Kind.policies.problem_with("{header}a,1,2,3")
    == "a row has a different number of cells than the header, on line 2"
}

test "a name that only looks like an earlier one, or looks empty, is refused" {
  expect Kind.policies.problem_with("{header}week,1,2,3,4\nweek\u{a0},5,6,7,8")
    == "line 3: an earlier policy has the same name"
  expect Kind.policies.problem_with("{header}\u{a0},1,2,3,4") == "line 2: the name is empty"
}

// Each row has ways to type the same thing, and no two rows look alike.
const spellings: List<List<Text>> = [
  ["e", "e\u{200b}", "\u{2060}e"],
  ["E", "E\u{ad}"],
  ["\u{e9}", "e\u{301}", "e\u{200d}\u{301}"],
  ["e e", "e  e", "e\u{a0}e", "e \u{200b} e"],
]

const blanks: List<Text> = ["", " ", "\u{a0}", "\u{3000}", "\u{200b}", "\u{feff} \u{a0}"]

test "names clash just when they look the same, however they're typed" {
  first_look = each(0..spellings.size)
  second_look = each(0..spellings.size)
  for first in spellings[first_look] {
    for second in spellings[second_look] {
      for blank in blanks {
        expect Kind.policies.problem_with("{header}{blank}{first},1,2,3,4\n{second}{blank},1,2,3,4")
          == if first_look == second_look {
            "line 3: an earlier policy has the same name"
          } else {
            "nothing"
          }
      }
    }
  }
}

test "a name has to have something to see" {
  expect Kind.policies.problem_with("{header}{each(blanks)},1,2,3,4") == "line 2: the name is empty"
}

test "a damaged file is read or refused, and never panics" (position: u16, new_char: Char?) {
  text = "{header}a,1.5K,2M,1d 2h,4\n\"b\",0,0,0,0\n"
  at = Int(position) % text.size
  _ = Kind.policies.problem_with(
    if new_char is some(c) { "{text[..at]}{c}{text[at + 1..]}" } else { text[..at] }
  )
}
