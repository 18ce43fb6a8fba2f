import ./policy_file
import ./usage_log

pub table Kind | header: Str                     | values: Str {
  log          | "user,time,used"                | "2027-01-04,1"
  policies     | "name,soft,hard,grace,recovery" | "1,2,3,4"
}

// Returns the message with which this kind of file is refused. Only a log is read from raw bytes.
pub fn Kind.problem_with(self, contents: [u8]) -> Text {
  {
    match self {
      :log => { _ = usage_log.parse(contents) }
      :policies => {
        _ = policy_file.parse(contents.utf8() else panic("it isn't text"))
      }
    }
  } catch e {
    return e.message
  }

  "nothing"
}

// In these two tables, N stands for a name and V for the other cells' values.
table GoodRow   | text: Str {
  blank         | ""
  plain         | "N,V"
  quoted        | "\"N, J\",V"
  doubled_quote | "\"N \"\"J\",V"
  several_lines | "\"N\n\n\",V"
}

table BadRow         | text: Str {
  unclosed           | "\"N,V"
  unclosed_later     | "\"N\n\",\"V"
  stray_quote        | "N\",V"
  stray_quote_later  | "\"N\n\",1\"V"
  text_after_quote   | "\"N\"\"\n\n\"x,V"
  lone_cr            | "\rN,V"
  lone_cr_later      | "\"N\n\",\rV"
  too_few_cells      | "\"N\n\""
  too_many_cells     | "\"N\n\",V,1"
  bad_value          | "\"N\n\",xV"
  line_break_in_name | "\"N\nx\",V"
}

fn Kind.lines_of(self, rows: [Text], name: Str) -> Text {
  var text = ""
  for at, row in rows {
    text.add("{row}\n".replace("N", "{name}{at}").replace("V", @values))
  }

  text
}

fn line_in(message: Str) -> Int? {
  (_, rest) = message.cut_text("line ")
  digits = try (try rest).words().first()
  digits.trim_suffix(":").to_int()
}

test "a faulty row's message gives the line on which it begins, whatever is around it" (
  earlier: List<GoodRow>,
  later: List<GoodRow>,
  has_crlf: Bool,
) {
  for kind in Kind.all {
    before = "{kind.header}\n{kind.lines_of(earlier.map(row => row.text), "a")}"
    after = kind.lines_of(later.map(row => row.text), "c")
    for bad in BadRow.all {
      text = before + kind.lines_of([bad.text], "b") + after
      problem = kind.problem_with(if has_crlf { text.replace("\n", "\r\n") } else { text })
      expect line_in(problem) == before.count("\n") + 1
    }
  }
}

test "a missing quote in the header is blamed on the header" {
  kind = each(Kind.all)
  before = each("", "\u{feff}", "\n\r\n")
  after = kind.lines_of([GoodRow.plain.text, each(GoodRow.all).text], "a")
  expect line_in(kind.problem_with("{before}\"{kind.header}\n{after}")) == before.count("\n") + 1
}
