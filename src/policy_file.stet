// Reads the admin's policies from CSV.
import csv
import unicode
import units
import engine/policy { Bytes, Minutes, Policy }

pub data Invalid { message: Text }

const columns: List<Text> = ["name", "soft", "hard", "grace", "recovery"]

// Returns at least one policy, in the order of the file.
pub fn parse(text: Str) -> List<Policy> {
  // A row of the table or a panel is known only by its name, so no two may share one.
  claim if succeeds { not result.is_empty() and have_own_names(result) }

  policies = read_rows(text) catch csv.ParseError(e) { fail Invalid { message: "{e}" } }
  if policies.is_empty() { fail Invalid { message: "there are no policies" } }
  policies
}

spec fn have_own_names(policies: [Policy]) -> Bool {
  every later in 0..policies.size {
    every earlier in 0..later {
      appearance(policies[earlier].name) != appearance(policies[later].name)
    }
  }
}

fn read_rows(text: Str) -> List<Policy> {
  var reader = csv.named_reader(text, ',')
  reader.rename_columns(name => name.trim().lower_ascii())
  if reader.names.sorted() != columns.sorted() {
    fail Invalid { message: "the first line has to name the columns {columns.join(",")}" }
  }

  var policies = List<Policy>(), names_seen = Set<Text>()
  while reader.next() {
    invariant every policy in policies { names_seen.has(appearance(policy.name)) }

    next = read_policy(reader)
    if not names_seen.add(appearance(next.name)) {
      fail invalid_row(reader, "an earlier policy has the same name")
    }

    policies.push(next)
  }

  policies
}

fn read_policy(row: csv.Reader) -> Policy {
  name = cell(row, "name")
  if appearance(name).is_empty() { fail invalid_row(row, "the name is empty") }
  if name.char_list().any(c => c.is_unsafe_to_print()) {
    fail invalid_row(row, "the name has a control character")
  }

  soft_limit = read_bytes(row, "soft")
  hard_limit = read_bytes(row, "hard")
  if soft_limit > hard_limit {
    fail invalid_row(row, "the soft limit is above the hard limit")
  }

  Policy {
    name,
    soft_limit,
    hard_limit,
    grace_length: read_minutes(row, "grace"),
    recovery_window: read_minutes(row, "recovery"),
  }
}

// Returns what a reader sees of a name. Invisible characters, the kind and number of spaces, and
// the way that an accent was typed make no difference.
fn appearance(name: Str) -> Text {
  visible = unicode.split_where(name, c => unicode.is_default_ignorable(c)).join("")
  unicode.nfc(unicode.words(visible).join(" "))
}

fn read_bytes(row: csv.Reader, column: Str) -> Bytes {
  units.parse_bytes(cell(row, column))
    else fail invalid_row(row, "{column} has to be a size, such as 4096, 500M or 1.5G")
}

fn read_minutes(row: csv.Reader, column: Str) -> Minutes {
  units.parse_minutes(cell(row, column))
    else fail invalid_row(row, "{column} has to be whole minutes, such as 90, 12h or 1d12h")
}

fn cell(row: csv.Reader, column: Str) -> Text {
  (row.get(column) else panic("the header was checked for every column")).trim()
}

fn invalid_row(row: csv.Reader, problem: Str) -> Invalid {
  Invalid { message: "line {row.line}: {problem}" }
}
