// Reads the admin's policies from CSV.
import csv
import units
import engine/policy { Minutes, Policy }
import ./csv_file { Invalid, appearance, cell, invalid_row, read_bytes }

const columns: List<Text> = ["name", "soft", "hard", "grace", "recovery"]

// Returns at least one policy, in the order of the file.
pub fn parse(text: Str) -> List<Policy> {
  // A row of the table or a panel is known only by its name, so no two may share one.
  claim if succeeds { not result.is_empty() and have_own_names(result) }

  policies = read_rows(text) catch csv.ParseError(e) { fail csv_file.invalid_csv(text, e) }
  if policies.is_empty() { fail Invalid { message: "there are no policies" } }
  policies
}

spec fn have_own_names(policies: [Policy]) -> Bool {
  every later in 0..policies.size {
    every earlier in 0..later {
      appearance(policies[earlier].name) != appearance(policies[later].name)
    }
  }
}

fn read_rows(text: Str) -> List<Policy> {
  var reader = csv_file.open(text, columns)
  var policies = List<Policy>(), names_seen = Set<Text>()
  while reader.next() {
    invariant every policy in policies { names_seen.has(appearance(policy.name)) }

    next = read_policy(reader)
    if not names_seen.add(appearance(next.name)) {
      fail invalid_row(reader, "an earlier policy has the same name")
    }

    policies.push(next)
  }

  policies
}

fn read_policy(row: csv.Reader) -> Policy {
  name = csv_file.read_name(row, "name")
  soft_limit = read_bytes(row, "soft")
  hard_limit = read_bytes(row, "hard")
  if soft_limit > hard_limit {
    fail invalid_row(row, "the soft limit is above the hard limit")
  }

  Policy {
    name,
    soft_limit,
    hard_limit,
    grace_length: read_minutes(row, "grace"),
    recovery_window: read_minutes(row, "recovery"),
  }
}

fn read_minutes(row: csv.Reader, column: Str) -> Minutes {
  units.parse_minutes(cell(row, column))
    else fail invalid_row(row, "{column} has to be whole minutes, such as 90, 12h or 1d12h")
}
