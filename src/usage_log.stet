// Reads the admin's log of usage from CSV.
import csv
import units { minutes_per_day }
import units/calendar { DateTime }
import ./csv_file { Invalid, appearance, cell, invalid_row }
import ./recording { Readings, Recording }

const columns: List<Text> = ["user", "time", "used"]

const most_days = 3650

pub fn parse(contents: [u8]) -> Recording {
  text = decode(contents)
  readings = read_rows(text) catch csv.ParseError(e) { fail csv_file.invalid_csv(text, e) }
  if readings.is_empty() { fail Invalid { message: "there are no readings" } }

  log = Recording(readings)
  if log.length() > most_days * minutes_per_day {
    limit = "{most_days.with_commas()} days"
    fail Invalid { message: "the run {log.describe()} is longer than {limit}" }
  }

  log
}

// A log can have millions of rows, so this says where to look.
fn decode(contents: [u8]) -> Str {
  if contents.utf8() is some(text) { return text }

  at = contents.split('\n').list().find_where(line => line.utf8() is none)
    else panic("no character has a line break inside it")
  fail Invalid { message: "line {at + 1}: the text isn't UTF-8" }
}

fn read_rows(text: Str) -> Readings {
  var reader = csv_file.open(text, columns), readings = Readings(), names_seen = Set<Text>()
  while reader.next() {
    // A spelling is checked only the first time that it's met, since that's slow.
    name = cell(reader, "user")
    if not readings.has(name)
        and not names_seen.add(appearance(csv_file.read_name(reader, "user"))) {
      fail invalid_row(reader, "an earlier row spells this name in another way")
    }

    time = read_time(reader)
    used = csv_file.read_bytes(reader, "used")
    if readings.get_or_insert(name, Map()).get_or_insert(time, used) != used {
      fail invalid_row(reader, "an earlier row gives this user another size in the same minute")
    }
  }

  readings
}

fn read_time(row: csv.Reader) -> DateTime {
  calendar.parse(cell(row, "time"))
    else fail invalid_row(row, "time has to be a real one {calendar.valid_times}")
}
