// Reads the header, names and sizes of any of the admin's CSV files.
import csv
import unicode
import units
import engine/policy { Bytes }

pub data Invalid { message: Text }

// Returns a reader of the rows, if the header has exactly these columns, in any order.
pub fn open(text: Str, columns: [Text]) -> csv.Reader {
  var reader = csv.named_reader(text, ',')
  reader.rename_columns(name => name.trim().lower_ascii())
  if reader.names.sorted() != columns.sorted() {
    fail Invalid { message: "the first line has to name the columns {columns.join(",")}" }
  }

  reader
}

pub fn read_name(row: csv.Reader, column: Str) -> Text {
  name = cell(row, column)
  if appearance(name).is_empty() { fail invalid_row(row, "the name is empty") }
  if name.char_list().any(c => c.is_unsafe_to_print()) {
    fail invalid_row(row, "the name has a control character")
  }

  name
}

// Returns what a reader sees of a name. Invisible characters, the kind and number of spaces, and
// the way that an accent was typed make no difference.
pub fn appearance(name: Str) -> Text {
  visible = unicode.split_where(name, c => unicode.is_default_ignorable(c)).join("")
  unicode.nfc(unicode.words(visible).join(" "))
}

pub fn read_bytes(row: csv.Reader, column: Str) -> Bytes {
  units.parse_bytes(cell(row, column))
    else fail invalid_row(row, "{column} has to be a size, such as 4096, 500M or 1.5G")
}

pub fn cell(row: csv.Reader, column: Str) -> Text {
  (row.get(column) else panic("the header was checked for every column")).trim()
}

pub fn invalid_row(row: csv.Reader, problem: Str) -> Invalid {
  Invalid { message: "line {row.line}: {problem}" }
}

// The reader gives the line where it noticed the fault, which after a missing quote can be far into
// the file. This gives the line on which that row begins.
pub fn invalid_csv(text: Str, error: csv.ParseError) -> Invalid {
  // The lines before the fault are valid, so a row begins just where their quotes are paired.
  var row_start: Size = 1, lines_read: Size = 0, quotes = 0
  for line in text.split('\n') {
    lines_read += 1
    if lines_read == error.line { break }
    quotes += line.count("\"")
    if quotes % 2 == 0 { row_start = lines_read + 1 }
  }

  Invalid { message: "{csv.ParseError { ..error, line: row_start }}" }
}
