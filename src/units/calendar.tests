expect parse(each("1970-01-01", "1970-01-01 00:00", "1970-01-01T00:00:59")) == 0
expect parse(each("2027-01-04 09:30", "2027-01-04T09:30", "2027-01-04 09:30:00")) == 29_984_250
expect parse("2028-02-29 23:59:59") == 30_591_359
expect parse("9999-12-31 23:59:59") == end_of_time - 1

test "as a last minute, a date alone is 23:59, and any other time is itself" {
  expect parse_last("2027-01-04") == parse("2027-01-04 23:59")
  expect parse_last("9999-12-31") == end_of_time - 1
  expect parse_last(each("2027-01-04 00:00", "2027-01-04T00:00:59")) == parse("2027-01-04")
  expect parse_last(each("1969-12-31", "2027-02-29", "2027-01-04 24:00")) is none
}

test "a time has to be a real one, from 1970 to 9999" {
  expect parse(
    each(
      "1969-12-31 23:59",
      "0000-01-01",
      "10000-01-01",
      "2027-02-29",
      "2100-02-29",
      "2027-04-31",
      "2027-13-01",
      "2027-00-01",
      "2027-01-00",
      "2027-01-04 24:00",
      "2027-01-04 09:60",
      "2027-01-04 23:59:60",
    )
  ) is none
}

test "a time has no other form" {
  expect parse(
    each(
      "",
      "2027-1-4",
      "20270104",
      "2027/01/04",
      "2027-01-04T",
      "2027-01-04 09",
      "2027-01-04 9:30",
      "2027-01-04  9:30",
      "2027-01-04 +9:30",
      "2027-01-04t09:30",
      "2027-01-04 09:30:",
      "2027-01-04 09:30:5",
      "2027-01-04 09:30.00",
      "2027-01-04 09:30:00.0",
      "2027-01-04T09:30Z",
      "2027-01-04T09:30+01",
      "2027-01-04 09:30 AM",
      "2027-01-0\u{664}",
      "2027-01-04\u{a0}9:30",
    )
  ) is none
}

expect format(29_984_250) == "2027-01-04 09:30"
expect format(end_of_time - 1) == "9999-12-31 23:59"
expect format(end_of_time) == "10000-01-01 00:00"

test "a time reads back as it was written" (at: DateTime) {
  expect parse(format(at)) == if at < end_of_time { at } else { none }
}

test "a damaged time is read or refused, and never panics" (position: u8, new_char: Char) {
  text = "2027-01-04 09:30:15"
  at = Int(position) % text.size
  _ = parse("{text[..at]}{new_char}{text[at + 1..]}")
  _ = parse("{text[..at]}{new_char}")
}
