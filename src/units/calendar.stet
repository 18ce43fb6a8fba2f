// Reads and writes dates and times. There are no zones or clock changes.
pub module

import time
import ./units { minutes_per_day, minutes_per_hour }

// The end of the last minute of 9999. No log can have it, but a stretch of time can end there.
const end_of_time = 2_932_897 * minutes_per_day

// The minutes since the start of 1970.
pub type DateTime = Int where 0 <= it <= end_of_time

// This ends a message about a time that `parse` refuses.
pub const valid_times = "from 1970 to 9999, such as 2027-01-04 09:30"

const date_size = "2027-01-04".size

// Reads "2027-01-04 09:30", with a space or a T, and drops any seconds. A date alone is midnight.
pub fn parse(text: Str) -> DateTime? {
  date = try time.Date.parse(text.first_bytes(date_size))
  midnight = try DateTime.of(date.day_number() * minutes_per_day)
  if text.size == date_size { return midnight }

  // The sizes leave out fractions of a second, which the library would take.
  if text.size is not 16 | 19 or text[date_size] is not ' ' | 'T' { return none }
  clock = try time.TimeOfDay.parse(text[date_size + 1..])
  midnight + clock.hour * minutes_per_hour + clock.minute
}

// Reads the last minute of a stretch of time, so a date alone is 23:59.
pub fn parse_last(text: Str) -> DateTime? {
  at = try parse(text)
  if text.size == date_size { at + minutes_per_day - 1 } else { at }
}

pub fn format(at: DateTime) -> Text {
  if at == end_of_time { return "10000-01-01 00:00" }  // The library's dates stop at 9999.

  hour = at % minutes_per_day / minutes_per_hour
  minute = at % minutes_per_hour
  "{time.Date.from_day_number(at / minutes_per_day)} {hour.zero_pad(2)}:{minute.zero_pad(2)}"
}
