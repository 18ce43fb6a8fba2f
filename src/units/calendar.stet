// Reads and writes dates and times. There are no zones or clock changes.
pub module

import time
import ./units { minutes_per_day, minutes_per_hour }

// The end of the last minute of 9999. No log can have it, but a stretch of time can end there.
const end_of_time = 2_932_897 * minutes_per_day

// The minutes since the start of 1970.
pub type DateTime = Int where 0 <= it <= end_of_time

// Reads "2027-01-04 09:30", with a space or a T, and drops any seconds. A date alone is midnight.
pub fn parse(text: Str) -> DateTime? {
  date = try time.Date.parse(text.first_bytes(10))
  midnight = try DateTime.of(date.day_number() * minutes_per_day)
  if text.size == 10 { return midnight }

  // The sizes leave out fractions of a second, which the library would take.
  if text.size is not 16 | 19 or text[10] is not ' ' | 'T' { return none }
  clock = try time.TimeOfDay.parse(text[11..])
  midnight + clock.hour * minutes_per_hour + clock.minute
}

pub fn format(at: DateTime) -> Text {
  if at == end_of_time { return "10000-01-01 00:00" }  // The library's dates stop at 9999.

  hour = at % minutes_per_day / minutes_per_hour
  minute = at % minutes_per_hour
  "{time.Date.from_day_number(at / minutes_per_day)} {hour.zero_pad(2)}:{minute.zero_pad(2)}"
}
