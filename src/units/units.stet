// Reads and writes sizes and lengths of time as people do.
pub module

import printf
import settings
import engine/policy { Bytes, Minutes }

pub const minutes_per_hour = 60
pub const minutes_per_day = 24 * minutes_per_hour

// These go from the largest to the smallest.
table TimeUnit | letter: Str | minutes: Int {
  day          | "d"         | minutes_per_day
  hour         | "h"         | minutes_per_hour
  minute       | "m"         | 1
}

// Reads a size such as "4096", "500M" or "1.5GiB". Units count in 1,024s, as in quota tools.
pub fn parse_bytes(text: Str) -> Bytes? { Bytes.of(try settings.SizeBase.binary.parse_size(text)) }

pub fn format_bytes(bytes: Bytes) -> Text { printf.format_size(bytes, :binary) }

// Reads a length of time such as "7d", "1d 12h" or "90m". A bare number is in minutes.
pub fn parse_minutes(text: Str) -> Minutes? {
  if text.is_empty() { return none }
  if text.parse_digits(10) is some(count) { return Minutes.of(count) }

  var rest = text, total = 0
  for unit in TimeUnit.all {
    (digits, some(after)) = rest.cut_text(unit.letter) else continue
    count = try Minutes.of(try digits.parse_digits(10))
    total = try total.checked_add(try count.checked_mul(unit.minutes))
    rest = after.trim_start()
  }

  if rest.is_empty() { Minutes.of(total) } else { none }
}

// Writes a length of time exactly, as in "1d 12h 5m".
pub fn format_minutes(minutes: Minutes) -> Text {
  if minutes == 0 { return "0m" }

  var parts = List<Text>(), rest: Int = minutes
  for unit in TimeUnit.all {
    if rest >= unit.minutes { parts.push("{rest / unit.minutes}{unit.letter}") }
    rest %= unit.minutes
  }

  parts.join(" ")
}
