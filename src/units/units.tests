expect parse_bytes("4096") == 4096
expect parse_bytes(each("1536M", "1.5G", "1.5GB", "1.5 GiB")) == 1536 * 1024 * 1024
expect parse_bytes(each("", "-1", "1.5", "ten", "9999999P")) is none
expect format_bytes(1536) == "1.5 KiB"

expect parse_minutes(each("2160", "2160m", "36h", "1d12h", "1d 11h 60m")) == 2160
expect parse_minutes("0") == 0
expect parse_minutes(each("", " ", "d", "-1", "1.5h", "30s", "1h1d", "1d1d", "1d 5")) is none
expect parse_minutes(each("9223372036854775808", "9223372036854775807d")) is none
expect format_minutes(0) == "0m"
expect format_minutes(1445) == "1d 5m"

test "a length of time reads back as it was written" (minutes: Minutes) {
  expect parse_minutes(format_minutes(minutes)) == minutes
}
