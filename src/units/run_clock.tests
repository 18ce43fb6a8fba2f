pub fn clock_from(run_start: Str) -> RunClock {
  :dated(calendar.parse(run_start) else panic("it isn't a time"))
}

expect RunClock.elapsed.format(1501) == "1d 1h 1m"
expect clock_from("2027-12-31 23:59").format(62) == "2028-01-01 01:01"

expect clock_from("2027-01-04 09:00").describe(Span { start: 2, end: 5 })
  == "from 2027-01-04 09:02 to 2027-01-04 09:04"
