#!/bin/sh
# Runs the built program, $PROGRAM, on large logs in an empty folder.
set -eu

cat > policies.csv <<END
name,soft,hard,grace,recovery
classic,10G,15G,7d,0
strict,10G,12G,1d,2d
END

# This is a typical log: 1,000 users hourly for 90 days. Every tenth grows past both hard limits.
awk 'BEGIN {
  print "user,time,used"
  split("31 28 31", days_in)
  for (month = 1; month <= 3; month++) for (day = 1; day <= days_in[month]; day++)
    for (hour = 0; hour < 24; hour++) {
      for (user = 1; user <= 1000; user++)
        printf "u%d,2027-%02d-%02d %02d:00,%dM\n", user, month, day, hour,
          user + hours * (user % 10 ? 1 : 10)
      hours++
    }
}' > usage.csv
"$PROGRAM" policies.csv --usage usage.csv --out recorded > listed
grep -q '^1,000 users from 2027-01-01 00:00 to 2027-03-31 23:00, as recorded$' listed
[ "$(grep -c '^u[0-9]*0 .* user-[0-9]*\.svg$' listed)" -eq 200 ]
[ "$(ls recorded | wc -l)" -eq 1000 ]

# This is the longest log, with the largest size, and it ends in the last minute that a log can.
cat > usage.csv <<END
user,time,used
ann,9990-01-03,0
ann,9999-12-31 23:59,9223372036854775807
END
"$PROGRAM" policies.csv --usage usage.csv --out longest-log > listed
grep -q '^ann   classic  9990-01-03 00:01       1  3649d 23h 59m  user-0001.svg$' listed
grep -q 'to 10000-01-01 00:00<' longest-log/user-0001.svg

# Its last month still has the lockout from its first day.
"$PROGRAM" policies.csv --usage usage.csv --from 9999-12-01 --to 9999-12-31 --out month > listed
grep -q '^1 user from 9999-12-01 00:00 to 9999-12-31 23:59, as recorded$' listed
grep -q '^ann   classic  9999-12-01 00:00       1           31d  user-0001.svg$' listed
grep -q 'Refused: no grace, from 9999-12-01 00:00 to 10000-01-01 00:00<' month/user-0001.svg
