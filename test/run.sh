#!/bin/sh
# Runs the built program, $PROGRAM, in an empty folder.
set -eu

cat > policies.csv <<END
name,soft,hard,grace,recovery
classic,10G,15G,7d,0
strict,10G,12G,1d,2d
END

# Many users, spread over the real cores, give the same table and timelines each time.
"$PROGRAM" policies.csv --users 1000 > first
mv timelines earlier
"$PROGRAM" policies.csv --users 1000 > second
cmp first second
diff -r earlier timelines
grep -q '^1,000 users over 60 days' first
[ "$(ls timelines | wc -l)" -eq 1000 ]

# A run that draws two users owns up to the rest, on standard error alone.
"$PROGRAM" policies.csv --seed 2 --draw 2 > third 2> err
[ "$(cat err)" = 'graceplot: timelines left from earlier runs: 998' ]
[ "$(diff -rq earlier timelines | wc -l)" -eq 2 ]

# This is the longest run, at the largest scale.
"$PROGRAM" policies.csv --users 2 --days 3650 --scale 128P > longest
grep -q '^2 users over 3,650 days' longest

code=0
"$PROGRAM" missing.csv 2> err || code=$?
[ "$code" = 2 ]
grep -q 'no such file or folder' err
