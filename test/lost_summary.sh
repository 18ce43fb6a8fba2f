#!/bin/sh
# Runs the built program, $PROGRAM, in an empty folder, and loses its summary in several ways.
set -eu

cat > policies.csv <<END
name,soft,hard,grace,recovery
classic,10G,15G,7d,0
steady,10G,15G,7d,2d
strict,10G,12G,1d,2d
roomy,12G,20G,3d,12h
END

# Every policy blocks all 6,000 users, so the summary is more than even a pipe of 1 MiB holds.
awk 'BEGIN {
  print "user,time,used"
  for (user = 1; user <= 6000; user++) printf "u%d,2027-01-04,30G\n", user
}' > usage.csv
"$PROGRAM" policies.csv --usage usage.csv --draw 5 --out expected > summary

# Saves the timelines in the folder $1, and the exit code in $1.code.
run() {
  code=0
  "$PROGRAM" policies.csv --usage usage.csv --draw 5 --out "$1" || code=$?
  echo "$code" > "$1.code"
}

run piped 2> piped.err | head -n 25 > start
head -n 25 summary | cmp - start
run full 2> full.err > /dev/full
run closed 2> closed.err >&-

for way in piped full closed; do
  [ "$(cat $way.code)" = 3 ]
  grep -q '^graceplot: the output is incomplete: ' $way.err
  diff -r expected $way
done

# Losing the messages as well changes nothing else.
run both 2>&1 | head -n 25 > start
[ "$(cat both.code)" = 3 ]
diff -r expected both
