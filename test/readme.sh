#!/bin/sh
# Runs README.md's examples in order, in an empty folder. None may fail or warn of anything. What
# they print is checked in src/end_to_end/readme.tests.
set -eu

project=$(dirname "$0")/..
cp -r "$project/examples" .
mkdir out
ln -s "$PROGRAM" out/graceplot

# A command goes on to the next line if it ends with a backslash.
awk '/^    out\/graceplot / || goes_on { print; goes_on = /\\$/ }' "$project/README.md" > commands
[ "$(grep -c out/graceplot commands)" -eq 3 ]
sh -e commands > printed 2> warnings
diff /dev/null warnings
[ -f timelines/user-0014.svg ]
