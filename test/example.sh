#!/bin/sh
# Runs the built program, $PROGRAM, on the example day.
set -eu
example="$(dirname "$0")/../examples/fjord.day"

"$PROGRAM" "$example" > card
grep -q '^TIGHTEST CROSSING: leg' card

# With a late start on a low battery, the ferry can get to Måren, but not away again.
code=0
sed 's/^start 05:40 70%/start 05:55 25%/' "$example" | "$PROGRAM" - > out 2> err || code=$?
test "$code" = 1
test ! -s out
grep -q 'The first failing leg is leg 4, Måren 07:40:00 to Oppedal' err

"$PROGRAM" --help | grep -q usage
