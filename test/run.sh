#!/bin/sh
# Runs the built program, $PROGRAM, on the examples in the README.
set -e
examples=$(dirname "$0")/../examples

"$PROGRAM" - --on 2027-01-08 < "$examples/valley.json" > out
diff "$examples/valley.txt" out

"$PROGRAM" "$examples/storm.json" --on 2026-06-01 > out
diff "$examples/storm.txt" out

"$PROGRAM" "$examples/valley.json" --on 2026-07-01 --plan > out
diff "$examples/valley.plan.txt" out

# A report that can't be written mustn't look like a success.
if [ -w /dev/full ]; then
  code=0
  "$PROGRAM" "$examples/valley.json" --on 2027-01-08 > /dev/full 2> err || code=$?
  [ "$code" = 3 ] || { echo "expected exit code 3, but got $code: $(cat err)"; exit 1; }
fi

# The same goes for a pipe whose reader has gone.
mkfifo pipe
exec 3<> pipe 4> pipe 3<&-
code=0
"$PROGRAM" "$examples/valley.json" --on 2027-01-08 >&4 2> err || code=$?
[ "$code" = 3 ] || { echo "expected exit code 3 for a closed pipe, but got $code"; exit 1; }
