#!/bin/sh
# Runs the built program, $PROGRAM, on the example in the README.
set -e
examples=$(dirname "$0")/../examples

"$PROGRAM" - --on 2027-01-08 < "$examples/valley.json" > out
diff "$examples/valley.txt" out

# A report that can't be written mustn't look like a success.
if [ -w /dev/full ]; then
  code=0
  "$PROGRAM" "$examples/valley.json" --on 2027-01-08 > /dev/full 2> err || code=$?
  [ "$code" = 3 ] || { echo "expected exit code 3, but got $code: $(cat err)"; exit 1; }
fi
