#!/bin/sh
# Runs README.md's examples through the built program, $PROGRAM. It starts in an empty folder.
set -eu
project=$(cd "$(dirname "$0")/.." && pwd)

# Checks the exit code, and that README.md shows the command with exactly its output.
expect_as_shown() {
  expected_code=$1
  shift
  code=0
  "$PROGRAM" "$project/example" "$@" > out || code=$?
  test "$code" = "$expected_code"
  awk -v command="\$ tmp/main example $*" '/^```/ { on = 0 } on { print } $0 == command { on = 1 }' \
    "$project/README.md" > shown
  diff shown out
}

expect_as_shown 0 billing=Invoice customers=Customer web=Checkout
expect_as_shown 1 billing=Invoice web=Checkout,Customer

code=0
"$PROGRAM" "$project/example" billing=Invoice web=Checkout > /dev/full 2> err || code=$?
test "$code" = 3
grep -q 'the output is incomplete' err
