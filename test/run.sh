#!/bin/sh
# Runs README.md's examples through the built program.
. "$(dirname "$0")/helpers.sh"

# Checks the exit code, and that README.md shows the command with exactly its output.
expect_as_shown() {
  expected_code=$1
  shift
  code=0
  "$PROGRAM" "$project/example" "$@" > out || code=$?
  test "$code" = "$expected_code"
  awk -v command="\$ tmp/main example $*" '/^```/ { on = 0 } on { print } $0 == command { on = 1 }' \
    "$project/README.md" > shown
  diff shown out
}

expect_as_shown 0 billing=Invoice customers=Customer web=Checkout
expect_as_shown 1 billing=Invoice web=Checkout,Customer
expect_as_shown 0 billing=billing.go,customers.go web=Checkout,Refund
expect_as_shown 0 --share billing billing=Invoice web=Checkout
expect_as_shown 1 --share billing billing=Invoice web=Checkout,Customer
