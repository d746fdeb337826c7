#!/bin/sh
# Runs README.md's examples through the built program, $PROGRAM. It starts in an empty folder.
set -eu
project=$(cd "$(dirname "$0")/.." && pwd)

# Checks the exit code, and that README.md shows the command with exactly its output.
expect_as_shown() {
  expected_code=$1
  shift
  code=0
  "$PROGRAM" "$project/example" "$@" > out || code=$?
  test "$code" = "$expected_code"
  awk -v command="\$ tmp/main example $*" '/^```/ { on = 0 } on { print } $0 == command { on = 1 }' \
    "$project/README.md" > shown
  diff shown out
}

expect_as_shown 0 billing=Invoice customers=Customer web=Checkout
expect_as_shown 1 billing=Invoice web=Checkout,Customer
expect_as_shown 0 billing=billing.go,customers.go web=Checkout,Refund
expect_as_shown 0 --share billing billing=Invoice web=Checkout
expect_as_shown 1 --share billing billing=Invoice web=Checkout,Customer

code=0
"$PROGRAM" "$project/example" billing=Invoice web=Checkout > /dev/full 2> err || code=$?
test "$code" = 3
grep -q 'the output is incomplete' err

# Blank imports need a real folder for the standard library, which the simulated machine lacks.
mkdir -p go/src/image/png go/src/time/tzdata shop
echo 'package png' > go/src/image/png/png.go
echo 'package tzdata' > go/src/time/tzdata/tzdata.go
printf '%s\n\n' 'package shop' 'import _ "time/tzdata"' 'func Tax(n int) int { return n / 5 }' \
  > shop/billing.go
printf '%s\n\n' 'package shop' 'import _ "image/png"' 'func Checkout() int { return Tax(500) }' \
  > shop/web.go
"$PROGRAM" --goroot go shop billing=Tax web=Checkout > out
diff - out <<'PLAN'
package billing
  func Tax (billing.go:5, pinned)

package web
  imports billing
  func Checkout (web.go:5, pinned)

Divided the 2 declarations of shop into 2 packages.
0 private names must become public.
Not placed, as imported only for their effects: time/tzdata (billing.go:3), image/png (web.go:3)
PLAN
