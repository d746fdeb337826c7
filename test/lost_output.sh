#!/bin/sh
# Sends a plan to a full disk, which has to end with exit code 3 and a message.
. "$(dirname "$0")/helpers.sh"

code=0
"$PROGRAM" "$project/example" billing=Invoice web=Checkout > /dev/full 2> err || code=$?
test "$code" = 3
grep -q 'the output is incomplete' err
