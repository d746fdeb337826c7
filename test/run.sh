#!/bin/sh
# Tests the output and exit codes of the built program, $PROGRAM. It runs in an empty folder.
set -eu

mkdir shop
printf 'package shop\ntype Invoice int\nvar Latest Invoice\n' > shop/a.go
"$PROGRAM" shop billing=Invoice web=Latest | grep -q Invoice
