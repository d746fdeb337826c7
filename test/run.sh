#!/bin/sh
# Tests the output and exit codes of the built program, $PROGRAM. It runs in an empty folder.
set -eu

mkdir shop
printf 'package shop\ntype Invoice int\n' > shop/a.go
test "$("$PROGRAM" shop)" = 'type Invoice (a.go:2)'
