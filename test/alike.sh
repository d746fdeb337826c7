#!/bin/sh
# Enormous packages repeat themselves, and the reader looks for types that match. This repeats a line
# for each way that they can. Each package takes a few seconds, or minutes if all pairs are compared.
. "$(dirname "$0")/helpers.sh"

expect_quick() {
  echo "trying $1"
  write alike/a.go 'var Low int' 'var High = Low' "$(repeat 50000 "$1")"
  expect_plan 30 alike low=Low high=High
  test "$(wc -l < out)" -gt 50000
  grep -qx '0 private names must become public.' out
}

expect_quick 'func F#(s map[int]struct{}) { s[0] = struct{}{} }'
expect_quick 'var V# struct{ id int; name string }'
expect_quick 'type T# int; var V# struct{ Data, More *T# }'
expect_quick 'type T# int; var V# struct{ arg1 *T# }'
expect_quick 'func F#[E any](struct{ item E }) {}'
expect_quick 'type T# struct{ id int }; var V# struct{ id int } = T#{}'
expect_quick 'type T# int; func (T#) m() {}; var V# interface{ m() } = T#(0)'
expect_quick 'type I#[E any] interface{ m() E }'
expect_quick 'type I# interface{ m(); N#() }'
