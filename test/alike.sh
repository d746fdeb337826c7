#!/bin/sh
# Enormous packages repeat themselves, and the reader looks for types that match. This repeats a line
# for each way that they can. Each package takes a few seconds, or minutes if all pairs are compared.
set -eu
mkdir alike
failed=0

# Each # in the line becomes the number of the copy.
expect_quick() {
  awk -v line="$1" 'BEGIN {
    print "package alike\nvar Low int\nvar High = Low"
    pieces = split(line, piece, "#")
    for (i = 0; i < 50000; i++) {
      for (j = 1; j < pieces; j++) printf "%s%d", piece[j], i
      print piece[pieces]
    }
  }' > alike/a.go
  if ! timeout 30 "$PROGRAM" alike low=Low high=High > plan \
    || ! grep -qx '0 private names must become public.' plan; then
    echo "this was too slow, or its plan was wrong: $1"
    failed=1
  fi
}

expect_quick 'func F#(s map[int]struct{}) { s[0] = struct{}{} }'
expect_quick 'var V# struct{ id int; name string }'
expect_quick 'type T# int; var V# struct{ Data, More *T# }'
expect_quick 'type T# int; var V# struct{ arg1 *T# }'
expect_quick 'func F#[E any](struct{ item E }) {}'
expect_quick 'type T# struct{ id int }; var V# struct{ id int } = T#{}'
expect_quick 'type T# int; func (T#) m() {}; var V# interface{ m() } = T#(0)'
expect_quick 'type I#[E any] interface{ m() E }'
expect_quick 'type I# interface{ m(); N#() }'
exit "$failed"
