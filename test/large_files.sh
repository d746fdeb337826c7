#!/bin/sh
# Pins whole files of very many declarations. To try another size, pass DECLARATIONS.
set -eu
size=${1:-50000}

# Writes a file that has the pattern for each number from 1 to the size, with that number for each #
# and the one before it for each <. Any other arguments are more lines.
write() {
  file=$1 pattern=$2
  shift 2
  mkdir -p "$(dirname "$file")"
  printf '%s\n' 'package large' "$@" > "$file"
  awk -v n="$size" -v pattern="$pattern" 'BEGIN {
    for (i = 1; i <= n; i++) {
      for (at = 1; at <= length(pattern); at++) {
        c = substr(pattern, at, 1)
        printf "%s", c == "#" ? i : c == "<" ? i - 1 : c
      }
      print ""
    }
  }' >> "$file"
}

expect_exit() {
  expected_code=$1
  shift
  code=0
  timeout 30 "$PROGRAM" "$@" > out || code=$?
  test "$code" = "$expected_code"
}

# One chain runs through the whole file, so the ways to its pins are far too long to list.
write chain/a.go 'var v# = v<' 'var v0 int'
printf '%s\n' 'package large' "var Top = v$size" 'var Over = Top' > chain/b.go
expect_exit 0 chain low=a.go high=b.go
test "$(sed '/^package high/q' out | grep -c '^  var v.*, pinned)$')" = "$((size + 1))"

expect_exit 1 chain low=a.go,Over high=b.go
grep -qx "  Top refers to v$size (b.go:2)" out
test "$(grep -c ' refers to ' out)" = 2

# Each pin has a reference of its own to cut.
write pairs/a.go 'func a#() { b#() }'
write pairs/b.go 'func b#() {}'
expect_exit 1 --share low pairs low=a.go high=b.go
test "$(grep -c '^cut a[0-9]* -> b' out)" = "$size"

# Each link of an unpinned chain would hide a name in the pinned file, but the chain's end is pinned
# above. A second chain runs beside it.
write held/a.go 'var a# int' 'var Low int'
write held/b.go 'var V# = V<' 'var V0 int'
write held/c.go 'var U# = V# + U< + a#' 'var U0 = Low'
expect_exit 0 held low=a.go high=U0
test "$(grep -c '^  make public: a[0-9]* .*, for high$' out)" = "$size"

# This chain may sink, but its far half would expose as many names as its near half hides.
write far/a.go 'var a# int' 'var Low int'
write far/b.go 'var v# int; var V# = V< + v#; var U# = U< + a#' 'var V0 int' "var U0 = V$size"
write far/c.go 'var C# = v# + Low'
expect_exit 0 far low=a.go high=c.go
test "$(grep -c ', pinned)$' out)" = "$((2 * size + 1))"
test "$(grep -c '^  make public: ' out)" = "$size"

# Private variables tie a chain of functions to a pin above, and each of them calls a pinned helper.
write tied/a.go 'var s# int; func F#() int { log(); return s< + s# }' \
  'var s0 int' 'func Top() int { log(); return Low }'
printf '%s\n' 'package large' 'var Low int' 'func log() {}' > tied/log.go
for helper in log.go log; do
  expect_exit 0 tied "low=$helper" high=Top,s0
  test "$(grep '^  make public: ' out)" = '  make public: log (log.go:3), for high'
done
