#!/bin/sh
# Pins whole files of very many declarations. To try another size, pass DECLARATIONS.
. "$(dirname "$0")/helpers.sh"
size=${1:-50000}

# One chain runs through the whole file, so the ways to its pins are far too long to list.
write chain/a.go 'var v0 int' "$(repeat $size 'var v# = v<')"
write chain/b.go "var Top = v$size" 'var Over = Top'
expect_plan 30 chain low=a.go high=b.go
test "$(sed '/^package high/q' out | grep -c '^  var v.*, pinned)$')" = "$((size + 1))"

expect_refusal 30 chain low=a.go,Over high=b.go
grep -qx "  Top refers to v$size (b.go:2)" out
test "$(grep -c ' refers to ' out)" = 2

# Each pin has a reference of its own to cut.
write pairs/a.go "$(repeat $size 'func a#() { b#() }')"
write pairs/b.go "$(repeat $size 'func b#() {}')"
expect_refusal 30 --share low pairs low=a.go high=b.go
test "$(grep -c '^cut a[0-9]* -> b' out)" = "$size"

# Each link of an unpinned chain would hide a name in the pinned file, but the chain's end is pinned
# above. A second chain runs beside it.
write held/a.go 'var Low int' "$(repeat $size 'var a# int')"
write held/b.go 'var V0 int' "$(repeat $size 'var V# = V<')"
write held/c.go 'var U0 = Low' "$(repeat $size 'var U# = V# + U< + a#')"
expect_plan 30 held low=a.go high=U0
test "$(grep -c '^  make public: a[0-9]* .*, for high$' out)" = "$size"

# This chain may sink, but its far half would expose as many names as its near half hides.
write far/a.go 'var Low int' "$(repeat $size 'var a# int')"
write far/b.go 'var V0 int' "var U0 = V$size" \
  "$(repeat $size 'var v# int; var V# = V< + v#; var U# = U< + a#')"
write far/c.go "$(repeat $size 'var C# = v# + Low')"
expect_plan 30 far low=a.go high=c.go
test "$(grep -c ', pinned)$' out)" = "$((2 * size + 1))"
test "$(grep -c '^  make public: ' out)" = "$size"

# Private variables tie a chain of functions to a pin above, and each of them calls a pinned helper.
write tied/a.go 'var s0 int' 'func Top() int { log(); return Low }' \
  "$(repeat $size 'var s# int; func F#() int { log(); return s< + s# }')"
write tied/log.go 'var Low int' 'func log() {}'
for helper in log.go log; do
  expect_plan 30 tied "low=$helper" high=Top,s0
  test "$(grep '^  make public: ' out)" = '  make public: log (log.go:3), for high'
done
