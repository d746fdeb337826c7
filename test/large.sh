#!/bin/sh
# Divides enormous packages in five shapes that a search can be slow on: a tangle of variables, a hub
# with many cuts, many inits that set many variables, a chain of inits, and code that has to rise
# through many packages. To try another size, pass DECLARATIONS and PACKAGES.
. "$(dirname "$0")/helpers.sh"
size=${1:-50000}
packages=${2:-8}

# Each variable uses the one before it and two others, so that the chains are as long as they can be.
write tangle/a.go 'var v0 int' "$(awk -v n="$size" 'BEGIN {
  srand(1)
  for (i = 1; i < n; i++) {
    printf "var v%d = v%d + v%d + v%d\n", i, i - 1, i - 1 - int(rand() * (i < 50 ? i : 50)), rand() * i
  }
}')"
pins=$(awk -v n="$size" -v k="$packages" 'BEGIN {
  for (p = 0; p < k; p++) printf "p%d=v%d\n", p, (p + 0.5) * n / k
}')

expect_plan 300 tangle $pins
test "$(grep -c '^  var ' out)" = "$size"
test "$(grep -c '^package ' out)" = "$packages"

# With the last variable in the lowest package, no division is left, and the refusal has to say why.
expect_refusal 300 tangle $pins "p0=v$((size - 1))"
grep -q 'they force a circle' out

# If that package is shared, the last variable has three references, so no more need cutting.
expect_refusal 30 --share p0 tangle $pins "p0=v$((size - 1))"
grep -q 'needs the rest: [123] references\{0,1\} to cut' out

expect_plan 300 --share p0,p1 tangle $pins
test "$(grep -c '^  var ' out)" = "$size"
grep -q '^Shared in p0, p1: ' out

# Each method of one type has its own way outside, so there are very many cuts, with one hub.
n=$((size / 2))
write hub/a.go 'type T int' 'var App int' "$(repeat $n 'func (T) M#() { f#() }' 'func f#() { App++ }')"
expect_refusal 60 --share low hub low=T high=App
test "$(grep -c '^cut f[0-9]* -> App ' out)" = $n

# Each of many init functions sets as many variables, which makes far too many pairs to list.
n=$((size / 5))
write inits/a.go 'var Top = V0' 'func Load() {' "$(repeat $n 'V< = 1')" '}' \
  "$(repeat $n 'var V< int' 'func init() { Load() }')"
expect_plan 30 inits low=V0 high=Top
test "$(sed '/^package high/q' out | grep -c '^  func init ')" = $n

# With Load pinned above the variables, each init gets one warning, and not one for each variable.
expect_plan 30 inits low=V0,V1 high=Top,Load
test "$(grep -c '^  check start-up: init .* may set V0, but low ' out)" = $n
test "$(grep -c '^  check start-up' out)" = $n

# Each init sets a variable from the one before, so the whole chain joins the first variable.
n=$((size / 2))
for v in V v; do
  write chain/a.go 'var Top int' "var ${v}0 int" \
    "$(repeat $n "var $v# int" "func init() { $v# = $v< + 1 }")"
  expect_plan 30 chain "low=${v}0" high=Top
  test "$(sed '/^package high/q' out | grep -c '^  func init ')" = $n
  grep -qx '0 private names must become public.' out
done

# Each margin stays private if its users come together. They may do that in any package up to
# orders, so they have to rise through all of those.
n=$((size / 3))
lower=$((packages - 2))
write rising/a.go \
  'func Order() {' "$(repeat $n 'Price#()')" '}' \
  'func Serve() { Order()' "$(repeat $n 'Discount#()')" '}' \
  "$(repeat $lower 'var P< int')" \
  "$(repeat $n 'const margin# = 40' 'func Price#() int { return margin# }' \
    'func Discount#() int { return margin# / 2 }')"
expect_plan 60 --share p0 rising $(repeat $lower 'p<=P<') orders=Order web=Serve
grep -qx 'Shared in p0: 1 declaration, 0 extra.' out
grep -qx '0 private names must become public.' out
test "$(sed -n '/^package orders/,/^$/p' out | grep -c '^  const ')" = $n
