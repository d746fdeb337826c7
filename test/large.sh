#!/bin/sh
# Divides an enormous package, in which each variable uses the one before it and two others, so that
# the chains are as long as they can be. To try another size, pass VARIABLES and PACKAGES.
set -eu
variables=${1:-50000}
packages=${2:-8}

mkdir large
awk -v n="$variables" 'BEGIN {
  srand(1)
  print "package large\nvar v0 int"
  for (i = 1; i < n; i++) {
    printf "var v%d = v%d + v%d + v%d\n", i, i - 1, i - 1 - int(rand() * (i < 50 ? i : 50)), rand() * i
  }
}' > large/a.go
pins=$(awk -v n="$variables" -v k="$packages" 'BEGIN {
  for (p = 0; p < k; p++) printf "p%d=v%d\n", p, (p + 0.5) * n / k
}')

"$PROGRAM" large $pins > plan
test "$(grep -c '^  var ' plan)" = "$variables"
test "$(grep -c '^package ' plan)" = "$packages"

# With the last variable in the lowest package, no division is left, and the refusal has to say why.
code=0
"$PROGRAM" large $pins "p0=v$((variables - 1))" > refusal || code=$?
test "$code" = 1
grep -q 'they force a circle' refusal

# If that package is shared, the last variable has three references, so no more need cutting.
code=0
timeout 30 "$PROGRAM" --share p0 large $pins "p0=v$((variables - 1))" > refusal || code=$?
test "$code" = 1
grep -q 'needs the rest: [123] references\{0,1\} to cut' refusal

"$PROGRAM" --share p0,p1 large $pins > plan
test "$(grep -c '^  var ' plan)" = "$variables"
grep -q '^Shared in p0, p1: ' plan

# Each method of one type has its own way outside, so there are very many cuts, with one hub.
mkdir hub
awk -v n="$((variables / 2))" 'BEGIN {
  print "package hub\ntype T int\nvar App int"
  for (i = 0; i < n; i++) printf "func (T) M%d() { f%d() }\nfunc f%d() { App++ }\n", i, i, i
}' > hub/a.go
code=0
timeout 60 "$PROGRAM" --share low hub low=T high=App > refusal || code=$?
test "$code" = 1
test "$(grep -c '^cut f[0-9]* -> App ' refusal)" = "$((variables / 2))"

# Each of many init functions sets as many variables, which makes far too many pairs to list.
mkdir inits
awk -v n="$((variables / 5))" 'BEGIN {
  print "package inits\nvar Top = V0\nfunc Load() {"
  for (i = 0; i < n; i++) printf "V%d = 1\n", i
  print "}"
  for (i = 0; i < n; i++) printf "var V%d int\nfunc init() { Load() }\n", i
}' > inits/a.go
timeout 30 "$PROGRAM" inits low=V0 high=Top > plan
test "$(sed '/^package high/q' plan | grep -c '^  func init ')" = "$((variables / 5))"

# With Load pinned above the variables, each init gets one warning, and not one for each variable.
timeout 30 "$PROGRAM" inits low=V0,V1 high=Top,Load > plan
test "$(grep -c '^  check start-up: init .* may set V0, but low ' plan)" = "$((variables / 5))"
test "$(grep -c '^  check start-up' plan)" = "$((variables / 5))"

# Each init sets a variable from the one before, so the whole chain joins the first variable.
mkdir chain
for name in V v; do
  awk -v n="$((variables / 2))" -v v="$name" 'BEGIN {
    print "package chain\nvar Top int\nvar " v "0 int"
    for (i = 1; i <= n; i++) print "var " v i " int\nfunc init() { " v i " = " v (i - 1) " + 1 }"
  }' > chain/a.go
  timeout 30 "$PROGRAM" chain "low=${name}0" high=Top > plan
  test "$(sed '/^package high/q' plan | grep -c '^  func init ')" = "$((variables / 2))"
  grep -qx '0 private names must become public.' plan
done

# Each margin stays private if its users come together. They may do that in any package up to
# orders, so they have to rise through all of those.
mkdir ours
awk -v n="$((variables / 3))" -v k="$packages" 'BEGIN {
  print "package ours\nfunc Order() {"
  for (i = 0; i < n; i++) printf "Price%d()\n", i
  print "}\nfunc Serve() { Order()"
  for (i = 0; i < n; i++) printf "Discount%d()\n", i
  print "}"
  for (p = 0; p < k - 2; p++) printf "var P%d int\n", p
  for (i = 0; i < n; i++) {
    printf "const margin%d = 40\n", i
    printf "func Price%d() int { return margin%d }\n", i, i
    printf "func Discount%d() int { return margin%d / 2 }\n", i, i
  }
}' > ours/a.go
pins=$(awk -v k="$packages" 'BEGIN { for (p = 0; p < k - 2; p++) printf "p%d=P%d\n", p, p }')
timeout 60 "$PROGRAM" --share p0 ours $pins orders=Order web=Serve > plan
grep -qx 'Shared in p0: 1 declaration, 0 extra.' plan
grep -qx '0 private names must become public.' plan
test "$(sed -n '/^package orders/,/^$/p' plan | grep -c '^  const ')" = "$((variables / 3))"
