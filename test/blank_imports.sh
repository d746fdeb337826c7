#!/bin/sh
# Plans for a package with blank imports. They need a real folder for the standard library, which the
# simulated machine lacks.
. "$(dirname "$0")/helpers.sh"

write shop/billing.go '' 'import _ "time/tzdata"' '' 'func Tax(n int) int { return n / 5 }'
write shop/web.go '' 'import _ "image/png"' '' 'func Checkout() int { return Tax(500) }'
"$PROGRAM" --goroot "$project/testdata/goroot" shop billing=Tax web=Checkout > out
diff - out <<'PLAN'
package billing
  func Tax (billing.go:5, pinned)

package web
  imports billing
  func Checkout (web.go:5, pinned)

Divided the 2 declarations of shop into 2 packages.
0 private names must become public.
Not placed, as imported only for their effects: time/tzdata (billing.go:3), image/png (web.go:3)
PLAN
