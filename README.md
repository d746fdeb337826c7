# untangle

Proposes how to divide an overgrown Go package into smaller ones that don't import each other in a
circle, exposing as few private names as it can. You pin a few declarations to the packages that you
want, and it places the rest. It only reads your code.

## Running it
Build it with `stet build`, which needs Go 1.23 or later and a C compiler. That writes tmp/main, and
the folder tmp/main.foreign, which has to stay beside it.

    tmp/main [--goroot DIR] FOLDER PACKAGE=NAME,NAME... PACKAGE=NAME...

- Name at least two packages. The part that stays behind counts as one.
- A NAME is a declaration (`Invoice`), a method (`Invoice.Add`) or a place (`billing.go:15`).
- The package has to be self-contained. It may import the standard library if you pass
  `--goroot "$(go env GOROOT)"`.

```
$ tmp/main example billing=Invoice customers=Customer web=Checkout
package customers
  type Customer (customers.go:3, pinned)
  func Block (customers.go:8)
  make public: Customer.blocked (customers.go:5), for web

package billing
  imports customers
  type cents (billing.go:4)
  const taxPercent (billing.go:6)
  type Invoice (billing.go:8, pinned)
  method Invoice.Add (billing.go:13)
  func tax (billing.go:15)
  func Refund (billing.go:17)

package web
  imports billing, customers
  func Checkout (web.go:3, pinned)
  func Cancel (web.go:12)
  func page (web.go:17)

Divided the 11 declarations of shop into 3 packages.
1 private name must become public.
```

If the pins can't be honored, it shows the references that stop it.

```
$ tmp/main example billing=Invoice web=Checkout,Customer
The pins can't be honored, as they force a circle: billing -> web -> billing

billing depends on web, because
  Invoice is pinned to billing
  Invoice refers to Customer (billing.go:9)
  Customer is pinned to web

web depends on billing, because
  Checkout is pinned to web
  Checkout refers to Invoice (web.go:7)
  Invoice is pinned to billing
```

It exits with 0 for a plan, 1 for pins that can't be honored, 2 for bad arguments or source, and 3 if
its output was lost.
