// Plans with --share: what's handed over, what's marked extra, and what stays behind.
import server/scenarios { run_command }
import ../main { expect_plan, with_package }

test "a shared package gets what it needs, even if that exposes more names" with scenarios {
  billing = """
    package shop

    func Charge(n int) int \{ return Round(n) }
    """
  shop = """
    package shop

    var step = 5
    var bias = 2

    func Round(n int) int \{ return (n + bias) / step * step }

    func Serve() \{ step, bias = 10, 5 }
    """
  listing = """
    package billing
      func Charge (billing.go:3, pinned)
      var step (shop.go:3)
      var bias (shop.go:4)
      func Round (shop.go:6)
      make public: step (shop.go:3), for shop
      make public: bias (shop.go:4), for shop

    package shop
      imports billing
      func Serve (shop.go:8, pinned)

    Divided the 5 declarations of shop into 2 packages.
    Shared in billing: 4 declarations, 0 extra.
    2 private names must become public.

    """
  arguments = "--share billing billing=Charge shop=Serve"
  expect_plan([("billing.go", billing), ("shop.go", shop)], arguments, listing)
}

test "shared code that isn't needed is marked extra" with scenarios {
  billing = """
    package shop

    type Invoice struct\{ total int }

    var Rate int

    func (i *Invoice) Tax() int \{ return i.total * Rate / 100 }

    func init() \{ Rate = standard() }

    func Refund(i *Invoice) \{ i.total = Zero }

    func standard() int \{ return 20 }

    const Zero = 0
    """
  shop = """
    package shop

    var Country = "uk"

    func init() \{
      if Country == "ie" \{
        Rate = 23
      }
    }

    func Cancel(i *Invoice) \{ Refund(i) }
    """
  listing = """
    package billing
      type Invoice (billing.go:3, pinned)
      var Rate (billing.go:5)
      method Invoice.Tax (billing.go:7)
      func init (billing.go:9)
      func Refund (billing.go:11, extra)
      func standard (billing.go:13)
      const Zero (billing.go:15, extra)

    package shop
      imports billing
      var Country (shop.go:3, pinned)
      func init (shop.go:5)
      func Cancel (shop.go:11, pinned)
      check start-up: init (shop.go:5) may set Rate, but billing starts without it

    Divided the 10 declarations of shop into 2 packages.
    Shared in billing: 7 declarations, 2 extra.
    0 private names must become public.

    """
  arguments = "--share billing billing=Invoice shop=Cancel,Country"
  expect_plan([("billing.go", billing), ("shop.go", shop)], arguments, listing)
}

test "several shared packages come first, and are counted together" with scenarios {
  shop = """
    package shop

    type Cents int

    type Line struct\{ Price Cents }

    type Invoice struct\{ Lines []Line }

    func Serve() string \{ return Banner }

    const Banner = "shop"
    """
  listing = """
    package money
      type Cents (shop.go:3, pinned)

    package billing
      imports money
      type Line (shop.go:5)
      type Invoice (shop.go:7, pinned)

    package shop
      func Serve (shop.go:9, pinned)
      const Banner (shop.go:11)

    Divided the 5 declarations of shop into 3 packages.
    Shared in billing, money: 3 declarations, 0 extra.
    0 private names must become public.

    """
  arguments = "--share money --share billing,money shop=Serve billing=Invoice money=Cents"
  expect_plan([("shop.go", shop)], arguments, listing)
}

test "shared declarations are counted in the words of the line above" with scenarios {
  users = List.filled_by(1200, i => "var V{i} = rate\n").join("")
  code = "package p\nvar rate int\nvar Top int\n{users}"
  with_package([("a.go", code)], () => {
    expect run_command("--share x given x=rate y=Top").stdout
      .contains("\nShared in x: 1,201 declarations, 1,200 extra.\n")
    expect run_command("--share y given x=rate y=Top").stdout
      .contains("\nShared in y: 1 declaration, 0 extra.\n")
  })
}

const billing_shared = "--share billing billing=Charge orders=Order web=Serve"

test "a name is hidden in the highest package that can hide it" with scenarios {
  shop = """
    package shop

    func Charge(n int) int \{ return n }

    func Order() int \{ return Charge(Price()) }

    func Price() int \{ return margin }

    func Discount() int \{ return margin / 2 }

    const margin = 40

    func Serve() int \{ return Order() + Discount() }
    """
  listing = """
    package billing
      func Charge (shop.go:3, pinned)

    package orders
      imports billing
      func Order (shop.go:5, pinned)
      func Price (shop.go:7)
      func Discount (shop.go:9)
      const margin (shop.go:11)

    package web
      imports orders
      func Serve (shop.go:13, pinned)

    Divided the 6 declarations of shop into 3 packages.
    Shared in billing: 1 declaration, 0 extra.
    0 private names must become public.

    """
  expect_plan([("shop.go", shop)], billing_shared, listing)
}

test "our own code leaves a shared package, though code that it calls stays to hide a name"
    with scenarios {
  shop = """
    package shop

    func Charge(n int) int \{ return n + fee }

    const fee = 2

    func Refund(n int) int \{ return n - fee }

    func Order() int \{ return Charge(Price()) }

    func Price() int \{ return margin }

    func Discount() int \{ return Refund(margin) }

    const margin = 40

    func Serve() int \{ return Order() + Discount() }
    """
  listing = """
    package billing
      func Charge (shop.go:3, pinned)
      const fee (shop.go:5)
      func Refund (shop.go:7, extra)

    package orders
      imports billing
      func Order (shop.go:9, pinned)
      func Price (shop.go:11)
      func Discount (shop.go:13)
      const margin (shop.go:15)

    package web
      imports orders
      func Serve (shop.go:17, pinned)

    Divided the 8 declarations of shop into 3 packages.
    Shared in billing: 3 declarations, 1 extra.
    0 private names must become public.

    """
  expect_plan([("shop.go", shop)], billing_shared, listing)
}

test "start-up code and its variable leave a shared package together" with scenarios {
  shop = """
    package shop

    func Charge(n int) int \{ return n }

    func Order() int \{ return Charge(Price()) }

    func Price() int \{ return margin }

    var margin int

    func init() \{ margin = 40 }

    func Serve() int \{ return Order() }
    """
  listing = """
    package billing
      func Charge (shop.go:3, pinned)

    package orders
      imports billing
      func Order (shop.go:5, pinned)
      func Price (shop.go:7)
      var margin (shop.go:9)
      func init (shop.go:11)

    package web
      imports orders
      func Serve (shop.go:13, pinned)

    Divided the 6 declarations of shop into 3 packages.
    Shared in billing: 1 declaration, 0 extra.
    0 private names must become public.

    """
  expect_plan([("shop.go", shop)], billing_shared, listing)
}

test "code stays shared if it shares a private name with start-up code that has to" with scenarios {
  shop = """
    package shop

    func Charge(n int) int \{ return n * Rate }

    var Rate int

    func Order() int \{ return Charge(Price()) }

    func Price() int \{ return margin }

    const margin = 40

    func init() \{ Rate = margin }

    func Serve() int \{ return Order() }
    """
  listing = """
    package billing
      func Charge (shop.go:3, pinned)
      var Rate (shop.go:5)
      func Price (shop.go:9, extra)
      const margin (shop.go:11)
      func init (shop.go:13)

    package orders
      imports billing
      func Order (shop.go:7, pinned)

    package web
      imports orders
      func Serve (shop.go:15, pinned)

    Divided the 7 declarations of shop into 3 packages.
    Shared in billing: 5 declarations, 1 extra.
    0 private names must become public.

    """
  expect_plan([("shop.go", shop)], billing_shared, listing)
}

test "code stays shared near a private name that it uses, though the name is exposed"
    with scenarios {
  shop = """
    package shop

    func Charge(n int) int \{ return n + fee }

    const fee = 2

    func Refund(n int) int \{ return n - fee }

    func Order() int \{ return Charge(1) }

    func Serve() int \{ return Order() + Refund(fee) }
    """
  listing = """
    package billing
      func Charge (shop.go:3, pinned)
      const fee (shop.go:5)
      func Refund (shop.go:7, extra)
      make public: fee (shop.go:5), for web

    package orders
      imports billing
      func Order (shop.go:9, pinned)

    package web
      imports billing, orders
      func Serve (shop.go:11, pinned)

    Divided the 5 declarations of shop into 3 packages.
    Shared in billing: 3 declarations, 1 extra.
    1 private name must become public.

    """
  expect_plan([("shop.go", shop)], billing_shared, listing)
}
