// Where unpinned code goes, and the order of the packages.
import server/scenarios
import ../main { expect_plan }

test "code that has no use for a lower package goes to the one that's listed last" with scenarios {
  shop = """
    package shop

    func Serve() int \{ return limit }

    const limit = 5

    func Charge() int \{ return 2 }

    func Checkout() int \{ return Charge() + limit }

    func Banner() string \{ return "shop" }
    """
  listing = """
    package billing
      func Charge (shop.go:7, pinned)

    package web
      imports billing
      func Serve (shop.go:3, pinned)
      const limit (shop.go:5)
      func Checkout (shop.go:9)
      func Banner (shop.go:11)

    Divided the 5 declarations of shop into 2 packages.
    0 private names must become public.

    """
  expect_plan([("shop.go", shop)], "web=Serve billing=Charge", listing)
}

test "a type and the users of its field rise together, as far as a pin that needs them"
    with scenarios {
  shop = """
    package shop

    type Cents int

    func Charge(n int) Cents \{ return Cents(n) }

    type Cart struct\{ items int }

    func (c Cart) Count() int \{ return c.items }

    func Clear(c *Cart) \{ c.items = 0 }

    func Order(c Cart) \{ Charge(c.Count()) }

    func Serve(c Cart) \{ Order(c); Clear(&c) }
    """
  listing = """
    package money
      type Cents (shop.go:3, pinned)

    package billing
      imports money
      func Charge (shop.go:5, pinned)

    package orders
      imports billing
      type Cart (shop.go:7)
      method Cart.Count (shop.go:9)
      func Clear (shop.go:11)
      func Order (shop.go:13, pinned)

    package web
      imports orders
      func Serve (shop.go:15, pinned)

    Divided the 7 declarations of shop into 4 packages.
    0 private names must become public.

    """
  expect_plan([("shop.go", shop)], "money=Cents billing=Charge orders=Order web=Serve", listing)
}

test "a package that's named later goes lower if that hides a name" with scenarios {
  shop = """
    package shop

    func Charge(n int) int \{ return Gross(n) }

    func Gross(n int) int \{ return n + n*rate/100 }

    func Vat(n int) int \{ return n * rate / 100 }

    const rate = 20
    """
  listing = """
    package tax
      func Gross (a.go:5)
      func Vat (a.go:7, pinned)
      const rate (a.go:9)

    package billing
      imports tax
      func Charge (a.go:3, pinned)

    Divided the 4 declarations of shop into 2 packages.
    0 private names must become public.

    """
  expect_plan([("a.go", shop)], "billing=Charge tax=Vat", listing)
}
