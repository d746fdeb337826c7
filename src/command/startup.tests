// Where start-up code goes, and the warnings about it.
import server/scenarios
import ../main { expect_plan }

test "a blank variable whose value has a call joins the table that it fills" with scenarios {
  shop = """
    package shop

    var Rates = map[string]int\{}

    func Tax(n int) int \{ return n * Rates["uk"] / 100 }

    func register() bool \{ Rates["uk"] = 20; return true }

    var _ = register()

    type Payer interface\{ Pay() int }

    type Card struct\{}

    func (*Card) Pay() int \{ return Tax(500) }

    var _ Payer = (*Card)(nil)

    func Checkout(p Payer) int \{ return p.Pay() }
    """
  listing = """
    package billing
      var Rates (shop.go:3)
      func Tax (shop.go:5, pinned)
      func register (shop.go:7)
      var _ (shop.go:9)

    package web
      imports billing
      type Payer (shop.go:11)
      type Card (shop.go:13, pinned)
      method Card.Pay (shop.go:15)
      var _ (shop.go:17)
      func Checkout (shop.go:19, pinned)

    Divided the 9 declarations of shop into 2 packages.
    0 private names must become public.

    """
  expect_plan([("shop.go", shop)], "billing=Tax web=Checkout,Card", listing)
}

test "an init that registers handlers stays with them, whatever they read" with scenarios {
  billing = """
    package shop

    var Rates = map[string]int\{"uk": 20}

    func Tax(n int) int \{ return n * Rates["uk"] / 100 }
    """
  web = """
    package shop

    var Routes = map[string]func() int\{}

    func init() \{
      Routes["/pay"] = pay
      Routes["/quote"] = func() int \{ return Tax(1) }
      Routes["/admin"] = admin
    }

    func pay() int   \{ return Tax(500) }
    func admin() int \{ return 0 }

    func Serve(path string) int \{ return Routes[path]() }
    """
  listing = """
    package billing
      var Rates (billing.go:3)
      func Tax (billing.go:5, pinned)

    package web
      imports billing
      var Routes (web.go:3)
      func init (web.go:5)
      func pay (web.go:11)
      func admin (web.go:12)
      func Serve (web.go:14, pinned)
      check start-up: init (web.go:5) may set Rates, but billing starts without it

    Divided the 7 declarations of shop into 2 packages.
    0 private names must become public.

    """
  expect_plan([("billing.go", billing), ("web.go", web)], "billing=Tax web=Serve", listing)
}

test "start-up code that's parted from its variable gets a warning" with scenarios {
  billing = """
    package shop

    var Rate int
    var Cached int

    func Tax(n int) int \{ return n * Cached / 100 }
    """
  setup = """
    package shop

    var Country = "uk"

    func init() \{
      if Country == "uk" \{
        Rate = 20
      }
    }

    func init() \{ Cached = Rate }

    func Checkout() int \{ return Tax(500) }
    """
  listing = """
    package billing
      var Rate (billing.go:3, pinned)
      var Cached (billing.go:4)
      func Tax (billing.go:6, pinned)
      func init (setup.go:11)

    package web
      imports billing
      var Country (setup.go:3, pinned)
      func init (setup.go:5)
      func Checkout (setup.go:13, pinned)
      check start-up: init (setup.go:5) may set Rate, but billing starts without it

    Divided the 7 declarations of shop into 2 packages.
    0 private names must become public.

    """
  expect_plan(
    [("billing.go", billing), ("setup.go", setup)],
    "billing=Tax,Rate web=Checkout,Country",
    listing,
  )
}

test "each piece of start-up code gets one warning for each package that it leads to"
    with scenarios {
  shop = """
    package shop

    var Scale = 100

    var Fee = 2 * Scale
    var Discount int

    const limit = 5

    func Setup() bool \{ Discount = limit; Fee = 0; return true }

    var _ = Setup()

    func init() \{ Discount++; Setup() }
    """
  listing = """
    package money
      var Scale (shop.go:3, pinned)

    package billing
      imports money
      var Fee (shop.go:5, pinned)
      var Discount (shop.go:6, pinned)

    package web
      imports billing
      const limit (shop.go:8, pinned)
      func Setup (shop.go:10, pinned)
      var _ (shop.go:12)
      func init (shop.go:14)
      check start-up: _ (shop.go:12) may set Fee, but billing starts without it
      check start-up: _ (shop.go:12) may set Scale, but money starts without it
      check start-up: init (shop.go:14) may set Fee, but billing starts without it
      check start-up: init (shop.go:14) may set Scale, but money starts without it

    Divided the 7 declarations of shop into 3 packages.
    0 private names must become public.

    """
  expect_plan([("shop.go", shop)], "money=Scale billing=Fee,Discount web=Setup,limit", listing)
}

test "start-up code in a package that main doesn't import gets a warning" with scenarios {
  billing = """
    package main

    func Charge(n int) int \{ return n }
    """
  command = """
    package main

    func main() \{ Charge(1) }
    """
  routes = """
    package main

    func init() \{ handle("/pay") }

    func handle(path string) \{ println(path) }
    """
  listing = """
    package routes
      func init (routes.go:3, pinned)
      func handle (routes.go:5, pinned)
      check start-up: init (routes.go:3) never runs unless main imports routes

    package billing
      func Charge (billing.go:3, pinned)

    package main
      imports billing
      func main (main.go:3, pinned)

    Divided the 4 declarations of main into 3 packages.
    0 private names must become public.

    """
  files = [("billing.go", billing), ("main.go", command), ("routes.go", routes)]
  expect_plan(files, "routes=routes.go billing=Charge", listing)
}

test "warnings that code never runs come last, and an import through others counts" with scenarios {
  admin = """
    package main

    var _ = announce()

    func init() \{ Rate = 0 }

    func announce() bool \{ println("admin"); return true }
    """
  billing = """
    package main

    var Rate int

    func init() \{ Rate = 20 }
    """
  command = """
    package main

    func main() \{ Serve() }

    func Serve() int \{ return Rate }
    """
  listing = """
    package billing
      var Rate (billing.go:3, pinned)
      func init (billing.go:5, pinned)

    package web
      imports billing
      func Serve (main.go:5, pinned)

    package admin
      imports billing
      var _ (admin.go:3, pinned)
      func init (admin.go:5, pinned)
      func announce (admin.go:7, pinned)
      check start-up: init (admin.go:5) may set Rate, but billing starts without it
      check start-up: _ (admin.go:3) never runs unless main imports admin
      check start-up: init (admin.go:5) never runs unless main imports admin

    package main
      imports web
      func main (main.go:3, pinned)

    Divided the 7 declarations of main into 4 packages.
    Shared in billing: 2 declarations, 0 extra.
    0 private names must become public.

    """
  files = [("admin.go", admin), ("billing.go", billing), ("main.go", command)]
  expect_plan(files, "--share billing billing=billing.go web=Serve admin=admin.go", listing)
}

test "a pin of init takes every init, and each gets its own warnings" with scenarios {
  till = """
    package main

    var Rate int

    func init() \{ Rate = 20 }

    func init() \{ println("ready") }

    func main() \{ println(Rate) }
    """
  listing = """
    package billing
      var Rate (a.go:3, pinned)

    package setup
      imports billing
      func init (a.go:5, pinned)
      func init (a.go:7, pinned)
      check start-up: init (a.go:5) may set Rate, but billing starts without it
      check start-up: init (a.go:5) never runs unless main imports setup
      check start-up: init (a.go:7) never runs unless main imports setup

    package main
      imports billing
      func main (a.go:9, pinned)

    Divided the 4 declarations of main into 3 packages.
    Shared in billing: 1 declaration, 0 extra.
    0 private names must become public.

    """
  expect_plan([("a.go", till)], "--share billing billing=Rate setup=init", listing)
}
