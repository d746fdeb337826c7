// Pins of whole files, and their exceptions.
import server/scenarios { run_command }
import ../main { complaint, expect_plan, expect_refusal, with_package }

// A package whose billing code is mostly in one file.
fn filed_shop() -> List<(Str, Str)> {
  billing = """
    package shop

    type Invoice struct\{ Total int }

    func (i Invoice) Due() int \{ return i.Total + fee }

    func NewInvoice() Invoice \{ return Invoice\{} }

    const fee = 2

    func Receipt(i Invoice) int \{ return i.Total - fee }
    """
  [
    ("billing.go", billing),
    ("old_billing.go", "package shop\n\nfunc Legacy() int \{ return 0 }\n"),
    ("web.go", "package shop\n\nfunc Serve() int \{ return Receipt(NewInvoice()) }\n"),
  ]
}

test "a file pins all that it declares" with scenarios {
  listing = """
    package billing
      type Invoice (billing.go:3, pinned)
      method Invoice.Due (billing.go:5, pinned)
      func NewInvoice (billing.go:7, pinned)
      const fee (billing.go:9, pinned)
      func Receipt (billing.go:11, pinned)

    package web
      imports billing
      func Legacy (old_billing.go:3)
      func Serve (web.go:3, pinned)

    Divided the 7 declarations of shop into 2 packages.
    0 private names must become public.

    """
  expect_plan(filed_shop(), "billing=billing.go web=Serve", listing)
}

test "a name makes an exception to a file that's pinned after it" with scenarios {
  listing = """
    package billing
      type Invoice (billing.go:3, pinned)
      method Invoice.Due (billing.go:5, pinned)
      func NewInvoice (billing.go:7, pinned)
      const fee (billing.go:9, pinned)
      make public: fee (billing.go:9), for web

    package web
      imports billing
      func Receipt (billing.go:11, pinned)
      func Legacy (old_billing.go:3)
      func Serve (web.go:3, pinned)

    Divided the 7 declarations of shop into 2 packages.
    1 private name must become public.

    """
  expect_plan(filed_shop(), "web=Receipt,web.go billing=billing.go,NewInvoice,billing.go", listing)
}

test "a bad pin of a file is refused, by the file's name or the package's" with scenarios {
  with_package(filed_shop(), () => {
    expect run_command("given billing=Invoice,web.go web=Serve,web.go")
      == complaint("web.go is pinned to both billing and web")
    expect run_command("given billing=billing.go archive=old_billing.go web=Serve,Legacy")
      == complaint("archive is left with no pin, as all of its pins are outranked")

    for name in ["billing_test.go", "_draft.go", ".draft.go"] {
      sample = "package shop\n\nfunc sample() Invoice \{ return NewInvoice() }\n"
      scenarios.write_file("given/{name}", sample)
      expect run_command("given billing=billing.go,{name} web=Serve") == complaint(
        "can't pin \"{name}\", as it's missing, left out or ignored, or declares nothing"
      )
    }
  })
}

test "a pinned file is shared, apart from an exception by place" with scenarios {
  billing = """
    package shop

    func Charge(n int) int \{ return n + Tax(n) + fee }

    const fee = 2
    """
  tax = """
    package shop

    var Rate int

    func Tax(n int) int \{ return n * Rate / 100 }

    func init() \{ Rate = 20 }
    """
  web = """
    package shop

    func Serve() int \{ return Charge(1) }

    func Refund(n int) int \{ return n - fee }
    """
  listing = """
    package billing
      func Charge (billing.go:3, pinned)
      const fee (billing.go:5, pinned)
      var Rate (tax.go:3, pinned)
      func Tax (tax.go:5, pinned)
      func Refund (web.go:5, extra)

    package web
      imports billing
      func init (tax.go:7, pinned)
      func Serve (web.go:3, pinned)
      check start-up: init (tax.go:7) may set Rate, but billing starts without it

    Divided the 7 declarations of shop into 2 packages.
    Shared in billing: 5 declarations, 1 extra.
    0 private names must become public.

    """
  expect_plan(
    [("billing.go", billing), ("tax.go", tax), ("web.go", web)],
    "--share billing billing=billing.go,tax.go web=Serve,tax.go:7",
    listing,
  )
}

test "a file's pins count in the references to cut" with scenarios {
  billing = """
    package shop

    func Charge(n int) int \{ return n }

    func Receipt() string \{ return page("Paid") }
    """
  web = """
    package shop

    func Serve() int \{ return Charge(1) }

    func page(title string) string \{ return title }
    """
  explanation = """
    The pins can't be honored, as shared code needs the rest: 1 reference to cut

    cut Receipt -> page (billing.go:5), because
      Receipt is pinned to billing
      Receipt refers to page (billing.go:5)
      page is pinned to web

    """
  expect_refusal(
    [("billing.go", billing), ("web.go", web)],
    "--share billing billing=billing.go web=web.go",
    explanation,
  )
}

test "a command's main function stays in main when its file is pinned" with scenarios {
  billing = """
    package main

    func Charge(n int) int \{ return n }
    """
  command = """
    package main

    func main() \{ run() }

    func run() \{ Charge(1) }

    const Version = 3
    """
  listing = """
    package billing
      func Charge (billing.go:3, pinned)

    package app
      imports billing
      func run (main.go:5, pinned)
      const Version (main.go:7, pinned)
      make public: run (main.go:5), for main

    package main
      imports app
      func main (main.go:3, pinned)

    Divided the 4 declarations of main into 3 packages.
    1 private name must become public.

    """
  expect_plan(
    [("billing.go", billing), ("main.go", command)],
    "app=main.go billing=Charge",
    listing,
  )
}

test "a type that's an exception leaves its method pinned with the file" with scenarios {
  explanation = """
    The pins can't be honored, as they force a circle: billing -> web -> billing

    billing depends on web, because
      Invoice.Due is pinned to billing
      Invoice.Due refers to Invoice (billing.go:3)
      Invoice is pinned to web

    web depends on billing, because
      Invoice is pinned to web
      Invoice is bound to Invoice.Due (billing.go:3), as a method stays with its type
      Invoice.Due is pinned to billing

    """
  billing = "package shop\ntype Invoice int\nfunc (Invoice) Due() \{}\n"
  expect_refusal([("billing.go", billing)], "billing=billing.go web=Invoice", explanation)
}
