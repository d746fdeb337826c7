// Pins that can't be honored: circles, imports of main, and shared code that needs the rest.
import server/scenarios { run_command }
import ../main { expect_refusal, with_package }

test "pins that can't be honored are explained by the references that stop them" with scenarios {
  files = [
    ("a.go", "package knot\ntype Invoice int\nfunc (Invoice) Send() \{ render() }\n"),
    ("b.go", "package knot\nfunc Serve(Invoice) \{}\nfunc render() \{}\n"),
  ]
  explanation = """
    The pins can't be honored, as they force a circle: billing -> web -> billing

    billing depends on web, because
      Invoice is pinned to billing
      Invoice is bound to Invoice.Send (a.go:3), as a method stays with its type
      Invoice.Send refers to render (a.go:3)
      render is pinned to web

    web depends on billing, because
      Serve is pinned to web
      Serve refers to Invoice (b.go:2)
      Invoice is pinned to billing

    """
  expect_refusal(files, "billing=Invoice web=Serve,render", explanation)
}

test "a circle of three packages is shown whole" with scenarios {
  ring = "package ring\nvar a = b\nvar c = d\nvar e = f\nvar (b int; d int; f int)\n"
  with_package([("a.go", ring)], () => {
    lines = run_command("given x=a,f y=b,c z=d,e").stdout.lines().map(line => copy line)
    expect lines.filter(line => not line.is_empty() and not line.contains("is pinned")) == [
      "The pins can't be honored, as they force a circle: x -> y -> z -> x",
      "x depends on y, because",
      "  a refers to b (a.go:2)",
      "y depends on z, because",
      "  c refers to d (a.go:3)",
      "z depends on x, because",
      "  e refers to f (a.go:4)",
    ]
  })
}

test "a refusal says why constants in a sequence, and names in a list, are bound" with scenarios {
  shop = """
    package shop

    const (
      Paid = iota
      Owed = Open
    )

    const Open = 1

    var Low, Limit = 0, High

    var High = 9

    var Page = Fee

    var Fee = 2
    """
  explanation = """
    The pins can't be honored, as they force a circle: billing -> orders -> web -> billing

    billing depends on orders, because
      Paid is pinned to billing
      Paid is bound to Owed (a.go:5), as their values depend on their order in one const group
      Owed refers to Open (a.go:5)
      Open is pinned to orders

    orders depends on web, because
      Low is pinned to orders
      Low is bound to Limit (a.go:10), as they're declared in one list
      Limit refers to High (a.go:10)
      High is pinned to web

    web depends on billing, because
      Page is pinned to web
      Page refers to Fee (a.go:14)
      Fee is pinned to billing

    """
  expect_refusal([("a.go", shop)], "billing=Paid,Fee orders=Open,Low web=High,Page", explanation)
}

const tool = """
  package main
  func main() \{ pay() }
  func pay() \{}
  var again = main
  """

test "a command's main function is pinned to package main, which nothing may import"
    with scenarios {
  with_package([("a.go", tool)], () => {
    expect run_command("given billing=pay").stdout
      .contains("package main\n  imports billing\n  func main (a.go:2, pinned)\n")
    expect run_command("given billing=pay app=main").stdout.contains("into 2 packages")

    refused = run_command("given billing=again")
    expect refused.exit_code == 1
    expect refused.stdout.starts_with("The pins can't be honored, as no package can import main\n")
    expect refused.stdout.contains("  again refers to main (a.go:4)\n  main is pinned to main\n")
  })
}

test "a pin that leads to main is refused, with the chain that gets there" with scenarios {
  till = """
    package main

    func main() \{ println("open") }

    func Charge() \{ retry() }

    func retry() \{ main() }
    """
  explanation = """
    The pins can't be honored, as no package can import main

    billing depends on main, because
      Charge is pinned to billing
      Charge refers to retry (main.go:5)
      retry refers to main (main.go:7)
      main is pinned to main

    """
  expect_refusal([("main.go", till)], "billing=Charge", explanation)
}

test "a command's main function is an outside pin" with scenarios {
  explanation = """
    The pins can't be honored, as shared code needs the rest: 1 reference to cut

    cut again -> main (a.go:4), because
      again is pinned to billing
      again refers to main (a.go:4)
      main is pinned to main

    """
  expect_refusal([("a.go", tool)], "--share billing billing=again", explanation)
}

fn expect_mailing_refused(arguments: Str, explanation: Str) {
  billing = """
    package shop

    type Invoice struct\{ ID int }

    func (i Invoice) Send() \{ notify(i.ID) }
    """
  mail = """
    package shop

    var sent int

    func notify(id int) \{ sent++; App.Outbox = append(App.Outbox, id) }
    """
  shop = """
    package shop

    var App struct\{ Outbox []int }
    """
  files = [("billing.go", billing), ("mail.go", mail), ("shop.go", shop)]
  expect_refusal(files, arguments, explanation)
}

test "if shared code needs the rest, the refusal says what to cut" with scenarios {
  explanation = """
    The pins can't be honored, as shared code needs the rest: 1 reference to cut

    cut notify -> App (mail.go:5), because
      Invoice is pinned to billing
      Invoice is bound to Invoice.Send (billing.go:5), as a method stays with its type
      Invoice.Send refers to notify (billing.go:5)
      notify refers to App (mail.go:5)
      App is pinned to shop

    """
  expect_mailing_refused("--share billing billing=Invoice shop=App", explanation)
}

test "if bonds alone tie shared code to the rest, the refusal is the same as without --share"
    with scenarios {
  explanation = """
    The pins can't be honored, as they force a circle: billing -> shop -> billing

    billing depends on shop, because
      Invoice is pinned to billing
      Invoice is bound to Invoice.Send (billing.go:5), as a method stays with its type
      Invoice.Send is pinned to shop

    shop depends on billing, because
      Invoice.Send is pinned to shop
      Invoice.Send refers to Invoice (billing.go:5)
      Invoice is pinned to billing

    """
  expect_mailing_refused("--share billing billing=Invoice shop=Invoice.Send", explanation)
}

test "every reference to cut is listed, even if the pins force a circle too" with scenarios {
  billing = """
    package shop

    func Charge(n int) int \{ return tax(n) + fee(n) }

    func tax(n int) int \{ audit(); return n / 5 }

    func fee(n int) int \{ return n / 100 }

    func Refund(n int) int \{
      audit()
      return -n - Discount - Discount
    }

    func Quote(n int) int \{ return tax(n) }
    """
  shop = """
    package shop

    var Discount int
    var Visits, Errors int
    var Log []string

    func audit() \{ record() }

    func record() \{ Log = nil; flush(); Visits++ }

    func flush() \{ Log = nil }

    func Serve() int \{ return Charge(1) }
    """
  explanation = """
    The pins can't be honored, as shared code needs the rest: 2 references to cut

    cut Refund -> Discount (billing.go:11), because
      Refund is pinned to billing
      Refund refers to Discount (billing.go:11)
      Discount is pinned to shop

    cut audit -> record (shop.go:7), because
      Refund is pinned to billing
      Refund refers to audit (billing.go:10)
      audit refers to record (shop.go:7)
      record refers to Log (shop.go:9)
      Log is pinned to shop

    """
  arguments = "--share billing billing=Charge,Refund,Quote shop=Serve,Discount,Errors,Log"
  expect_refusal([("billing.go", billing), ("shop.go", shop)], arguments, explanation)
}
