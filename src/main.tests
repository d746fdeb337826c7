// Ways to run the real main, with the real Go code, on a simulated machine. The tests that use them
// are in command/, with a file for each subject.
import server/scenarios { CommandResult, run_command }
import ./drawing
import ./model
import ./printout

// Runs the scene on a machine that has the command, and an empty disk.
pub fn with_tool(scene: fn()) { scenarios.run(main, autostart: false, scene) }

// The same, with a package of these files in the folder `given`.
pub fn with_package(files: [(Str, Str)], scene: fn()) {
  with_tool(() => {
    for (name, code) in files { scenarios.write_file("given/{name}", code) }
    scene()
  })
}

// Runs the command on a package with these files, and expects this output and no complaint.
fn expect_output(files: [(Str, Str)], arguments: Str, exit_code: u8, stdout: Str) {
  with_package(files, () => {
    expect run_command("given {arguments}") == CommandResult { exit_code, stdout }
  })
}

pub fn expect_plan(files: [(Str, Str)], arguments: Str, listing: Str) {
  expect_output(files, arguments, 0, listing)
}

pub fn expect_refusal(files: [(Str, Str)], arguments: Str, explanation: Str) {
  expect_output(files, arguments, 1, explanation)
}

// How the command ends if its arguments or its source are bad.
pub fn complaint(message: Str) -> CommandResult {
  CommandResult { exit_code: 2, stderr: "untangle: {message}\n" }
}

test "each package is listed with its imports, its contents and the names to make public"
    with scenarios {
  shop = """
    package shop
    type Invoice struct\{ due int }
    var Latest = Invoice\{limit}
    const limit = 9
    """
  files: List<(Str, Str)> = [
    ("a.go", shop),
    ("a_test.go", "package shop\n"),
    (".#a.go", "not Go"),
    ("_draft.go", "not Go"),
    ("notes.txt", "not Go"),
    ("folder.go/b.go", "not in the package"),
  ]
  listing = """
    package billing
      type Invoice (a.go:2, pinned)
      make public: Invoice.due (a.go:2), for web

    package web
      imports billing
      var Latest (a.go:3, pinned)
      const limit (a.go:4)

    Divided the 3 declarations of shop into 2 packages.
    1 private name must become public.
    Once public, these fields are seen by JSON and other encoders: Invoice.due
    Left out, as tests or not built on this system: a_test.go

    """
  expect_plan(files, "web=Latest billing=Invoice", listing)
}

test "a name that several packages need lists each of them once" with scenarios {
  rates = """
    package rates
    var rate int
    var Page = rate
    var Feed = rate
    var Bill = Page + rate
    var Mail = Feed
    """
  listing = """
    package core
      var rate (a.go:2, pinned)
      make public: rate (a.go:2), for billing, web

    package web
      imports core
      var Page (a.go:3, pinned)
      var Feed (a.go:4, pinned)

    package billing
      imports core, web
      var Bill (a.go:5, pinned)

    package mail
      imports web
      var Mail (a.go:6, pinned)

    Divided the 5 declarations of rates into 4 packages.
    1 private name must become public.

    """
  expect_plan([("a.go", rates)], "web=Page,Feed billing=Bill core=rate mail=Mail", listing)
}

test "neither a file's name nor a line comment can forge part of the plan" with scenarios {
  with_package(
    [("a\npackage b.go", "package p\n//line other.go:70\nvar A int\nvar B int\n")],
    () => {
      expect run_command("given x=A y=B").stdout.lines()[..3]
        == ["package x", "  var A (a\u{FFFD}package b.go:3, pinned)", ""]
    },
  )
}

test "a field that becomes public gets a warning, and a method doesn't" with scenarios {
  card = """
    package shop

    type Card struct \{
      Holder string
      number string
      code   string
    }

    func (c Card) valid() bool \{ return c.code != "" }

    func Mask(c Card) string \{
      if !c.valid() \{
        return ""
      }
      return c.number[:4]
    }
    """
  listing = """
    package billing
      type Card (card.go:3, pinned)
      method Card.valid (card.go:9)
      make public: Card.number (card.go:5), for web
      make public: Card.valid (card.go:9), for web

    package web
      imports billing
      func Mask (card.go:11, pinned)

    Divided the 3 declarations of shop into 2 packages.
    2 private names must become public.
    Once public, these fields are seen by JSON and other encoders: Card.number
    Left out, as tests or not built on this system: card_test.go

    """
  expect_plan(
    [("card.go", card), ("card_test.go", "package shop")],
    "billing=Card web=Mask",
    listing,
  )
}

test "fields come in the order of the make-public lines, and an embedded one at its type's"
    with scenarios {
  code = """
    package shop
    type Form struct\{ number int `json:"-"` }
    func Show(f Form, a Account) []any \{ return []any\{Card(f), token(""), a.limit} }
    type Card struct\{ number int }
    type Account struct\{ token; limit int }
    type token string
    """
  listing = """
    package billing
      type Card (a.go:4, pinned)
      type Account (a.go:5, pinned)
      type token (a.go:6)
      make public: Card.number (a.go:4), for web
      make public: Account.limit (a.go:5), for web
      make public: token (a.go:6), for web

    package web
      imports billing
      type Form (a.go:2, pinned)
      func Show (a.go:3, pinned)
      make public: Form.number (a.go:2), for billing

    Divided the 5 declarations of shop into 2 packages.
    4 private names must become public.
    Once public, these fields are seen by JSON and other encoders: Card.number, Account.limit, Account.token, Form.number

    """
  expect_plan([("a.go", code)], "web=Form,Show billing=Card,Account", listing)
}

test "a literal without keys exposes every private field, even an embedded one" with scenarios {
  shop = """
    package shop

    type token string

    type Account struct \{
      token
      limit int
      Name  string
    }

    var Guest = Account\{"", 0, "guest"}
    """
  listing = """
    package billing
      type token (a.go:3)
      type Account (a.go:5, pinned)
      make public: token (a.go:3), for web
      make public: Account.limit (a.go:7), for web

    package web
      imports billing
      var Guest (a.go:11, pinned)

    Divided the 3 declarations of shop into 2 packages.
    2 private names must become public.
    Once public, these fields are seen by JSON and other encoders: Account.token, Account.limit

    """
  expect_plan([("a.go", shop)], "billing=Account web=Guest", listing)
}

test "a plan ends with the fields, the blank imports that were read and the files that weren't"
    with scenarios {
  files = [
    ("b.go", `package shop; import (u "unsafe"; _ "unsafe"); var Size = u.Sizeof(Card{}.number)`),
    ("a.go", `package shop; import _ "unsafe"; type Card struct{ number int }`),
    ("a_test.go", `package shop; import _ "embed"`),
    ("a.s", "not Go"),
  ]
  listing = """
    package billing
      type Card (a.go:1, pinned)
      make public: Card.number (a.go:1), for web

    package web
      imports billing
      var Size (b.go:1, pinned)

    Divided the 2 declarations of shop into 2 packages.
    1 private name must become public.
    Once public, these fields are seen by JSON and other encoders: Card.number
    Not placed, as imported only for their effects: unsafe (a.go:1), unsafe (b.go:1)
    Left out, as tests or not built on this system: a_test.go

    """
  expect_plan(files, "billing=Card web=Size", listing)
}

test "code that has no use for a lower package goes to the one that's listed last" with scenarios {
  shop = """
    package shop

    func Serve() int \{ return limit }

    const limit = 5

    func Charge() int \{ return 2 }

    func Checkout() int \{ return Charge() + limit }

    func Banner() string \{ return "shop" }
    """
  listing = """
    package billing
      func Charge (shop.go:7, pinned)

    package web
      imports billing
      func Serve (shop.go:3, pinned)
      const limit (shop.go:5)
      func Checkout (shop.go:9)
      func Banner (shop.go:11)

    Divided the 5 declarations of shop into 2 packages.
    0 private names must become public.

    """
  expect_plan([("shop.go", shop)], "web=Serve billing=Charge", listing)
}

test "a package that's named later goes lower if that hides a name" with scenarios {
  shop = """
    package shop

    func Charge(n int) int \{ return Gross(n) }

    func Gross(n int) int \{ return n + n*rate/100 }

    func Vat(n int) int \{ return n * rate / 100 }

    const rate = 20
    """
  listing = """
    package tax
      func Gross (a.go:5)
      func Vat (a.go:7, pinned)
      const rate (a.go:9)

    package billing
      imports tax
      func Charge (a.go:3, pinned)

    Divided the 4 declarations of shop into 2 packages.
    0 private names must become public.

    """
  expect_plan([("a.go", shop)], "billing=Charge tax=Vat", listing)
}

test "a type and the users of its field rise together, as far as a pin that needs them"
    with scenarios {
  shop = """
    package shop

    type Cents int

    func Charge(n int) Cents \{ return Cents(n) }

    type Cart struct\{ items int }

    func (c Cart) Count() int \{ return c.items }

    func Clear(c *Cart) \{ c.items = 0 }

    func Order(c Cart) \{ Charge(c.Count()) }

    func Serve(c Cart) \{ Order(c); Clear(&c) }
    """
  listing = """
    package money
      type Cents (shop.go:3, pinned)

    package billing
      imports money
      func Charge (shop.go:5, pinned)

    package orders
      imports billing
      type Cart (shop.go:7)
      method Cart.Count (shop.go:9)
      func Clear (shop.go:11)
      func Order (shop.go:13, pinned)

    package web
      imports orders
      func Serve (shop.go:15, pinned)

    Divided the 7 declarations of shop into 4 packages.
    0 private names must become public.

    """
  expect_plan([("shop.go", shop)], "money=Cents billing=Charge orders=Order web=Serve", listing)
}

// A package whose billing code is mostly in one file.
fn filed_shop() -> List<(Str, Str)> {
  billing = """
    package shop

    type Invoice struct\{ Total int }

    func (i Invoice) Due() int \{ return i.Total + fee }

    func NewInvoice() Invoice \{ return Invoice\{} }

    const fee = 2

    func Receipt(i Invoice) int \{ return i.Total - fee }
    """
  [
    ("billing.go", billing),
    ("old_billing.go", "package shop\n\nfunc Legacy() int \{ return 0 }\n"),
    ("web.go", "package shop\n\nfunc Serve() int \{ return Receipt(NewInvoice()) }\n"),
  ]
}

test "a file pins all that it declares" with scenarios {
  listing = """
    package billing
      type Invoice (billing.go:3, pinned)
      method Invoice.Due (billing.go:5, pinned)
      func NewInvoice (billing.go:7, pinned)
      const fee (billing.go:9, pinned)
      func Receipt (billing.go:11, pinned)

    package web
      imports billing
      func Legacy (old_billing.go:3)
      func Serve (web.go:3, pinned)

    Divided the 7 declarations of shop into 2 packages.
    0 private names must become public.

    """
  expect_plan(filed_shop(), "billing=billing.go web=Serve", listing)
}

test "a name makes an exception to a file that's pinned after it" with scenarios {
  listing = """
    package billing
      type Invoice (billing.go:3, pinned)
      method Invoice.Due (billing.go:5, pinned)
      func NewInvoice (billing.go:7, pinned)
      const fee (billing.go:9, pinned)
      make public: fee (billing.go:9), for web

    package web
      imports billing
      func Receipt (billing.go:11, pinned)
      func Legacy (old_billing.go:3)
      func Serve (web.go:3, pinned)

    Divided the 7 declarations of shop into 2 packages.
    1 private name must become public.

    """
  expect_plan(filed_shop(), "web=Receipt,web.go billing=billing.go,NewInvoice,billing.go", listing)
}

test "a pinned file is shared, apart from an exception by place" with scenarios {
  billing = """
    package shop

    func Charge(n int) int \{ return n + Tax(n) + fee }

    const fee = 2
    """
  tax = """
    package shop

    var Rate int

    func Tax(n int) int \{ return n * Rate / 100 }

    func init() \{ Rate = 20 }
    """
  web = """
    package shop

    func Serve() int \{ return Charge(1) }

    func Refund(n int) int \{ return n - fee }
    """
  listing = """
    package billing
      func Charge (billing.go:3, pinned)
      const fee (billing.go:5, pinned)
      var Rate (tax.go:3, pinned)
      func Tax (tax.go:5, pinned)
      func Refund (web.go:5, extra)

    package web
      imports billing
      func init (tax.go:7, pinned)
      func Serve (web.go:3, pinned)
      check start-up: init (tax.go:7) may set Rate, but billing starts without it

    Divided the 7 declarations of shop into 2 packages.
    Shared in billing: 5 declarations, 1 extra.
    0 private names must become public.

    """
  expect_plan(
    [("billing.go", billing), ("tax.go", tax), ("web.go", web)],
    "--share billing billing=billing.go,tax.go web=Serve,tax.go:7",
    listing,
  )
}

test "a file's pins count in the references to cut" with scenarios {
  billing = """
    package shop

    func Charge(n int) int \{ return n }

    func Receipt() string \{ return page("Paid") }
    """
  web = """
    package shop

    func Serve() int \{ return Charge(1) }

    func page(title string) string \{ return title }
    """
  explanation = """
    The pins can't be honored, as shared code needs the rest: 1 reference to cut

    cut Receipt -> page (billing.go:5), because
      Receipt is pinned to billing
      Receipt refers to page (billing.go:5)
      page is pinned to web

    """
  expect_refusal(
    [("billing.go", billing), ("web.go", web)],
    "--share billing billing=billing.go web=web.go",
    explanation,
  )
}

test "a command's main function stays in main when its file is pinned" with scenarios {
  billing = """
    package main

    func Charge(n int) int \{ return n }
    """
  command = """
    package main

    func main() \{ run() }

    func run() \{ Charge(1) }

    const Version = 3
    """
  listing = """
    package billing
      func Charge (billing.go:3, pinned)

    package app
      imports billing
      func run (main.go:5, pinned)
      const Version (main.go:7, pinned)
      make public: run (main.go:5), for main

    package main
      imports app
      func main (main.go:3, pinned)

    Divided the 4 declarations of main into 3 packages.
    1 private name must become public.

    """
  expect_plan(
    [("billing.go", billing), ("main.go", command)],
    "app=main.go billing=Charge",
    listing,
  )
}

test "a type that's an exception leaves its method pinned with the file" with scenarios {
  explanation = """
    The pins can't be honored, as they force a circle: billing -> web -> billing

    billing depends on web, because
      Invoice.Due is pinned to billing
      Invoice.Due refers to Invoice (billing.go:3)
      Invoice is pinned to web

    web depends on billing, because
      Invoice is pinned to web
      Invoice is bound to Invoice.Due (billing.go:3), as a method stays with its type
      Invoice.Due is pinned to billing

    """
  billing = "package shop\ntype Invoice int\nfunc (Invoice) Due() \{}\n"
  expect_refusal([("billing.go", billing)], "billing=billing.go web=Invoice", explanation)
}

test "a bad pin of a file is refused, by the file's name or the package's" with scenarios {
  with_package(filed_shop(), () => {
    expect run_command("given billing=Invoice,web.go web=Serve,web.go")
      == complaint("web.go is pinned to both billing and web")
    expect run_command("given billing=billing.go archive=old_billing.go web=Serve,Legacy")
      == complaint("archive is left with no pin, as all of its pins are outranked")

    for name in ["billing_test.go", "_draft.go", ".draft.go"] {
      sample = "package shop\n\nfunc sample() Invoice \{ return NewInvoice() }\n"
      scenarios.write_file("given/{name}", sample)
      expect run_command("given billing=billing.go,{name} web=Serve") == complaint(
        "can't pin \"{name}\", as it's missing, left out or ignored, or declares nothing"
      )
    }
  })
}

// The first line of its const group uses the top-level `unit`, and the second the local one.
fn sizes_file() -> (Str, Str) {
  code = """
    package shop

    const unit = 512

    func Sizes() (int, int) \{
      const (
        unit = unit << iota
        double
      )
      return unit, double
    }

    func Top() \{ Sizes() }
    """
  ("a.go", code)
}

test "a local constant doesn't hide a circle through the one that it's named like" with scenarios {
  explanation = """
    The pins can't be honored, as they force a circle: low -> high -> low

    low depends on high, because
      Sizes is pinned to low
      Sizes refers to unit (a.go:7)
      unit is pinned to high

    high depends on low, because
      Top is pinned to high
      Top refers to Sizes (a.go:13)
      Sizes is pinned to low

    """
  expect_refusal([sizes_file()], "low=Sizes high=Top,unit", explanation)
}

test "a shared package gets what a local constant uses, but not what one only hides"
    with scenarios {
  steps = """
    package shop

    const step = 9

    func Steps() (int, int) \{
      const (
        step = 1 << iota
        next = step + iota
        last
      )
      return next, last
    }
    """
  listing = """
    package low
      const unit (a.go:3)
      func Sizes (a.go:5, pinned)
      func Steps (b.go:5, pinned)

    package high
      imports low
      func Top (a.go:13, pinned)
      const step (b.go:3)

    Divided the 5 declarations of shop into 2 packages.
    Shared in low: 3 declarations, 0 extra.
    0 private names must become public.

    """
  expect_plan([sizes_file(), ("b.go", steps)], "--share low low=Sizes,Steps high=Top", listing)
}

test "what a local constant uses is imported and made public, though they share a name"
    with scenarios {
  listing = """
    package low
      const unit (a.go:3, pinned)
      make public: unit (a.go:3), for high

    package high
      imports low
      func Sizes (a.go:5, pinned)
      func Top (a.go:13)

    Divided the 3 declarations of shop into 2 packages.
    1 private name must become public.

    """
  expect_plan([sizes_file()], "low=unit high=Sizes", listing)
}

test "methods that have to match are each made public for all who use either" with scenarios {
  shop = """
    package shop

    type Payer interface\{ pay() }

    type Card struct\{ Backup Payer }

    func (Card) pay() \{}

    func Checkout(c Card) \{ c.Backup.pay() }
    """
  listing = """
    package billing
      type Payer (a.go:3, pinned)
      make public: Payer.pay (a.go:3), for cards, web

    package cards
      imports billing
      type Card (a.go:5, pinned)
      method Card.pay (a.go:7)
      make public: Card.pay (a.go:7), for billing, web

    package web
      imports cards
      func Checkout (a.go:9, pinned)

    Divided the 4 declarations of shop into 3 packages.
    2 private names must become public.

    """
  expect_plan([("a.go", shop)], "billing=Payer cards=Card web=Checkout", listing)
}

test "a hidden method is exposed with what hides it, wherever the interface lands" with scenarios {
  code = """
    package shop

    type Door int

    func (Door) open() \{}

    type Opener interface\{ open(); shut() }

    type Wall struct\{ Door; open bool }

    func (Wall) shut() \{}
    """
  listing = """
    package low
      type Door (a.go:3, pinned)
      method Door.open (a.go:5)
      make public: Door.open (a.go:5), for high

    package high
      imports low
      type Opener (a.go:7, pinned)
      type Wall (a.go:9, pinned)
      method Wall.shut (a.go:11)
      make public: Wall.open (a.go:9), for low

    Divided the 5 declarations of shop into 2 packages.
    2 private names must become public.
    Once public, these fields are seen by JSON and other encoders: Wall.open

    """
  expect_plan([("a.go", code)], "low=Door high=Wall,Opener", listing)
}

// `exposed` is none for a refusal.
data DrawnRun { problem: Problem, printed: Text, exposed: Int? }

fn write_drawn(seed: u32, size: Size) -> drawing.Drawing {
  drawn = drawing.draw(seed, size)
  for file in drawn.files {
    scenarios.write_file("drawn{seed}/{file.name}", file.contents)
  }

  drawn
}

fn run_drawn(seed: u32, size: Size, package_count: Size, shares: Bool = false) -> DrawnRun {
  (pinned, pins) = write_drawn(seed, size).pin(seed, package_count)
  run_pinned(seed, pinned, pins, shares)
}

// Runs the command on a drawn package, and checks every line that it prints.
fn run_pinned(seed: u32, pinned: Problem, pins: Str, shares: Bool) -> DrawnRun {
  problem = if shares { model.with_sharing(pinned, seed) } else { pinned }
  options = problem.shared.map(package => "--share {problem.packages[package]} ").join("")
  ran = run_command("{options}drawn{seed} {pins}")
  expect ran.stderr == ""
  if ran.exit_code == 0 {
    exposed = printout.check_plan(problem, ran.stdout)
    return DrawnRun { problem, printed: ran.stdout, exposed }
  }

  expect ran.exit_code == 1
  printout.check_refusal(problem, ran.stdout)
  if shares and not ran.stdout.contains("to cut\n") {
    expect ran == run_command("drawn{seed} {pins}")
  }

  DrawnRun { problem, printed: ran.stdout, exposed: none }
}

test "a drawn package is divided in two as well as it can be, or truly refused" (seed: u32)
    with scenarios {
  with_tool(() => {
    ran = run_drawn(seed, 12, 2)
    expect ran.exposed == model.least_exposure(ran.problem)
  })
}

test "a drawn package is truly divided in more, or truly refused" (seed: u32) with scenarios {
  with_tool(() => { _ = run_drawn(seed, each(12, 60), each(3, 5)) })
}

test "drawn packages reach every kind of line" with scenarios {
  with_tool(() => {
    runs = List.filled_by(400, seed => run_drawn(u32(seed), 24, 4))
    expect runs.count(ran => ran.exposed is not none) >= 200

    lines = runs.flat_map(ran => ran.printed.lines().map(line => copy line))
    expect lines.count(line => line.cut_text(", for ").1?.contains(", ") else false) >= 40
    for code in ["init", "_"] {
      warnings = lines.filter(line => line.starts_with("  check start-up: {code} "))
      expect warnings.count(line => line.contains(" may set ")) >= 10
      expect warnings.count(line => line.contains(" never runs ")) >= 10
    }

    for phrase in ["force a circle", "can import main", "its type", "one list", "const group"] {
      expect lines.any(line => line.contains(phrase))
    }
  })
}

test "one of two drawn packages is shared as well as it can be, or truly refused" (seed: u32)
    with scenarios {
  with_tool(() => {
    ran = run_drawn(seed, 12, 2, shares: true)
    expect ran.exposed == model.least_exposure(ran.problem)
  })
}

test "some of several drawn packages are truly shared, or truly refused" (seed: u32)
    with scenarios {
  with_tool(() => { _ = run_drawn(seed, each(12, 60), each(3, 5), shares: true) })
}

test "drawn packages that are shared reach every kind of answer" with scenarios {
  with_tool(() => {
    runs = List.filled_by(400, seed => run_drawn(u32(seed), 24, 4, shares: true))
    phrases = [", 0 extra.", ", extra)", "start-up", "1 reference to", "references to", "a circle"]
    for phrase in phrases { expect runs.count(ran => ran.printed.contains(phrase)) >= 10 }
  })
}

test "drawn files are pinned whole but for their exceptions, in any order" with scenarios {
  shares = each(false, true)
  with_tool(() => {
    var planned = 0, refused = 0, bad = 0
    for seed in 0..400 {
      (wanted, pins) = write_drawn(u32(seed), 12).pin_files(u32(seed))
      pinned = wanted else {
        ran = run_command("drawn{seed} {pins}")
        expect ran.exit_code == 2 and ran.stdout == ""
        bad += 1
        continue
      }

      ran = run_pinned(u32(seed), pinned, pins, shares)
      expect ran.exposed == model.least_exposure(ran.problem)
      if ran.exposed is none { refused += 1 } else { planned += 1 }
    }

    expect planned >= 40 and refused >= 40 and bad >= 40
  })
}
