// Ways to run the real main, with the real Go code, on a simulated machine. The tests that use them
// are in command/, with a file for each subject.
import server/scenarios { CommandResult, run_command }
import ./drawing
import ./model
import ./printout

// Runs the scene on a machine that has the command, and an empty disk.
pub fn with_tool(scene: fn()) { scenarios.run(main, autostart: false, scene) }

// The same, with a package of these files in the folder `given`.
pub fn with_package(files: [(Str, Str)], scene: fn()) {
  with_tool(() => {
    for (name, code) in files { scenarios.write_file("given/{name}", code) }
    scene()
  })
}

// Runs the command on a package with these files, and expects this output and no complaint.
fn expect_output(files: [(Str, Str)], arguments: Str, exit_code: u8, stdout: Str) {
  with_package(files, () => {
    expect run_command("given {arguments}") == CommandResult { exit_code, stdout }
  })
}

pub fn expect_plan(files: [(Str, Str)], arguments: Str, listing: Str) {
  expect_output(files, arguments, 0, listing)
}

pub fn expect_refusal(files: [(Str, Str)], arguments: Str, explanation: Str) {
  expect_output(files, arguments, 1, explanation)
}

// How the command ends if its arguments or its source are bad.
pub fn complaint(message: Str) -> CommandResult {
  CommandResult { exit_code: 2, stderr: "untangle: {message}\n" }
}

test "each package is listed with its imports, its contents and the names to make public"
    with scenarios {
  shop = """
    package shop
    type Invoice struct\{ due int }
    var Latest = Invoice\{limit}
    const limit = 9
    """
  files: List<(Str, Str)> = [
    ("a.go", shop),
    ("a_test.go", "package shop\n"),
    (".#a.go", "not Go"),
    ("_draft.go", "not Go"),
    ("notes.txt", "not Go"),
    ("folder.go/b.go", "not in the package"),
  ]
  listing = """
    package billing
      type Invoice (a.go:2, pinned)
      make public: Invoice.due (a.go:2), for web

    package web
      imports billing
      var Latest (a.go:3, pinned)
      const limit (a.go:4)

    Divided the 3 declarations of shop into 2 packages.
    1 private name must become public.
    Once public, these fields are seen by JSON and other encoders: Invoice.due
    Left out, as tests or not built on this system: a_test.go

    """
  expect_plan(files, "web=Latest billing=Invoice", listing)
}

test "a name that several packages need lists each of them once" with scenarios {
  rates = """
    package rates
    var rate int
    var Page = rate
    var Feed = rate
    var Bill = Page + rate
    var Mail = Feed
    """
  listing = """
    package core
      var rate (a.go:2, pinned)
      make public: rate (a.go:2), for billing, web

    package web
      imports core
      var Page (a.go:3, pinned)
      var Feed (a.go:4, pinned)

    package billing
      imports core, web
      var Bill (a.go:5, pinned)

    package mail
      imports web
      var Mail (a.go:6, pinned)

    Divided the 5 declarations of rates into 4 packages.
    1 private name must become public.

    """
  expect_plan([("a.go", rates)], "web=Page,Feed billing=Bill core=rate mail=Mail", listing)
}

test "neither a file's name nor a line comment can forge part of the plan" with scenarios {
  with_package(
    [("a\npackage b.go", "package p\n//line other.go:70\nvar A int\nvar B int\n")],
    () => {
      expect run_command("given x=A y=B").stdout.lines()[..3]
        == ["package x", "  var A (a\u{FFFD}package b.go:3, pinned)", ""]
    },
  )
}

test "a field that becomes public gets a warning, and a method doesn't" with scenarios {
  card = """
    package shop

    type Card struct \{
      Holder string
      number string
      code   string
    }

    func (c Card) valid() bool \{ return c.code != "" }

    func Mask(c Card) string \{
      if !c.valid() \{
        return ""
      }
      return c.number[:4]
    }
    """
  listing = """
    package billing
      type Card (card.go:3, pinned)
      method Card.valid (card.go:9)
      make public: Card.number (card.go:5), for web
      make public: Card.valid (card.go:9), for web

    package web
      imports billing
      func Mask (card.go:11, pinned)

    Divided the 3 declarations of shop into 2 packages.
    2 private names must become public.
    Once public, these fields are seen by JSON and other encoders: Card.number
    Left out, as tests or not built on this system: card_test.go

    """
  expect_plan(
    [("card.go", card), ("card_test.go", "package shop")],
    "billing=Card web=Mask",
    listing,
  )
}

test "fields come in the order of the make-public lines, and an embedded one at its type's"
    with scenarios {
  code = """
    package shop
    type Form struct\{ number int `json:"-"` }
    func Show(f Form, a Account) []any \{ return []any\{Card(f), token(""), a.limit} }
    type Card struct\{ number int }
    type Account struct\{ token; limit int }
    type token string
    """
  listing = """
    package billing
      type Card (a.go:4, pinned)
      type Account (a.go:5, pinned)
      type token (a.go:6)
      make public: Card.number (a.go:4), for web
      make public: Account.limit (a.go:5), for web
      make public: token (a.go:6), for web

    package web
      imports billing
      type Form (a.go:2, pinned)
      func Show (a.go:3, pinned)
      make public: Form.number (a.go:2), for billing

    Divided the 5 declarations of shop into 2 packages.
    4 private names must become public.
    Once public, these fields are seen by JSON and other encoders: Card.number, Account.limit, Account.token, Form.number

    """
  expect_plan([("a.go", code)], "web=Form,Show billing=Card,Account", listing)
}

test "a literal without keys exposes every private field, even an embedded one" with scenarios {
  shop = """
    package shop

    type token string

    type Account struct \{
      token
      limit int
      Name  string
    }

    var Guest = Account\{"", 0, "guest"}
    """
  listing = """
    package billing
      type token (a.go:3)
      type Account (a.go:5, pinned)
      make public: token (a.go:3), for web
      make public: Account.limit (a.go:7), for web

    package web
      imports billing
      var Guest (a.go:11, pinned)

    Divided the 3 declarations of shop into 2 packages.
    2 private names must become public.
    Once public, these fields are seen by JSON and other encoders: Account.token, Account.limit

    """
  expect_plan([("a.go", shop)], "billing=Account web=Guest", listing)
}

test "a plan ends with the fields, the blank imports that were read and the files that weren't"
    with scenarios {
  files = [
    ("b.go", `package shop; import (u "unsafe"; _ "unsafe"); var Size = u.Sizeof(Card{}.number)`),
    ("a.go", `package shop; import _ "unsafe"; type Card struct{ number int }`),
    ("a_test.go", `package shop; import _ "embed"`),
    ("a.s", "not Go"),
  ]
  listing = """
    package billing
      type Card (a.go:1, pinned)
      make public: Card.number (a.go:1), for web

    package web
      imports billing
      var Size (b.go:1, pinned)

    Divided the 2 declarations of shop into 2 packages.
    1 private name must become public.
    Once public, these fields are seen by JSON and other encoders: Card.number
    Not placed, as imported only for their effects: unsafe (a.go:1), unsafe (b.go:1)
    Left out, as tests or not built on this system: a_test.go

    """
  expect_plan(files, "billing=Card web=Size", listing)
}

test "code that has no use for a lower package goes to the one that's listed last" with scenarios {
  shop = """
    package shop

    func Serve() int \{ return limit }

    const limit = 5

    func Charge() int \{ return 2 }

    func Checkout() int \{ return Charge() + limit }

    func Banner() string \{ return "shop" }
    """
  listing = """
    package billing
      func Charge (shop.go:7, pinned)

    package web
      imports billing
      func Serve (shop.go:3, pinned)
      const limit (shop.go:5)
      func Checkout (shop.go:9)
      func Banner (shop.go:11)

    Divided the 5 declarations of shop into 2 packages.
    0 private names must become public.

    """
  expect_plan([("shop.go", shop)], "web=Serve billing=Charge", listing)
}

test "a package that's named later goes lower if that hides a name" with scenarios {
  shop = """
    package shop

    func Charge(n int) int \{ return Gross(n) }

    func Gross(n int) int \{ return n + n*rate/100 }

    func Vat(n int) int \{ return n * rate / 100 }

    const rate = 20
    """
  listing = """
    package tax
      func Gross (a.go:5)
      func Vat (a.go:7, pinned)
      const rate (a.go:9)

    package billing
      imports tax
      func Charge (a.go:3, pinned)

    Divided the 4 declarations of shop into 2 packages.
    0 private names must become public.

    """
  expect_plan([("a.go", shop)], "billing=Charge tax=Vat", listing)
}

test "a type and the users of its field rise together, as far as a pin that needs them"
    with scenarios {
  shop = """
    package shop

    type Cents int

    func Charge(n int) Cents \{ return Cents(n) }

    type Cart struct\{ items int }

    func (c Cart) Count() int \{ return c.items }

    func Clear(c *Cart) \{ c.items = 0 }

    func Order(c Cart) \{ Charge(c.Count()) }

    func Serve(c Cart) \{ Order(c); Clear(&c) }
    """
  listing = """
    package money
      type Cents (shop.go:3, pinned)

    package billing
      imports money
      func Charge (shop.go:5, pinned)

    package orders
      imports billing
      type Cart (shop.go:7)
      method Cart.Count (shop.go:9)
      func Clear (shop.go:11)
      func Order (shop.go:13, pinned)

    package web
      imports orders
      func Serve (shop.go:15, pinned)

    Divided the 7 declarations of shop into 4 packages.
    0 private names must become public.

    """
  expect_plan([("shop.go", shop)], "money=Cents billing=Charge orders=Order web=Serve", listing)
}

test "methods that have to match are each made public for all who use either" with scenarios {
  shop = """
    package shop

    type Payer interface\{ pay() }

    type Card struct\{ Backup Payer }

    func (Card) pay() \{}

    func Checkout(c Card) \{ c.Backup.pay() }
    """
  listing = """
    package billing
      type Payer (a.go:3, pinned)
      make public: Payer.pay (a.go:3), for cards, web

    package cards
      imports billing
      type Card (a.go:5, pinned)
      method Card.pay (a.go:7)
      make public: Card.pay (a.go:7), for billing, web

    package web
      imports cards
      func Checkout (a.go:9, pinned)

    Divided the 4 declarations of shop into 3 packages.
    2 private names must become public.

    """
  expect_plan([("a.go", shop)], "billing=Payer cards=Card web=Checkout", listing)
}

test "a hidden method is exposed with what hides it, wherever the interface lands" with scenarios {
  code = """
    package shop

    type Door int

    func (Door) open() \{}

    type Opener interface\{ open(); shut() }

    type Wall struct\{ Door; open bool }

    func (Wall) shut() \{}
    """
  listing = """
    package low
      type Door (a.go:3, pinned)
      method Door.open (a.go:5)
      make public: Door.open (a.go:5), for high

    package high
      imports low
      type Opener (a.go:7, pinned)
      type Wall (a.go:9, pinned)
      method Wall.shut (a.go:11)
      make public: Wall.open (a.go:9), for low

    Divided the 5 declarations of shop into 2 packages.
    2 private names must become public.
    Once public, these fields are seen by JSON and other encoders: Wall.open

    """
  expect_plan([("a.go", code)], "low=Door high=Wall,Opener", listing)
}

// `exposed` is none for a refusal.
data DrawnRun { problem: Problem, printed: Text, exposed: Int? }

fn write_drawn(seed: u32, size: Size) -> drawing.Drawing {
  drawn = drawing.draw(seed, size)
  for file in drawn.files {
    scenarios.write_file("drawn{seed}/{file.name}", file.contents)
  }

  drawn
}

fn run_drawn(seed: u32, size: Size, package_count: Size, shares: Bool = false) -> DrawnRun {
  (pinned, pins) = write_drawn(seed, size).pin(seed, package_count)
  run_pinned(seed, pinned, pins, shares)
}

// Runs the command on a drawn package, and checks every line that it prints.
fn run_pinned(seed: u32, pinned: Problem, pins: Str, shares: Bool) -> DrawnRun {
  problem = if shares { model.with_sharing(pinned, seed) } else { pinned }
  options = problem.shared.map(package => "--share {problem.packages[package]} ").join("")
  ran = run_command("{options}drawn{seed} {pins}")
  expect ran.stderr == ""
  if ran.exit_code == 0 {
    exposed = printout.check_plan(problem, ran.stdout)
    return DrawnRun { problem, printed: ran.stdout, exposed }
  }

  expect ran.exit_code == 1
  printout.check_refusal(problem, ran.stdout)
  if shares and not ran.stdout.contains("to cut\n") {
    expect ran == run_command("drawn{seed} {pins}")
  }

  DrawnRun { problem, printed: ran.stdout, exposed: none }
}

test "a drawn package is divided in two as well as it can be, or truly refused" (seed: u32)
    with scenarios {
  with_tool(() => {
    ran = run_drawn(seed, 12, 2)
    expect ran.exposed == model.least_exposure(ran.problem)
  })
}

test "a drawn package is truly divided in more, or truly refused" (seed: u32) with scenarios {
  with_tool(() => { _ = run_drawn(seed, each(12, 60), each(3, 5)) })
}

test "drawn packages reach every kind of line" with scenarios {
  with_tool(() => {
    runs = List.filled_by(400, seed => run_drawn(u32(seed), 24, 4))
    expect runs.count(ran => ran.exposed is not none) >= 200

    lines = runs.flat_map(ran => ran.printed.lines().map(line => copy line))
    expect lines.count(line => line.cut_text(", for ").1?.contains(", ") else false) >= 40
    for code in ["init", "_"] {
      warnings = lines.filter(line => line.starts_with("  check start-up: {code} "))
      expect warnings.count(line => line.contains(" may set ")) >= 10
      expect warnings.count(line => line.contains(" never runs ")) >= 10
    }

    for phrase in ["force a circle", "can import main", "its type", "one list", "const group"] {
      expect lines.any(line => line.contains(phrase))
    }
  })
}

test "one of two drawn packages is shared as well as it can be, or truly refused" (seed: u32)
    with scenarios {
  with_tool(() => {
    ran = run_drawn(seed, 12, 2, shares: true)
    expect ran.exposed == model.least_exposure(ran.problem)
  })
}

test "some of several drawn packages are truly shared, or truly refused" (seed: u32)
    with scenarios {
  with_tool(() => { _ = run_drawn(seed, each(12, 60), each(3, 5), shares: true) })
}

test "drawn packages that are shared reach every kind of answer" with scenarios {
  with_tool(() => {
    runs = List.filled_by(400, seed => run_drawn(u32(seed), 24, 4, shares: true))
    phrases = [", 0 extra.", ", extra)", "start-up", "1 reference to", "references to", "a circle"]
    for phrase in phrases { expect runs.count(ran => ran.printed.contains(phrase)) >= 10 }
  })
}

test "drawn files are pinned whole but for their exceptions, in any order" with scenarios {
  shares = each(false, true)
  with_tool(() => {
    var planned = 0, refused = 0, bad = 0
    for seed in 0..400 {
      (wanted, pins) = write_drawn(u32(seed), 12).pin_files(u32(seed))
      pinned = wanted else {
        ran = run_command("drawn{seed} {pins}")
        expect ran.exit_code == 2 and ran.stdout == ""
        bad += 1
        continue
      }

      ran = run_pinned(u32(seed), pinned, pins, shares)
      expect ran.exposed == model.least_exposure(ran.problem)
      if ran.exposed is none { refused += 1 } else { planned += 1 }
    }

    expect planned >= 40 and refused >= 40 and bad >= 40
  })
}
