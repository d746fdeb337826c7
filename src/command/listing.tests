// What a plan lists: packages, the names to make public, and the lines at its end.
import server/scenarios { run_command }
import ../main { expect_plan, with_package }

test "each package is listed with its imports, its contents and the names to make public"
    with scenarios {
  shop = """
    package shop
    type Invoice struct\{ due int }
    var Latest = Invoice\{limit}
    const limit = 9
    """
  files: List<(Str, Str)> = [
    ("a.go", shop),
    ("a_test.go", "package shop\n"),
    (".#a.go", "not Go"),
    ("_draft.go", "not Go"),
    ("notes.txt", "not Go"),
    ("folder.go/b.go", "not in the package"),
  ]
  listing = """
    package billing
      type Invoice (a.go:2, pinned)
      make public: Invoice.due (a.go:2), for web

    package web
      imports billing
      var Latest (a.go:3, pinned)
      const limit (a.go:4)

    Divided the 3 declarations of shop into 2 packages.
    1 private name must become public.
    Once public, these fields are seen by JSON and other encoders: Invoice.due
    Left out, as tests or not built on this system: a_test.go

    """
  expect_plan(files, "web=Latest billing=Invoice", listing)
}

test "a name that several packages need lists each of them once" with scenarios {
  rates = """
    package rates
    var rate int
    var Page = rate
    var Feed = rate
    var Bill = Page + rate
    var Mail = Feed
    """
  listing = """
    package core
      var rate (a.go:2, pinned)
      make public: rate (a.go:2), for billing, web

    package web
      imports core
      var Page (a.go:3, pinned)
      var Feed (a.go:4, pinned)

    package billing
      imports core, web
      var Bill (a.go:5, pinned)

    package mail
      imports web
      var Mail (a.go:6, pinned)

    Divided the 5 declarations of rates into 4 packages.
    1 private name must become public.

    """
  expect_plan([("a.go", rates)], "web=Page,Feed billing=Bill core=rate mail=Mail", listing)
}

test "methods that have to match are each made public for all who use either" with scenarios {
  shop = """
    package shop

    type Payer interface\{ pay() }

    type Card struct\{ Backup Payer }

    func (Card) pay() \{}

    func Checkout(c Card) \{ c.Backup.pay() }
    """
  listing = """
    package billing
      type Payer (a.go:3, pinned)
      make public: Payer.pay (a.go:3), for cards, web

    package cards
      imports billing
      type Card (a.go:5, pinned)
      method Card.pay (a.go:7)
      make public: Card.pay (a.go:7), for billing, web

    package web
      imports cards
      func Checkout (a.go:9, pinned)

    Divided the 4 declarations of shop into 3 packages.
    2 private names must become public.

    """
  expect_plan([("a.go", shop)], "billing=Payer cards=Card web=Checkout", listing)
}

test "a hidden method is exposed with what hides it, wherever the interface lands" with scenarios {
  code = """
    package shop

    type Door int

    func (Door) open() \{}

    type Opener interface\{ open(); shut() }

    type Wall struct\{ Door; open bool }

    func (Wall) shut() \{}
    """
  listing = """
    package low
      type Door (a.go:3, pinned)
      method Door.open (a.go:5)
      make public: Door.open (a.go:5), for high

    package high
      imports low
      type Opener (a.go:7, pinned)
      type Wall (a.go:9, pinned)
      method Wall.shut (a.go:11)
      make public: Wall.open (a.go:9), for low

    Divided the 5 declarations of shop into 2 packages.
    2 private names must become public.
    Once public, these fields are seen by JSON and other encoders: Wall.open

    """
  expect_plan([("a.go", code)], "low=Door high=Wall,Opener", listing)
}

test "a field that becomes public gets a warning, and a method doesn't" with scenarios {
  card = """
    package shop

    type Card struct \{
      Holder string
      number string
      code   string
    }

    func (c Card) valid() bool \{ return c.code != "" }

    func Mask(c Card) string \{
      if !c.valid() \{
        return ""
      }
      return c.number[:4]
    }
    """
  listing = """
    package billing
      type Card (card.go:3, pinned)
      method Card.valid (card.go:9)
      make public: Card.number (card.go:5), for web
      make public: Card.valid (card.go:9), for web

    package web
      imports billing
      func Mask (card.go:11, pinned)

    Divided the 3 declarations of shop into 2 packages.
    2 private names must become public.
    Once public, these fields are seen by JSON and other encoders: Card.number
    Left out, as tests or not built on this system: card_test.go

    """
  expect_plan(
    [("card.go", card), ("card_test.go", "package shop")],
    "billing=Card web=Mask",
    listing,
  )
}

test "fields come in the order of the make-public lines, and an embedded one at its type's"
    with scenarios {
  code = """
    package shop
    type Form struct\{ number int `json:"-"` }
    func Show(f Form, a Account) []any \{ return []any\{Card(f), token(""), a.limit} }
    type Card struct\{ number int }
    type Account struct\{ token; limit int }
    type token string
    """
  listing = """
    package billing
      type Card (a.go:4, pinned)
      type Account (a.go:5, pinned)
      type token (a.go:6)
      make public: Card.number (a.go:4), for web
      make public: Account.limit (a.go:5), for web
      make public: token (a.go:6), for web

    package web
      imports billing
      type Form (a.go:2, pinned)
      func Show (a.go:3, pinned)
      make public: Form.number (a.go:2), for billing

    Divided the 5 declarations of shop into 2 packages.
    4 private names must become public.
    Once public, these fields are seen by JSON and other encoders: Card.number, Account.limit, Account.token, Form.number

    """
  expect_plan([("a.go", code)], "web=Form,Show billing=Card,Account", listing)
}

test "a literal without keys exposes every private field, even an embedded one" with scenarios {
  shop = """
    package shop

    type token string

    type Account struct \{
      token
      limit int
      Name  string
    }

    var Guest = Account\{"", 0, "guest"}
    """
  listing = """
    package billing
      type token (a.go:3)
      type Account (a.go:5, pinned)
      make public: token (a.go:3), for web
      make public: Account.limit (a.go:7), for web

    package web
      imports billing
      var Guest (a.go:11, pinned)

    Divided the 3 declarations of shop into 2 packages.
    2 private names must become public.
    Once public, these fields are seen by JSON and other encoders: Account.token, Account.limit

    """
  expect_plan([("a.go", shop)], "billing=Account web=Guest", listing)
}

test "a plan ends with the fields, the blank imports that were read and the files that weren't"
    with scenarios {
  files = [
    ("b.go", `package shop; import (u "unsafe"; _ "unsafe"); var Size = u.Sizeof(Card{}.number)`),
    ("a.go", `package shop; import _ "unsafe"; type Card struct{ number int }`),
    ("a_test.go", `package shop; import _ "embed"`),
    ("a.s", "not Go"),
  ]
  listing = """
    package billing
      type Card (a.go:1, pinned)
      make public: Card.number (a.go:1), for web

    package web
      imports billing
      var Size (b.go:1, pinned)

    Divided the 2 declarations of shop into 2 packages.
    1 private name must become public.
    Once public, these fields are seen by JSON and other encoders: Card.number
    Not placed, as imported only for their effects: unsafe (a.go:1), unsafe (b.go:1)
    Left out, as tests or not built on this system: a_test.go

    """
  expect_plan(files, "billing=Card web=Size", listing)
}

test "neither a file's name nor a line comment can forge part of the plan" with scenarios {
  with_package(
    [("a\npackage b.go", "package p\n//line other.go:70\nvar A int\nvar B int\n")],
    () => {
      expect run_command("given x=A y=B").stdout.lines()[..3]
        == ["package x", "  var A (a\u{FFFD}package b.go:3, pinned)", ""]
    },
  )
}
