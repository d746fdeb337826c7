// Ways to run the real main, with the real Go code, on a simulated machine. The tests that use them
// are in command/, with a file for each subject.
import server/scenarios { CommandResult, run_command }
import ./drawing
import ./model
import ./printout

// Runs the scene on a machine that has the command, and an empty disk.
pub fn with_tool(scene: fn()) { scenarios.run(main, autostart: false, scene) }

// The same, with a package of these files in the folder `given`.
pub fn with_package(files: [(Str, Str)], scene: fn()) {
  with_tool(() => {
    for (name, code) in files { scenarios.write_file("given/{name}", code) }
    scene()
  })
}

// Runs the command on a package with these files, and expects this output and no complaint.
fn expect_output(files: [(Str, Str)], arguments: Str, exit_code: u8, stdout: Str) {
  with_package(files, () => {
    expect run_command("given {arguments}") == CommandResult { exit_code, stdout }
  })
}

pub fn expect_plan(files: [(Str, Str)], arguments: Str, listing: Str) {
  expect_output(files, arguments, 0, listing)
}

pub fn expect_refusal(files: [(Str, Str)], arguments: Str, explanation: Str) {
  expect_output(files, arguments, 1, explanation)
}

// How the command ends if its arguments or its source are bad.
pub fn complaint(message: Str) -> CommandResult {
  CommandResult { exit_code: 2, stderr: "untangle: {message}\n" }
}

test "code that has no use for a lower package goes to the one that's listed last" with scenarios {
  shop = """
    package shop

    func Serve() int \{ return limit }

    const limit = 5

    func Charge() int \{ return 2 }

    func Checkout() int \{ return Charge() + limit }

    func Banner() string \{ return "shop" }
    """
  listing = """
    package billing
      func Charge (shop.go:7, pinned)

    package web
      imports billing
      func Serve (shop.go:3, pinned)
      const limit (shop.go:5)
      func Checkout (shop.go:9)
      func Banner (shop.go:11)

    Divided the 5 declarations of shop into 2 packages.
    0 private names must become public.

    """
  expect_plan([("shop.go", shop)], "web=Serve billing=Charge", listing)
}

test "a package that's named later goes lower if that hides a name" with scenarios {
  shop = """
    package shop

    func Charge(n int) int \{ return Gross(n) }

    func Gross(n int) int \{ return n + n*rate/100 }

    func Vat(n int) int \{ return n * rate / 100 }

    const rate = 20
    """
  listing = """
    package tax
      func Gross (a.go:5)
      func Vat (a.go:7, pinned)
      const rate (a.go:9)

    package billing
      imports tax
      func Charge (a.go:3, pinned)

    Divided the 4 declarations of shop into 2 packages.
    0 private names must become public.

    """
  expect_plan([("a.go", shop)], "billing=Charge tax=Vat", listing)
}

test "a type and the users of its field rise together, as far as a pin that needs them"
    with scenarios {
  shop = """
    package shop

    type Cents int

    func Charge(n int) Cents \{ return Cents(n) }

    type Cart struct\{ items int }

    func (c Cart) Count() int \{ return c.items }

    func Clear(c *Cart) \{ c.items = 0 }

    func Order(c Cart) \{ Charge(c.Count()) }

    func Serve(c Cart) \{ Order(c); Clear(&c) }
    """
  listing = """
    package money
      type Cents (shop.go:3, pinned)

    package billing
      imports money
      func Charge (shop.go:5, pinned)

    package orders
      imports billing
      type Cart (shop.go:7)
      method Cart.Count (shop.go:9)
      func Clear (shop.go:11)
      func Order (shop.go:13, pinned)

    package web
      imports orders
      func Serve (shop.go:15, pinned)

    Divided the 7 declarations of shop into 4 packages.
    0 private names must become public.

    """
  expect_plan([("shop.go", shop)], "money=Cents billing=Charge orders=Order web=Serve", listing)
}

// `exposed` is none for a refusal.
data DrawnRun { problem: Problem, printed: Text, exposed: Int? }

fn write_drawn(seed: u32, size: Size) -> drawing.Drawing {
  drawn = drawing.draw(seed, size)
  for file in drawn.files {
    scenarios.write_file("drawn{seed}/{file.name}", file.contents)
  }

  drawn
}

fn run_drawn(seed: u32, size: Size, package_count: Size, shares: Bool = false) -> DrawnRun {
  (pinned, pins) = write_drawn(seed, size).pin(seed, package_count)
  run_pinned(seed, pinned, pins, shares)
}

// Runs the command on a drawn package, and checks every line that it prints.
fn run_pinned(seed: u32, pinned: Problem, pins: Str, shares: Bool) -> DrawnRun {
  problem = if shares { model.with_sharing(pinned, seed) } else { pinned }
  options = problem.shared.map(package => "--share {problem.packages[package]} ").join("")
  ran = run_command("{options}drawn{seed} {pins}")
  expect ran.stderr == ""
  if ran.exit_code == 0 {
    exposed = printout.check_plan(problem, ran.stdout)
    return DrawnRun { problem, printed: ran.stdout, exposed }
  }

  expect ran.exit_code == 1
  printout.check_refusal(problem, ran.stdout)
  if shares and not ran.stdout.contains("to cut\n") {
    expect ran == run_command("drawn{seed} {pins}")
  }

  DrawnRun { problem, printed: ran.stdout, exposed: none }
}

test "a drawn package is divided in two as well as it can be, or truly refused" (seed: u32)
    with scenarios {
  with_tool(() => {
    ran = run_drawn(seed, 12, 2)
    expect ran.exposed == model.least_exposure(ran.problem)
  })
}

test "a drawn package is truly divided in more, or truly refused" (seed: u32) with scenarios {
  with_tool(() => { _ = run_drawn(seed, each(12, 60), each(3, 5)) })
}

test "drawn packages reach every kind of line" with scenarios {
  with_tool(() => {
    runs = List.filled_by(400, seed => run_drawn(u32(seed), 24, 4))
    expect runs.count(ran => ran.exposed is not none) >= 200

    lines = runs.flat_map(ran => ran.printed.lines().map(line => copy line))
    expect lines.count(line => line.cut_text(", for ").1?.contains(", ") else false) >= 40
    for code in ["init", "_"] {
      warnings = lines.filter(line => line.starts_with("  check start-up: {code} "))
      expect warnings.count(line => line.contains(" may set ")) >= 10
      expect warnings.count(line => line.contains(" never runs ")) >= 10
    }

    for phrase in ["force a circle", "can import main", "its type", "one list", "const group"] {
      expect lines.any(line => line.contains(phrase))
    }
  })
}

test "one of two drawn packages is shared as well as it can be, or truly refused" (seed: u32)
    with scenarios {
  with_tool(() => {
    ran = run_drawn(seed, 12, 2, shares: true)
    expect ran.exposed == model.least_exposure(ran.problem)
  })
}

test "some of several drawn packages are truly shared, or truly refused" (seed: u32)
    with scenarios {
  with_tool(() => { _ = run_drawn(seed, each(12, 60), each(3, 5), shares: true) })
}

test "drawn packages that are shared reach every kind of answer" with scenarios {
  with_tool(() => {
    runs = List.filled_by(400, seed => run_drawn(u32(seed), 24, 4, shares: true))
    phrases = [", 0 extra.", ", extra)", "start-up", "1 reference to", "references to", "a circle"]
    for phrase in phrases { expect runs.count(ran => ran.printed.contains(phrase)) >= 10 }
  })
}

test "drawn files are pinned whole but for their exceptions, in any order" with scenarios {
  shares = each(false, true)
  with_tool(() => {
    var planned = 0, refused = 0, bad = 0
    for seed in 0..400 {
      (wanted, pins) = write_drawn(u32(seed), 12).pin_files(u32(seed))
      pinned = wanted else {
        ran = run_command("drawn{seed} {pins}")
        expect ran.exit_code == 2 and ran.stdout == ""
        bad += 1
        continue
      }

      ran = run_pinned(u32(seed), pinned, pins, shares)
      expect ran.exposed == model.least_exposure(ran.problem)
      if ran.exposed is none { refused += 1 } else { planned += 1 }
    }

    expect planned >= 40 and refused >= 40 and bad >= 40
  })
}
