import random
import ./drawing
import ./helpers { plan_for }
import ./model
import ./random_problems { problem_with_startup, random_problem, solved_problem, with_sharing }
import ./sharing { share }
import ./source { Reference }

// Gives each package's contents, from the bottom up, as in "y: c; x: a b".
fn divided(code: Str, pins: Str, shared: [Text] = []) -> Text {
  plan = plan_for(code, pins, shared)
  packages = plan.bottom_up().map(package => {
    names = plan.contents(package).map(index => plan.problem.code.declarations[index].name)
    "{plan.problem.packages[package]}: {names.join(" ")}"
  })

  packages.join("; ")
}

test "a lower package gets what its pins need, and the top one gets the rest" {
  code = "var A = B; var B = C; var C = D; var D int; var E = D; var Alone int"
  expect divided(code, "top=A low=C") == "low: C D; top: A B E Alone"
}

test "what's between two pins of one package joins them" {
  expect divided("var A = B; var B = C; var C int; var D = B", "x=A,C y=D") == "x: A B C; y: D"
}

test "methods, sequences and circles move with a pinned member" {
  code = `type T int; func (T) M() {}; const (A = iota; B); func F() { G() }; func G() { F() }; var V int`
  expect divided(code, "x=T.M,B,G y=V") == "x: T T.M A B F G; y: V"
}

test "what two unrelated packages both need goes to the one that's named first" {
  code = "var A = Shared; var B = Shared; var Shared int"
  expect divided(code, "x=A y=B") == "x: A Shared; y: B"
  expect divided(code, "y=B x=A") == "y: B Shared; x: A"
}

fn exposed(code: Str, pins: Str) -> List<Text> {
  plan_for(code, pins).exposed().flat_map(group => group.names.map(it => it.name))
}

test "just the private names that cross a boundary are exposed" {
  code = "var A = b + C; var b = d; var C int; var d int"
  expect exposed(code, "top=A low=b,C") == ["b"]
  expect exposed(code, "top=A,b,d low=C") == []
}

test "parting a type from an interface exposes the private method of both" {
  code = `type I interface{ m() }; type T int; func (T) m() {}; var V I = T(0)`
  expect exposed(code, "top=T,V low=I") == ["I.m", "T.m"]
  expect exposed(code, "top=V low=I,T") == []
}

test "a declaration moves down if that keeps a name private" {
  code = "var Top = Use + Low; var Use = rate; var Low = rate; var rate int; var Other = Low"
  expect divided(code, "top=Top low=Low") == "low: Use Low rate; top: Top Other"
}

test "several move at once when none would help alone, and drag what they need" {
  code =
    "var Top = A + B + Low; var A = rate + C; var B = rate; var C int; var Low = rate; var rate int"
  expect divided(code, "top=Top low=Low") == "low: A B C Low rate; top: Top"
}

test "a move isn't made if it exposes as much as it hides, or would drag a pin" {
  expect divided(
    "var Top = use + Low; var use = rate; var Low = rate; var rate int",
    "top=Top low=Low",
  ) == "low: Low rate; top: Top use"
  expect divided(
    "var Top = Low; var Use = rate + Top; var Low = rate; var rate int",
    "top=Top low=Low",
  ) == "low: Low rate; top: Top Use"
}

// Returns how many more names the plan exposes than the best division does.
fn compare_with_model(problem: Problem) -> Int {
  least = model.least_exposure(problem)
  :divided(plan) = solve(problem) else {
    expect least is none
    return 0
  }

  expect model.is_allowed(problem, plan.layout.homes)
  count = model.exposed_count(problem, plan.layout.homes)
  expect plan.exposed().sum(group => group.names.size) == count
  count - (least else panic("the model allows this plan"))
}

test "there's a valid plan whenever some division honors the pins" (seed: u32) {
  var problem = random_problem(seed, each(2, 3, 4), 6)
  problem.packages[0] = each("p0", "main")
  expect compare_with_model(problem) >= 0
}

test "imports are turned around if that exposes fewer names" {
  code = "var A = Use; var Use = rate; var B = rate; var rate int"
  expect divided(code, "x=A y=B") == "y: Use B rate; x: A"
  expect exposed(code, "x=A y=B") == []
}

test "between two packages, no division exposes fewer names" (seed: u32) {
  var problem = random_problem(seed, 2, 9)
  problem.packages[0] = each("p0", "main")
  expect compare_with_model(problem) == 0
}

test "among more packages, the search nearly always finds the best division" {
  package_count = each(3, 4)
  var misses = 0
  for seed in 0..200 {
    if compare_with_model(random_problem(u32(seed), package_count, 7)) > 0 { misses += 1 }
  }

  expect misses <= 2
}

test "a large package that can be divided always gets a plan" (seed: u32) {
  (size, package_count) = each((30, 8), (60, 12), (300, 3), (300, 6))
  (problem, solution) = solved_problem(seed, package_count, size)
  expect model.is_allowed(problem, solution)

  :divided(plan) = solve(problem) else panic("the pins were refused")
  expect model.is_allowed(problem, plan.layout.homes)
}

test "in a large package between two, neither a known division nor one move does better" (
  seed: u32,
) {
  (problem, solution) = solved_problem(seed, 2, 120)
  :divided(plan) = solve(problem) else panic("the pins were refused")
  count = model.exposed_count(problem, plan.layout.homes)
  expect count <= model.exposed_count(problem, solution)

  for declaration, home in plan.layout.homes {
    var moved = copy plan.layout.homes
    moved[declaration] = 1 - home
    if model.is_allowed(problem, moved) { expect count <= model.exposed_count(problem, moved) }
  }
}

test "as references are added to a large package, it gets plans until it's refused" (seed: u32) {
  (start, _) = solved_problem(seed, each(3, 6), 60)
  var problem = start, rng = random.new(seed)

  // This ends, since two pins will refer to each other sooner or later.
  while solve(problem) is :divided(plan) {
    expect model.is_allowed(problem, plan.layout.homes)
    for _ in 0..4 {
      problem.code.references.push(Reference { from: rng.below(60), to: rng.below(60), place: "" })
    }
  }
}

test "package main stays on top, even if that exposes a name" {
  code = "var A = rate; var B = Use; var Use = rate; var rate int"
  expect exposed(code, "x=A y=B") == []
  expect divided(code, "main=A y=B") == "y: B Use rate; main: A"
  expect exposed(code, "main=A y=B") == ["rate"]
}

test "code that uses an exposed name joins it, if that exposes no other" {
  code = "var Low = rate; var rate int; var Top = Low + rate + page; var page int; "
  expect divided(code + "var Use = rate", "top=Top low=Low") == "low: Low rate Use; top: Top page"
  expect divided(code + "var Use = rate + page", "top=Top low=Low")
    == "low: Low rate; top: Top page Use"
}

test "an init function joins the variable that it sets, unless the pins keep it away" {
  code = "var Rate int; var Top = Rate; "
  expect divided(code + `func init() { Rate = 1 }`, "top=Top low=Rate")
    == "low: Rate init; top: Top"
  expect divided(code + `func init() { Rate = Top }`, "top=Top low=Rate")
    == "low: Rate; top: Top init"
}

test "an init function joins a variable that it sets through other code" {
  code = "var Rate int; var Top = Rate; "
  expect divided(code + `func init() { load() }; func load() { Rate = 1 }`, "top=Top low=Rate")
    == "low: Rate init load; top: Top"
  expect divided(
    code + `func init() { loader(1).run() }; type loader int; func (loader) run() { Rate = 1 }`,
    "top=Top low=Rate",
  ) == "low: Rate init loader loader.run; top: Top"
}

test "an init function doesn't join a variable by way of code that it doesn't call by name" {
  (code, names) = each(
    (`func init() { steps[0]() }; var steps = []func(){func() { Rate = 1 }}`, "steps"),
    (`func init() { keep(load) }; func keep(func()) {}; func load() { Rate = 1 }`, "keep load"),
    (
      `func init() { t(0).a() }; type t int; func (t) a() {}; func (t) b() { Rate = 1 }`,
      "t t.a t.b",
    ),
    (`func init() { interface{ B() }(t(0)).B() }; type t int; func (t) B() { Rate = 1 }`, "t t.B"),
  )
  expect divided("var Rate int; var Top = Rate; {code}", "top=Top low=Rate")
    == "low: Rate; top: Top init {names}"
}

test "an init function joins its variable, even if that takes an exposed name from its users" {
  code = "var Rate int; var base int; var A = Rate + base; var B = base; var C = base; "
  expect divided(
    code + `var Top = A + base; func init() { Rate = base }`,
    "top=Top mid=A,B,C low=Rate",
  ) == "low: Rate base init; mid: A B C; top: Top"
}

test "an init function and its variable don't meet in a lower package that needs neither" {
  code = `var Low int; var Rate int; var Mid = Low + Rate; var Top = Mid; func init() { Rate = 1 }`
  expect divided(code, "top=Top mid=Mid low=Low") == "low: Low; mid: Rate Mid init; top: Top"
}

// Tries moving every set of declarations into every package, with the stack as it is.
fn expect_no_startup_left_behind(plan: Plan) {
  (problem, homes, layers) = (plan.problem, plan.layout.homes, plan.layout.layers)
  pairs = model.pairs_to_join(problem.code)
  for target in 0..problem.packages.size {
    for chosen in 0..1 << homes.size {
      moved = List.filled_by(homes.size, i => if (chosen >> i) & 1 == 1 {
        Size(target)
      } else {
        homes[i]
      })

      joins_one = pairs.any(((a, b)) => homes[a] != homes[b] and moved[a] == moved[b])
      parts_one = pairs.any(((a, b)) => homes[a] == homes[b] and moved[a] != moved[b])
      if not joins_one or parts_one or not model.is_allowed(problem, moved) { continue }

      imports_upward = problem.code.references.any(r => layers[moved[r.from]] < layers[moved[r.to]])
      exposes_another = problem.code.name_groups.any(group => {
        group.mentions.all(it => homes[it] == homes[group.mentions[0]])
          and group.mentions.any(it => moved[it] != moved[group.mentions[0]])
      })

      expect imports_upward or exposes_another
    }
  }
}

test "no start-up code is parted from a variable that it could join at no cost" {
  package_count = each(2, 3)
  for seed in 0..1000 {
    if solve(problem_with_startup(u32(seed), package_count, 8)) is :divided(plan) {
      expect_no_startup_left_behind(plan)
    }
  }
}

// A package has a reason to hold its pins, start-up code that sets a variable which it has a
// reason to hold, and all that those lead to.
fn expect_nothing_given_away(plan: Plan, package: Size) {
  code = plan.problem.code
  pairs = model.pairs_to_join(code).filter(((startup, _)) => plan.layout.homes[startup] == package)
  var justified = plan.problem.pinned_to(package).flat_map(pin => model.led_to(code, pin))
  for _ in pairs {
    for (startup, variable) in pairs {
      if plan.layout.homes[variable] == package and justified.has(variable) {
        if not justified.has(startup) { justified.append(model.led_to(code, startup)) }
      }
    }
  }

  expect plan.contents(package).all(declaration => justified.has(declaration))
}

test "with no names to hide, a lower package gets only what its pins and their variables need" {
  package_count = each(2, 3)
  for seed in 0..1000 {
    var problem = problem_with_startup(u32(seed), package_count, 10)
    problem.code.name_groups = []
    :divided(plan) = solve(problem) else continue
    for package in plan.bottom_up()[..package_count - 1] {
      expect_nothing_given_away(plan, package)
    }
  }
}

test "a shared package stays at the bottom, even if that exposes a name" {
  code = "var A = Use; var Use = rate; var B = rate; var rate int"
  expect divided(code, each("x=A y=B", "y=B x=A"), shared: ["x"]) == "x: A Use rate; y: B"
  expect divided(code, each("x=A y=B", "y=B x=A"), shared: ["y"]) == "y: Use B rate; x: A"
}

test "among shared packages, the pins choose the order, and not the option or the others' needs" {
  code = "var A int; var B int; var Top = B"
  expect divided(code, "top=Top x=A y=B", shared: ["y,x"]) == "x: A; y: B; top: Top"
}

test "imports are still turned around among shared packages, and among the others" {
  code = "var A = Use; var Use = rate; var B = rate; var rate int; var C int"
  expect divided(code, "z=C x=A y=B", shared: ["x,y"]) == "y: Use B rate; x: A; z: C"
  expect divided(code, "x=A y=B z=C", shared: ["z"]) == "z: C; y: Use B rate; x: A"
}

test "with sharing, there's a valid plan whenever some division allows it" (seed: u32) {
  var problem = random_problem(seed, each(2, 3, 4), 6)
  problem.packages[0] = each("p0", "main")
  expect compare_with_model(with_sharing(problem, seed)) >= 0
}

test "with one of two packages shared, no division exposes fewer names" (seed: u32) {
  expect compare_with_model(with_sharing(random_problem(seed, 2, 9), seed)) == 0
}

test "with sharing among more packages, the search nearly always finds the best division" {
  package_count = each(3, 4)
  var misses = 0
  for seed in 0..200 {
    problem = with_sharing(random_problem(u32(seed), package_count, 7), u32(seed))
    if compare_with_model(problem) > 0 { misses += 1 }
  }

  expect misses <= 2
}

test "the lowest packages of a large division can always be shared" (seed: u32) {
  (size, package_count) = each((60, 12), (300, 6))
  (solved, solution) = solved_problem(seed, package_count, size)
  problem = share(solved, List.filled_by(1 + seed % 5, layer => "p{layer}"))
  expect model.is_allowed(problem, solution)

  :divided(plan) = solve(problem) else panic("the pins were refused")
  expect model.is_allowed(problem, plan.layout.homes)
}

test "with sharing, start-up code still joins the variables that it can" {
  package_count = each(2, 3)
  for seed in 0..500 {
    problem = problem_with_startup(u32(seed), package_count, 8)
    if solve(with_sharing(problem, u32(seed))) is :divided(plan) {
      expect_no_startup_left_behind(plan)
    }
  }
}

fn expect_no_free_lift(problem: Problem) {
  if solve(problem) is :divided(plan) {
    expect model.free_lift(problem, plan.layout.homes, plan.layout.layers) == none
  }
}

test "no code is left in a lower package when a free lift would take it higher" {
  package_count = each(2, 3, 4)
  for seed in 0..500 {
    problem = problem_with_startup(u32(seed), package_count, 10)
    expect_no_free_lift(problem)
    expect_no_free_lift(with_sharing(problem, u32(seed)))
  }
}

test "no free lift is left in a drawn package, whose names may have to match" {
  package_count = each(2, 3, 4)
  for seed in 0..500 {
    (problem, _) = drawing.draw(u32(seed), 12).pin(u32(seed), package_count)
    expect_no_free_lift(problem)
    expect_no_free_lift(with_sharing(problem, u32(seed)))
  }
}
