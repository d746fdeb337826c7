// Judges what the command printed against the truth about a package. It calls none of the real
// planner's code, and the plan that it judges is the one that it reads back from the text.
import ./model
import ./problem { Problem }

// Returns how many names the plan exposes.
pub fn check_plan(problem: Problem, printed: Str) -> Int {
  var sections = printed.split_text("\n\n").map(section => section.lines())
  summary = sections.pop() else panic("a split has a part")
  order = sections.map(lines => package_called(problem, lines[0].trim_prefix("package ")))
  expect order.sorted() == List.filled_by(problem.packages.size, package => Size(package))

  homes = List.filled_by(problem.code.declarations.size, declaration => {
    line = declaration_line(problem, declaration, false)
    found = sections.find_where(lines => {
      lines.has(line) or lines.has(declaration_line(problem, declaration, true))
    })

    order[found else panic("this is missing: {line}")]
  })

  expect model.is_allowed(problem, homes)
  expect order[..problem.shared.size].sorted() == problem.shared.sorted()
  extras = extras_in(problem, homes)

  var fields = List<Text>()
  for position, package in order {
    imports = problem.code.references.filter(r => homes[r.from] == package).map(r => homes[r.to])
    expect imports.all(used => order[..position + 1].has(used))

    var expected: List<Text> = ["package {problem.packages[package]}"]
    if others(problem, imports, package) is some(names) { expected.push("  imports {names}") }
    for declaration, home in homes {
      if home != package { continue }
      expected.push(declaration_line(problem, declaration, extras.has(declaration)))
    }

    for group in problem.code.name_groups {
      users = others(problem, group.mentions.map(mention => homes[mention]), package) else continue
      for name in group.names.filter(name => homes[name.declaration] == package) {
        expected.push("  make public: {name.name} ({name.place}), for {users}")
        fields.extend(name.fields)
      }
    }

    for declaration, home in homes {
      if home == package { expected.append(warning_lines(problem, homes, declaration)) }
    }

    if is_left_out_of_main(problem, homes, package) {
      for index, code in problem.code.declarations {
        if homes[index] != package or not code.is_startup { continue }
        remedy = "main imports {problem.packages[package]}"
        expected.push("  check start-up: {code.name} ({code.place}) never runs unless {remedy}")
      }
    }

    expect sections[position].map(line => copy line) == expected
  }

  count = model.exposed_count(problem, homes)
  names: Text = if count == 1 { "1 private name" } else { "{count} private names" }
  var ending: List<Text> = [
    "Divided the {homes.size} declarations of {problem.code.package_name} into {order.size} packages.",
    "{names} must become public.",
  ]
  if not problem.shared.is_empty() {
    packages = problem.shared.map(package => problem.packages[package]).sorted().join(", ")
    total = homes.count(home => problem.shared.has(home))
    declarations: Text = if total == 1 { "1 declaration" } else { "{total} declarations" }
    ending.insert(1, "Shared in {packages}: {declarations}, {extras.size} extra.")
  }

  if not fields.is_empty() {
    ending.push(
      "Once public, these fields are seen by JSON and other encoders: {fields.join(", ")}"
    )
  }

  blanks = problem.code.blank_imports.map(it => "{it.path} ({it.place})")
  if not blanks.is_empty() {
    ending.push("Not placed, as imported only for their effects: {blanks.join(", ")}")
  }

  expect summary.map(line => copy line) == ending
  count
}

fn package_called(problem: Problem, name: Str) -> Size {
  problem.packages.find_where(other => other == name) else panic("there's no package {name}")
}

fn extras_in(problem: Problem, homes: [Size]) -> List<Size> {
  shared = List.filled_by(homes.size, it => Size(it)).filter(it => problem.shared.has(homes[it]))
  startups = shared.filter(it => problem.code.declarations[it].is_startup)
  needed = model.ways_from(problem.code, model.pinned_where(problem, true) + startups, [])
  shared.filter(it => not needed.has(it))
}

fn declaration_line(problem: Problem, index: Size, is_extra: Bool) -> Text {
  declaration = problem.code.declarations[index]
  var mark = ""
  if problem.pins.any(pin => pin.declaration == index) { mark.add(", pinned") }
  if is_extra { mark.add(", extra") }
  "  {declaration.kind.keyword} {declaration.name} ({declaration.place}{mark})"
}

fn warning_lines(problem: Problem, homes: [Size], index: Size) -> List<Text> {
  declarations = problem.code.declarations
  if not declarations[index].is_startup { return [] }

  code = "{declarations[index].name} ({declarations[index].place})"
  parted = model.led_to(problem.code, index).filter(other => {
    declarations[other].kind == :variable and homes[other] != homes[index]
  })

  problem.packages.sorted().filter_map(package => {
    first = try parted.filter(variable => problem.packages[homes[variable]] == package).min()
    "  check start-up: {code} may set {declarations[first].name}, but {package} starts without it"
  })
}

// Go builds a package into a command only if it's main, or one that's built in imports it.
fn is_left_out_of_main(problem: Problem, homes: [Size], package: Size) -> Bool {
  importers = problem.code.references.filter(r => homes[r.to] == package).map(r => homes[r.from])
  problem.packages.has("main")
    and problem.packages[package] != "main"
    and Set.of(importers).all(it => it == package or is_left_out_of_main(problem, homes, it))
}

// Names these packages, other than one's own, in alphabetical order.
fn others(problem: Problem, packages: [Size], own: Size) -> Text? {
  names = problem.packages.filter(name => {
    packages.any(package => package != own and problem.packages[package] == name)
  })

  if names.is_empty() { none } else { names.sorted().join(", ") }
}

pub fn check_refusal(problem: Problem, printed: Str) {
  sections = printed.split_text("\n\n").map(section => section.lines())
  if model.best_cuts(problem) is some(cuts) and not cuts.is_empty() {
    return check_cuts(problem, cuts, sections)
  }

  hops = sections[1..].map(lines => check_chain(problem, lines))
  (first, last) = (hops[0], hops[hops.size - 1])
  if sections[0] == ["The pins can't be honored, as no package can import main"] {
    expect hops.size == 1 and last.1 == "main"
    return
  }

  route = ([first.0] + hops.map(hop => hop.1)).join(" -> ")
  expect sections[0] == ["The pins can't be honored, as they force a circle: {route}"]
  expect last.1 == first.0
  for i in 1..hops.size { expect hops[i - 1].1 == hops[i].0 }
}

fn check_cuts(problem: Problem, cuts: [Size], sections: [List<Str>]) {
  code = problem.code
  count: Text = if cuts.size == 1 { "1 reference" } else { "{cuts.size} references" }
  expect sections[0] == ["The pins can't be honored, as shared code needs the rest: {count} to cut"]
  expect sections.size == 1 + cuts.size

  references = cuts.map(index => code.references[index])
  for position, r in references.sorted_by(it => (it.from, code.declarations[it.to].name)) {
    lines = sections[1 + position]
    (from, to) = (code.declarations[r.from].name, code.declarations[r.to].name)
    expect lines[0] == "cut {from} -> {to} ({r.place}), because"
    expect lines.has("  {from} refers to {to} ({r.place})")

    // The chain has to be true even with all the other references gone.
    var without_others = copy problem
    without_others.code.references.retain(it => it == r or not references.has(it))
    user = lines[1].cut_last(' ').1 else ""
    used = lines[lines.size - 1].cut_last(' ').1 else ""
    expect problem.shared.has(package_called(problem, user))
    expect not problem.shared.has(package_called(problem, used))
    check_steps(without_others, lines[1..], user, used)

    way_in = model.ways_from(code, model.pinned_where(problem, true), cuts)[r.from].size
    ways_on = model.ways_from(code, [r.to], cuts)
    way_out = model.pinned_where(problem, false).filter_map(pin => ways_on.get(pin)?.size).min()
    expect way_out == lines[2..lines.size - 1].size - way_in - 1
  }
}

// Follows the steps from one package's pin to another's, and returns the two packages.
fn check_chain(problem: Problem, lines: [Str]) -> (Text, Text) {
  [user, _, _, used, _] = lines[0].replace(",", "").words().map(word => copy word) else {
    panic("this heading is wrong: {lines[0]}")
  }

  expect lines[0] == "{user} depends on {used}, because" and user != used
  check_steps(problem, lines[1..], user, used)
  (user, used)
}

fn check_steps(problem: Problem, lines: [Str], user: Str, used: Str) {
  // Every init function has the same name, so a line may stand for several declarations.
  var reached = pinned_by(problem, lines[0], user)
  for line in lines[1..lines.size - 1] {
    reached = reached.flat_map(from => steps_from(problem, from, line))
  }

  expect pinned_by(problem, lines[lines.size - 1], used).any(end => reached.has(end))
}

fn pinned_by(problem: Problem, line: Str, package: Str) -> List<Size> {
  problem.pins
    .filter(pin => problem.packages[pin.package] == package)
    .map(pin => pin.declaration)
    .filter(index => line == "  {problem.code.declarations[index].name} is pinned to {package}")
}

// The declarations that a line truly leads to.
fn steps_from(problem: Problem, from: Size, line: Str) -> List<Size> {
  declarations = problem.code.declarations
  name = declarations[from].name
  var found = List<Size>()
  for r in problem.code.references.filter(r => r.from == from) {
    if line == "  {name} refers to {declarations[r.to].name} ({r.place})" { found.push(r.to) }
  }

  for bond in problem.code.bonds.filter(bond => bond.first == from or bond.second == from) {
    to = if bond.first == from { bond.second } else { bond.first }
    other = declarations[to]
    if line == "  {name} is bound to {other.name} ({other.place}), as {bond.kind.reason}" {
      found.push(to)
    }
  }

  found
}
