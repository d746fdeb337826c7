// Judges what the command printed against the truth about a package. It calls none of the real
// planner's code, and the plan that it judges is the one that it reads back from the text.
import ./model
import ./pins { Problem }

// Returns how many names the plan exposes.
pub fn check_plan(problem: Problem, printed: Str) -> Int {
  var sections = printed.split_text("\n\n").map(section => section.lines())
  summary = sections.pop() else panic("a split has a part")
  order = sections.map(lines => package_called(problem, lines[0].trim_prefix("package ")))
  expect order.sorted() == List.filled_by(problem.packages.size, package => Size(package))

  homes = List.filled_by(problem.code.declarations.size, declaration => {
    line = declaration_line(problem, declaration)
    order[sections.find_where(lines => lines.has(line)) else panic("this is missing: {line}")]
  })

  expect model.is_allowed(problem, homes)

  var fields = List<Text>()
  for position, package in order {
    imports = problem.code.references.filter(r => homes[r.from] == package).map(r => homes[r.to])
    expect imports.all(used => order[..position + 1].has(used))

    var expected: List<Text> = ["package {problem.packages[package]}"]
    if others(problem, imports, package) is some(names) { expected.push("  imports {names}") }
    for declaration, home in homes {
      if home == package { expected.push(declaration_line(problem, declaration)) }
    }

    for group in problem.code.name_groups {
      users = others(problem, group.mentions.map(mention => homes[mention]), package) else continue
      for name in group.names.filter(name => homes[name.declaration] == package) {
        expected.push("  make public: {name.name} ({name.place}), for {users}")
        fields.extend(name.fields)
      }
    }

    for declaration, home in homes {
      if home == package { expected.append(warning_lines(problem, homes, declaration)) }
    }

    expect sections[position].map(line => copy line) == expected
  }

  count = model.exposed_count(problem, homes)
  names: Text = if count == 1 { "1 private name" } else { "{count} private names" }
  var ending: List<Text> = [
    "Divided the {homes.size} declarations of {problem.code.package_name} into {order.size} packages.",
    "{names} must become public.",
  ]
  if not fields.is_empty() {
    ending.push(
      "Once public, these fields are seen by JSON and other encoders: {fields.join(", ")}"
    )
  }

  blanks = problem.code.blank_imports.map(it => "{it.path} ({it.place})")
  if not blanks.is_empty() {
    ending.push("Not placed, as imported only for their effects: {blanks.join(", ")}")
  }

  expect summary.map(line => copy line) == ending
  count
}

fn package_called(problem: Problem, name: Str) -> Size {
  problem.packages.find_where(other => other == name) else panic("there's no package {name}")
}

fn declaration_line(problem: Problem, index: Size) -> Text {
  declaration = problem.code.declarations[index]
  mark = if problem.pins.any(pin => pin.declaration == index) { ", pinned" } else { "" }
  "  {declaration.kind.keyword} {declaration.name} ({declaration.place}{mark})"
}

fn warning_lines(problem: Problem, homes: [Size], index: Size) -> List<Text> {
  declarations = problem.code.declarations
  if not declarations[index].is_startup { return [] }

  code = "{declarations[index].name} ({declarations[index].place})"
  parted = model.led_to(problem.code, index).filter(other => {
    declarations[other].kind == :variable and homes[other] != homes[index]
  })

  problem.packages.sorted().filter_map(package => {
    first = try parted.filter(variable => problem.packages[homes[variable]] == package).min()
    "  check start-up: {code} may set {declarations[first].name}, but {package} starts without it"
  })
}

// Names these packages, other than one's own, in alphabetical order.
fn others(problem: Problem, packages: [Size], own: Size) -> Text? {
  names = problem.packages.filter(name => {
    packages.any(package => package != own and problem.packages[package] == name)
  })

  if names.is_empty() { none } else { names.sorted().join(", ") }
}

pub fn check_refusal(problem: Problem, printed: Str) {
  sections = printed.split_text("\n\n").map(section => section.lines())
  hops = sections[1..].map(lines => check_chain(problem, lines))
  (first, last) = (hops[0], hops[hops.size - 1])
  if sections[0] == ["The pins can't be honored, as no package can import main"] {
    expect hops.size == 1 and last.1 == "main"
    return
  }

  route = ([first.0] + hops.map(hop => hop.1)).join(" -> ")
  expect sections[0] == ["The pins can't be honored, as they force a circle: {route}"]
  expect last.1 == first.0
  for i in 1..hops.size { expect hops[i - 1].1 == hops[i].0 }
}

// Follows the steps from one package's pin to another's, and returns the two packages.
fn check_chain(problem: Problem, lines: [Str]) -> (Text, Text) {
  [user, _, _, used, _] = lines[0].replace(",", "").words().map(word => copy word) else {
    panic("this heading is wrong: {lines[0]}")
  }

  expect lines[0] == "{user} depends on {used}, because" and user != used

  // Every init function has the same name, so a line may stand for several declarations.
  var reached = pinned_by(problem, lines[1], user)
  for line in lines[2..lines.size - 1] {
    reached = reached.flat_map(from => steps_from(problem, from, line))
  }

  expect pinned_by(problem, lines[lines.size - 1], used).any(end => reached.has(end))
  (user, used)
}

fn pinned_by(problem: Problem, line: Str, package: Str) -> List<Size> {
  problem.pins
    .filter(pin => problem.packages[pin.package] == package)
    .map(pin => pin.declaration)
    .filter(index => line == "  {problem.code.declarations[index].name} is pinned to {package}")
}

// The declarations that a line truly leads to.
fn steps_from(problem: Problem, from: Size, line: Str) -> List<Size> {
  declarations = problem.code.declarations
  name = declarations[from].name
  var found = List<Size>()
  for r in problem.code.references.filter(r => r.from == from) {
    if line == "  {name} refers to {declarations[r.to].name} ({r.place})" { found.push(r.to) }
  }

  for bond in problem.code.bonds.filter(bond => bond.first == from or bond.second == from) {
    to = if bond.first == from { bond.second } else { bond.first }
    other = declarations[to]
    if line == "  {name} is bound to {other.name} ({other.place}), as {bond.kind.reason}" {
      found.push(to)
    }
  }

  found
}
