// What the user reads. Each function returns lines of text.
import ./conflict { Conflict }
import ./needs { Need }
import ./plan { Plan }
import ./source { NameGroup, Source }

// Lists the packages from the bottom up, so that each comes after those that it imports.
pub fn describe_plan(plan: Plan) -> List<Text> {
  packages = List.filled_by(plan.problem.packages.size, package => Size(package))
  exposed = plan.exposed()
  var lines = List<Text>()
  for package in packages.sorted_by(package => plan.layout.layers[package]) {
    lines.append(describe_package(plan, package))
    lines.append(describe_exposed(plan, package, exposed))
    lines.push("")
  }

  code = plan.problem.code
  declarations = code.declarations.size.with_noun("declaration", "declarations")
  lines.push("Divided the {declarations} of {code.package_name} into {packages.size} packages.")
  names = exposed.sum(group => group.names.size).with_noun("private name", "private names")
  lines.push("{names} must become public.")
  if not code.skipped_files.is_empty() {
    lines.push("Left out, as tests or not built on this system: {code.skipped_files.join(", ")}")
  }

  lines
}

fn describe_package(plan: Plan, package: Size) -> List<Text> {
  problem = plan.problem
  var lines: List<Text> = ["package {problem.packages[package]}"]
  imports = plan.imports(package).map(used => problem.packages[used]).sorted()
  if not imports.is_empty() { lines.push("  imports {imports.join(", ")}") }

  pinned = Set.of(problem.pinned_to(package))
  for index in plan.contents(package) {
    declaration = problem.code.declarations[index]
    mark = if pinned.has(index) { ", pinned" } else { "" }
    lines.push("  {declaration.kind.keyword} {declaration.name} ({declaration.place}{mark})")
  }

  lines
}

// Lists the exposed names that a package declares, each with the other packages that need it.
fn describe_exposed(plan: Plan, package: Size, exposed: [NameGroup]) -> List<Text> {
  homes = plan.layout.homes
  var lines = List<Text>()
  for group in exposed {
    names = group.names.filter(name => homes[name.declaration] == package)
    if names.is_empty() { continue }
    others = Set.of(group.mentions.map(mention => homes[mention])).filter(home => home != package)
    users = others.map(other => plan.problem.packages[other]).sorted().join(", ")
    for name in names {
      lines.push("  make public: {name.name} ({name.place}), for {users}")
    }
  }

  lines
}

pub fn explain_conflict(conflict: Conflict) -> List<Text> {
  packages = conflict.problem.packages
  code = conflict.problem.code
  chains = conflict.obstacle.chains()
  route = chains.map(chain => packages[chain.start.package])
  reason: Text = match conflict.obstacle {
    :circle(_) => "they force a circle: {route.join(" -> ")} -> {route[0]}"
    :imports_main(_) => "no package can import main"
  }

  var lines: List<Text> = ["The pins can't be honored, as {reason}"]
  for chain in chains {
    user = packages[chain.start.package]
    used = packages[chain.end.package]
    lines.push("")
    lines.push("{user} depends on {used}, because")
    lines.push("  {code.declarations[chain.start.declaration].name} is pinned to {user}")
    for step in chain.steps { lines.push("  {explain_need(code, step)}") }
    lines.push("  {code.declarations[chain.end.declaration].name} is pinned to {used}")
  }

  lines
}

fn explain_need(code: Source, need: Need) -> Text {
  from = code.declarations[need.from]
  to = code.declarations[need.to]
  match need.cause {
    :reference(index) => "{from.name} refers to {to.name} ({code.references[index].place})"
    :bond(index) =>
      "{from.name} is bound to {to.name} ({to.place}), as {code.bonds[index].kind.reason}"
  }
}
