// What the user reads. Each function returns lines of text.
import ./conflict { Chain, Conflict }
import ./cuts { Cuts }
import ./extras { find_extras }
import ./needs { Need }
import ./plan { Export, Plan }
import ./problem { Pin, Problem }
import ./source { Declaration, NameGroup, Source }
import ./warnings { Warning, find_warnings }

// The claims here say which lines there are. The wording of each is left to the tests.
pub fn describe_plan(plan: Plan) -> List<Text> {
  claim result
    == plan.bottom_up().flat_map(package => {
      describe_package(plan, package, find_extras(plan), find_warnings(plan))
    }) + summarize(plan, find_extras(plan))

  extras = find_extras(plan)
  warnings = find_warnings(plan)
  var lines = List<Text>()
  for package in plan.bottom_up() {
    lines.append(describe_package(plan, package, extras, warnings))
  }

  lines + summarize(plan, extras)
}

fn describe_package(
  plan: Plan,
  package: Size,
  extras: Set<Size>,
  warnings: [Warning],
) -> List<Text> {
  claim result
    == describe_heading(plan.problem, package, plan.imports(package))
      + describe_contents(plan, package, extras)
      + plan.problem.code.name_groups.flat_map(group => describe_exports(plan, group, package))
      + describe_warnings(plan, package, warnings)
      + [""]

  var lines = describe_heading(plan.problem, package, plan.imports(package))
  lines.append(describe_contents(plan, package, extras))
  spec start = lines
  groups = plan.problem.code.name_groups
  for done, group in groups {
    // The prover finds this by itself only after a long search.
    invariant lines == start + groups[..done].flat_map(it => describe_exports(plan, it, package))

    lines.append(describe_exports(plan, group, package))
  }

  lines + describe_warnings(plan, package, warnings) + [""]
}

fn describe_contents(plan: Plan, package: Size, extras: Set<Size>) -> List<Text> {
  claim result.size == plan.contents(package).size
  claim every i, index in plan.contents(package) {
    is_pinned = plan.problem.pins.has(Pin { declaration: index, package })
    result[i]
      == describe_declaration(plan.problem.code.declarations[index], is_pinned, extras.has(index))
  }

  pinned = Set.of(plan.problem.pinned_to(package))
  plan.contents(package).map(index => {
    describe_declaration(
      plan.problem.code.declarations[index],
      pinned.has(index),
      extras.has(index),
    )
  })
}

fn describe_exports(plan: Plan, group: NameGroup, package: Size) -> List<Text> {
  claim result.size == plan.exports(group, package).size
  claim every i, export in plan.exports(group, package) {
    result[i] == describe_export(plan.problem, export)
  }

  plan.exports(group, package).map(export => describe_export(plan.problem, export))
}

// A warning is listed in the package that holds its start-up code.
fn describe_warnings(plan: Plan, package: Size, warnings: [Warning]) -> List<Text> {
  claim result.size == warnings.count(warning => plan.layout.homes.get(warning.startup) == package)
  claim every warning in warnings {
    if plan.layout.homes.get(warning.startup) == package {
      result.has(describe_warning(plan, warning))
    }
  }

  warnings
    .filter(warning => plan.layout.homes[warning.startup] == package)
    .map(warning => describe_warning(plan, warning))
}

fn describe_heading(problem: Problem, package: Size, imports: [Size]) -> List<Text> {
  var lines: List<Text> = ["package {problem.packages[package]}"]
  if not imports.is_empty() { lines.push("  imports {name_packages(problem, imports)}") }
  lines
}

fn describe_declaration(declaration: Declaration, is_pinned: Bool, is_extra: Bool) -> Text {
  mark = if is_pinned { ", pinned" } else if is_extra { ", extra" } else { "" }
  "  {declaration.kind.keyword} {declaration.name} ({declaration.place}{mark})"
}

fn describe_export(problem: Problem, export: Export) -> Text {
  name = export.name
  "  make public: {name.name} ({name.place}), for {name_packages(problem, export.users)}"
}

fn describe_warning(plan: Plan, warning: Warning) -> Text {
  declarations = plan.problem.code.declarations
  code = declarations[warning.startup]
  risk = match warning.risk {
    :may_set(variable) =>
      "may set {declarations[variable].name}, but {name_home(plan, variable)} starts without it"
    :never_runs => "never runs unless main imports {name_home(plan, warning.startup)}"
  }

  "  check start-up: {code.name} ({code.place}) {risk}"
}

fn name_home(plan: Plan, declaration: Size) -> Str {
  plan.problem.packages[plan.layout.homes[declaration]]
}

fn name_packages(problem: Problem, packages: [Size]) -> Text {
  packages.map(package => problem.packages[package]).sorted().join(", ")
}

fn describe_fields(fields: [Text]) -> Text {
  "Once public, these fields are seen by JSON and other encoders: {fields.join(", ")}"
}

fn describe_sharing(plan: Plan, extras: Set<Size>) -> Text {
  packages = name_packages(plan.problem, plan.problem.shared)
  declarations = plan.shared_contents().size.with_noun("declaration", "declarations")
  "Shared in {packages}: {declarations}, {extras.size.with_commas()} extra."
}

fn summarize(plan: Plan, extras: Set<Size>) -> List<Text> {
  claim plan.exposed_fields().is_empty() or result.has(describe_fields(plan.exposed_fields()))

  code = plan.problem.code
  declarations = code.declarations.size.with_noun("declaration", "declarations")
  names = plan.exposed().sum(group => group.names.size).with_noun("private name", "private names")
  var lines: List<Text> = [
    "Divided the {declarations} of {code.package_name} into {plan.problem.packages.size} packages.",
  ]
  if not plan.problem.shared.is_empty() { lines.push(describe_sharing(plan, extras)) }
  lines.push("{names} must become public.")
  fields = plan.exposed_fields()
  if not fields.is_empty() { lines.push(describe_fields(fields)) }
  if not code.blank_imports.is_empty() {
    imports = code.blank_imports.map(it => "{it.path} ({it.place})")
    lines.push("Not placed, as imported only for their effects: {imports.join(", ")}")
  }

  if not code.skipped_files.is_empty() {
    lines.push("Left out, as tests or not built on this system: {code.skipped_files.join(", ")}")
  }

  lines
}

pub fn explain_conflict(conflict: Conflict) -> List<Text> {
  packages = conflict.problem.packages
  chains = conflict.obstacle.chains()
  route = chains.map(chain => packages[chain.start.package])
  reason: Text = match conflict.obstacle {
    :circle(_) => "they force a circle: {route.join(" -> ")} -> {route[0]}"
    :imports_main(_) => "no package can import main"
  }

  var lines: List<Text> = ["The pins can't be honored, as {reason}"]
  for chain in chains {
    lines.push("")
    lines.push("{packages[chain.start.package]} depends on {packages[chain.end.package]}, because")
    lines.append(explain_chain(conflict.problem, chain))
  }

  lines
}

pub fn explain_cuts(cuts: Cuts) -> List<Text> {
  code = cuts.problem.code
  count = cuts.list.size.with_noun("reference", "references")
  var lines: List<Text> = [
    "The pins can't be honored, as shared code needs the rest: {count} to cut",
  ]
  for cut in cuts.list {
    reference = code.references[cut.reference]
    from = code.declarations[reference.from]
    to = code.declarations[reference.to]
    lines.push("")
    lines.push("cut {from.name} -> {to.name} ({reference.place}), because")
    lines.append(explain_chain(cuts.problem, cut.chain))
  }

  lines
}

fn explain_chain(problem: Problem, chain: Chain) -> List<Text> {
  var lines: List<Text> = ["  {explain_pin(problem, chain.start)}"]
  for step in chain.steps { lines.push("  {explain_need(problem.code, step)}") }
  lines + ["  {explain_pin(problem, chain.end)}"]
}

fn explain_pin(problem: Problem, pin: Pin) -> Text {
  "{problem.code.declarations[pin.declaration].name} is pinned to {problem.packages[pin.package]}"
}

fn explain_need(code: Source, need: Need) -> Text {
  from = code.declarations[need.from]
  to = code.declarations[need.to]
  match need.cause {
    :reference(index) => "{from.name} refers to {to.name} ({code.references[index].place})"
    :bond(index) =>
      "{from.name} is bound to {to.name} ({to.place}), as {code.bonds[index].kind.reason}"
  }
}
