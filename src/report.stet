// What the user reads. Each function returns lines of text.
import ./conflict { Conflict }
import ./needs { Need }
import ./source { Source }

pub fn explain_conflict(conflict: Conflict) -> List<Text> {
  packages = conflict.problem.packages
  code = conflict.problem.code
  circle = conflict.circle.map(chain => packages[chain.start.package])
  var lines: List<Text> = [
    "The pins can't be honored, as they force a circle: {circle.join(" -> ")} -> {circle[0]}",
  ]

  for chain in conflict.circle {
    user = packages[chain.start.package]
    used = packages[chain.end.package]
    lines.push("")
    lines.push("{user} depends on {used}, because")
    lines.push("  {code.declarations[chain.start.declaration].name} is pinned to {user}")
    for step in chain.steps { lines.push("  {explain_need(code, step)}") }
    lines.push("  {code.declarations[chain.end.declaration].name} is pinned to {used}")
  }

  lines
}

fn explain_need(code: Source, need: Need) -> Text {
  from = code.declarations[need.from]
  to = code.declarations[need.to]
  match need.cause {
    :reference(index) => "{from.name} refers to {to.name} ({code.references[index].place})"
    :bond(index) =>
      "{from.name} is bound to {to.name} ({to.place}), as {code.bonds[index].kind.reason}"
  }
}
