// Which variables start-up code should join: those that it names, or that are named in what it
// calls by name, at any depth. There can be millions of such pairs, so they're never listed.
import graph { Graph }
import ./source { Source }

// The graphs' nodes are declarations, since a call of one method doesn't run the rest of its unit.
pub type StartupUses { uses: Graph, users: Graph, starts: List<Int>, variables: List<Int> }

pub fn StartupUses.of(code: Source) -> StartupUses {
  var starts = List<Int>(), variables = List<Int>()
  for index, declaration in code.declarations {
    if declaration.is_startup { starts.push(index) }
    if declaration.kind == :variable { variables.push(index) }
  }

  edges: List<(Int, Int)> = code.direct_uses.map(use => (Int(use.from), Int(use.to)))
  uses = Graph.from_edges(code.declarations.size, edges) else panic("the graph is too large")
  StartupUses { users: uses.reversed(), uses, starts, variables }
}

pub fn StartupUses.is_empty(self) -> Bool { @starts.is_empty() }

// Each direct use on a way from start-up code to a wanted variable, within one package.
pub fn StartupUses.steps(
  self,
  is_wanted: fn(Int) -> Bool,
  are_together: fn(Int, Int) -> Bool,
) -> List<(Size, Size)> {
  // allow(slow-guard): the search takes longer than the guard.
  is_reached = @uses.reached_along(@starts, are_together)

  // allow(slow-guard): the search takes longer than the guard.
  reaches_variable = @users.reached_along(@variables.filter(is_wanted), are_together)
  var steps = List<(Size, Size)>()
  for from in 0..is_reached.size {
    if not is_reached[from] { continue }
    for to in @uses.successors(from) {
      if reaches_variable[to] and are_together(from, to) { steps.push((from, to)) }
    }
  }

  steps
}
