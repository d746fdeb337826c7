// What to change if shared code needs the rest: the fewest references to remove, so that no shared
// pin leads to an outside pin.
import graph { Flow, Network }
import ./conflict { Chain }
import ./needs { Need, Needs }
import ./pins { Pin, Problem }
import ./source { Reference }

// The chain runs from a shared pin to an outside pin. It crosses this reference, and no other
// that's cut.
pub data Cut { reference: Size, chain: Chain }

pub type Cuts { pub readonly problem: Problem, pub readonly list: List<Cut> }

const uncuttable = u32.max_value()

// Returns none if there's nothing to cut, or if bonds alone tie the pins so that no cut would help.
pub fn Cuts.find(problem: Problem, needs: Needs) -> Cuts? {
  claim if result is some(cuts) { cuts.problem == problem }

  flow = flow_from_outside(problem, needs)
  if flow.total == 0 or flow.total >= uncuttable { return none }

  code = problem.code
  references = crossings(code.references, flow.is_source_side).sorted_by(index => {
    (code.references[index].from, code.declarations[code.references[index].to].name)
  })

  Cuts { problem, list: with_shortest_chains(problem, needs, references) }
}

// A maximum flow, in which a reference carries one unit. Its minimum cut is the one nearest to its
// source, so it runs against the needs, and leaves the shared pins as much as it can. Edge number n
// is `needs.list[n]`.
fn flow_from_outside(problem: Problem, needs: Needs) -> Flow {
  source = problem.code.declarations.size
  sink = source + 1
  var edges: List<(Int, Int)> = needs.list.map(need => (Int(need.to), Int(need.from)))
  for pinned in problem.outside_pins() { edges.push((source, pinned)) }
  for pinned in problem.shared_pins() { edges.push((pinned, sink)) }

  var capacities = needs.list.map(need => if need.cause is :bond(_) { uncuttable } else { u32(1) })
  capacities.grow_to(edges.size, uncuttable)
  network = Network.from_edges(sink + 1, edges) else panic("the network is too large")
  network.max_flow(source, sink, capacities)
}

// The references from the shared side to the outside.
fn crossings(references: [Reference], is_outside: [Bool]) -> List<Size> {
  var found = List<Size>()
  for index, reference in references {
    if not is_outside[reference.from] and is_outside[reference.to] { found.push(index) }
  }

  found
}

// Every reference of a smallest set has a way in and a way out that avoid the others, or it
// wouldn't need cutting. So it's enough to make those cost more than any such way.
fn with_shortest_chains(problem: Problem, needs: Needs, references: [Size]) -> List<Cut> {
  listed = Set.of(references)
  costs = needs.list.map(need => {
    if need.cause is :reference(index) and listed.has(index) { uncuttable } else { u32(1) }
  })

  ways_in = needs.network.shortest_paths(problem.shared_pins(), costs)
  ways_out = needs.network.reversed().shortest_paths(problem.outside_pins(), costs)
  pin_of = Map.of(problem.pins, pin => (pin.declaration, pin))
  references.map(index => {
    reference = problem.code.references[index]
    way_in = ways_in.path(reference.from) else panic("a shared pin leads to each cut")
    way_out = ways_out.path(reference.to) else panic("each cut leads to an outside pin")
    steps = way_in.edges.map(edge => needs.list[edge])
      + [Need { from: reference.from, to: reference.to, cause: :reference(index) }]
      + way_out.edges.reversed().map(edge => needs.list[edge])
    Cut { reference: index, chain: chain_of(steps, pin_of) }
  })
}

fn chain_of(take steps: List<Need>, pin_of: Map<Size, Pin>) -> Chain {
  Chain { start: pin_of[steps[0].from], end: pin_of[steps[steps.size - 1].to], steps }
}
