// What to change if shared code needs the rest: the fewest references to remove, so that no shared
// pin leads to an outside pin.
import graph { Flow }
import ./conflict { Chain, chain_descends, is_chain }
import ./flows { max_flow, uncuttable }
import ./needs { Need, Needs }
import ./plan { Layout, obeys_rules }
import ./problem { Pin, Problem }
import ./source { Reference }

// The chain runs from a shared pin to an outside pin. It crosses this reference, and no other
// that's cut.
pub data Cut { reference: Size, chain: Chain }

pub type Cuts { pub readonly problem: Problem, pub readonly list: List<Cut> }
  claim @list.size > 0 and every cut in @list { leads_outside(@problem, cut.chain) }
  claim is_enough(@problem, @list.map(cut => cut.reference))
  claim every removed: List<Size> {
    if is_enough(@problem, removed) { removed.size >= @list.size }
  }

fn leads_outside(problem: Problem, chain: Chain) -> Bool {
  is_chain(problem, chain)
    and problem.shared.has(chain.start.package)
    and not problem.shared.has(chain.end.package)
}

spec fn crosses_any(chain: Chain, references: [Size]) -> Bool {
  any step in chain.steps { step.cause is :reference(index) and references.has(index) }
}

// Once these references are removed, no shared pin leads to an outside pin.
spec fn is_enough(problem: Problem, removed: [Size]) -> Bool {
  every chain: Chain {
    if leads_outside(problem, chain) { crosses_any(chain, removed) }
  }
}

// Nobody is asked to cut anything if there was a division after all.
pub proof fn cutting_is_justified(cuts: Cuts, layout: Layout) {
  claim not obeys_rules(cuts.problem, layout)

  if obeys_rules(cuts.problem, layout) { chain_descends(cuts.problem, layout, cuts.list[0].chain) }
}

// The search isn't proved, so it has to show its reasons. The list is enough if nothing else leads
// from the shared side to the outside. No fewer would do if there are as many `witnesses`, which
// are chains that lead outside and have no reference in common.
fn Cuts.checked(problem: Problem, list: [Cut], is_outside: [Bool], witnesses: [Chain]) -> Cuts? {
  claim if result is some(cuts) { cuts.problem == problem }

  references = list.map(cut => cut.reference)
  if list.is_empty() or not list.all(cut => leads_outside(problem, cut.chain)) { return none }
  if not separates(problem, is_outside, Set.of(references)) { return none }
  prove every chain: Chain {
    if leads_outside(problem, chain) { crosses_any(chain, references) }
  } by {
    chain_is_cut(problem, is_outside, references, chain)
  }

  users = last_users(witnesses)
  if witnesses.size != list.size or not are_disjoint(problem, witnesses, users) { return none }
  prove every removed: List<Size> {
    if is_enough(problem, removed) { removed.size >= witnesses.size }
  } by {
    each_needs_a_cut(problem, witnesses, users, removed)
  }

  Cuts { problem, list }
}

fn separates(problem: Problem, is_outside: [Bool], removed: Set<Size>) -> Bool {
  code = problem.code
  is_outside.size >= code.declarations.size
    and problem.pins.all(pin => is_outside[pin.declaration] != problem.shared.has(pin.package))
    and code.bonds.all(bond => is_outside[bond.first] == is_outside[bond.second])
    and every index, r in code.references {
      is_outside[r.from] or not is_outside[r.to] or removed.has(index)
    }
}

proof fn chain_is_cut(problem: Problem, is_outside: [Bool], removed: [Size], chain: Chain) {
  require separates(problem, is_outside, Set.of(removed)), leads_outside(problem, chain)
  claim crosses_any(chain, removed)

  // Otherwise it would never leave the shared side.
  if not crosses_any(chain, removed) {
    prove every i in 0..chain.steps.size { is_outside.get(chain.steps[i].to) == false }
  }
}

// For each reference, the last of the chains that crosses it.
fn last_users(chains: [Chain]) -> Map<Size, Size> {
  var users = Map<Size, Size>()
  for user, chain in chains {
    for step in chain.steps {
      if step.cause is :reference(index) { users[index] = user }
    }
  }

  users
}

fn are_disjoint(problem: Problem, chains: [Chain], users: Map<Size, Size>) -> Bool {
  every user, chain in chains {
    leads_outside(problem, chain)
      and chain.steps.all(step => step.cause is not :reference(index) or users.get(index) == user)
  }
}

proof fn each_needs_a_cut(
  problem: Problem,
  chains: [Chain],
  users: Map<Size, Size>,
  removed: [Size],
) {
  require are_disjoint(problem, chains, users), is_enough(problem, removed)
  claim removed.size >= chains.size

  // A removed reference breaks at most one of the chains, and each has to be broken.
  broken = removed.map(index => Int(users.get(index) else chains.size))
  pigeonhole(range_list(0, chains.size), user => user, broken)
}

// Returns none if there's nothing to cut, or if bonds alone tie the pins so that no cut would help.
pub fn Cuts.find(problem: Problem, needs: Needs) -> Cuts? {
  claim if result is some(cuts) { cuts.problem == problem }

  flow = flow_from_outside(problem, needs)
  if flow.total == 0 or flow.total >= uncuttable { return none }

  code = problem.code
  references = crossings(code.references, flow.is_source_side).sorted_by(index => {
    (code.references[index].from, code.declarations[code.references[index].to].name)
  })

  list = with_shortest_chains(problem, needs, references)
  witnesses = chains_of_flow(problem, needs, flow)
  Cuts.checked(problem, list, flow.is_source_side, witnesses) else panic("these aren't the cuts")
}

// A maximum flow, in which a reference carries one unit. Its minimum cut is the one nearest to its
// source, so it runs against the needs, and leaves the shared pins as much as it can. Edge number n
// is `needs.list[n]`, and those from the shared pins to the sink come next.
fn flow_from_outside(problem: Problem, needs: Needs) -> Flow {
  source = problem.code.declarations.size
  sink = source + 1
  var edges: List<(Int, Int)> = needs.list.map(need => (Int(need.to), Int(need.from)))
  for pinned in problem.shared_pins() { edges.push((pinned, sink)) }
  for pinned in problem.outside_pins() { edges.push((source, pinned)) }

  var capacities = needs.list.map(need => if need.cause is :bond(_) { uncuttable } else { u32(1) })
  capacities.grow_to(edges.size, uncuttable)
  max_flow(sink + 1, edges, capacities, source, sink)
}

// The references from the shared side to the outside.
fn crossings(references: [Reference], is_outside: [Bool]) -> List<Size> {
  var found = List<Size>()
  for index, reference in references {
    if not is_outside[reference.from] and is_outside[reference.to] { found.push(index) }
  }

  found
}

// Every reference of a smallest set has a way in and a way out that avoid the others, or it
// wouldn't need cutting. So it's enough to make those cost more than any such way.
fn with_shortest_chains(problem: Problem, needs: Needs, references: [Size]) -> List<Cut> {
  listed = Set.of(references)
  costs = needs.list.map(need => {
    if need.cause is :reference(index) and listed.has(index) { uncuttable } else { u32(1) }
  })

  // allow(slow-guard): the search takes longer than the guard.
  ways_in = needs.network.shortest_paths(problem.shared_pins(), costs)

  // allow(slow-guard): the search takes longer than the guard.
  ways_out = needs.network.reversed().shortest_paths(problem.outside_pins(), costs)
  pin_of = Map.of(problem.pins.keys(), pin => (pin.declaration, pin))
  references.map(index => {
    reference = problem.code.references[index]
    way_in = ways_in.path(reference.from) else panic("a shared pin leads to each cut")
    way_out = ways_out.path(reference.to) else panic("each cut leads to an outside pin")
    steps = way_in.edges.map(edge => needs.list[edge])
      + [Need { from: reference.from, to: reference.to, cause: :reference(index) }]
      + way_out.edges.reversed().map(edge => needs.list[edge])
    Cut { reference: index, chain: chain_of(steps, pin_of) }
  })
}

// Traces each unit of the flow back from its shared pin.
fn chains_of_flow(problem: Problem, needs: Needs, flow: Flow) -> List<Chain> {
  var untraced = List.filled(problem.code.declarations.size, List<Need>())
  for edge, need in needs.list { untraced[need.from].grow_by(flow.edge_flows[edge], need) }

  pin_of = Map.of(problem.pins.keys(), pin => (pin.declaration, pin))
  ends = Set.of(problem.outside_pins())
  var chains = List<Chain>()
  for position, start in problem.shared_pins() {
    for _ in 0..flow.edge_flows[needs.list.size + position] {
      var steps = List<Need>(), at = start
      while not ends.has(at) {
        step = untraced[at].pop() else panic("a flow only begins at an outside pin")
        steps.push(step)
        at = step.to
      }

      chains.push(chain_of(steps, pin_of))
    }
  }

  chains
}

fn chain_of(take steps: List<Need>, pin_of: Map<Size, Pin>) -> Chain {
  Chain { start: pin_of[steps[0].from], end: pin_of[steps[steps.size - 1].to], steps }
}
