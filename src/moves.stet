// Improves a division by local moves. Moving one unit seldom helps, since a name stays exposed
// until all who mention it are together, and a unit drags others along. So a move takes the best
// set of units to one package, and a minimum cut finds that set.
import graph { Components, Graph, Network }
import ./division { Division, layers_of }
import ./units { Secret, Units }

pub fn improve(units: Units, take start: Division) -> Division {
  var division = start
  loop {
    settle(units, edit division)
    if restack_each(units, edit division) { continue }

    // Tidying never exposes a name, but it may open the way to hiding one.
    settled = division.exposure(units)
    settle(tidying_goal(units, division, exposed_uses(units, division)), edit division)
    join_startup_code(units, edit division)
    if division.exposure(units) >= settled { return division }
  }
}

// Gathers units into each layer in turn, until that hides no more names.
fn settle(units: Units, edit division: Division) {
  loop {
    before = division.exposure(units)
    for layer in 0..division.stack.size { gather(units, edit division, layer) }
    if division.exposure(units) >= before { return }
  }
}

// A goal that rewards bringing each pair of units together. It lets no other name out, and parts no
// start-up code from a variable.
fn tidying_goal(units: Units, division: Division, pairs: [(Size, Size)]) -> Units {
  var secrets = pairs.map(pair => tie(pair, 1))
  for step in division.setup_steps(units, _ => true) { secrets.push(tie(step, uncuttable)) }
  for secret in units.secrets {
    if not division.exposes(secret) { secrets.push(Secret { ..secret, weight: uncuttable }) }
  }

  Units { ..units, secrets }
}

fn tie(pair: (Size, Size), weight: u32) -> Secret {
  Secret { owner: pair.0, sharers: [pair.0, pair.1], weight }
}

// Once a name is exposed, more uses from outside cost nothing, which would leave code far from the
// private parts that it works on. This pairs each such name's owner with each of its users.
fn exposed_uses(units: Units, division: Division) -> List<(Size, Size)> {
  units.secrets.filter(secret => division.exposes(secret)).flat_map(secret => {
    secret.sharers.filter(unit => unit != secret.owner).map(user => (secret.owner, user))
  })
}

// A package that's shared alone would miss start-up code that was left above its variables. This
// sees which would meet if a package took in all that it could, and then moves only what those
// need.
fn join_startup_code(units: Units, edit division: Division) {
  if units.setups.is_empty() { return }
  loop {
    before = copy division.layer_of
    for layer, package in copy division.stack {
      pinned = units.list.find_where(unit => unit.pinned_to == package) else {
        panic("every package has a pin")
      }

      everything = List.filled_by(units.list.size, unit => (Size(pinned), Size(unit)))
      var fullest = copy division
      gather(tidying_goal(units, division, everything), edit fullest, layer)

      // A higher variable waits for its own layer, or this one would get code that it has no use
      // for.
      steps = fullest.setup_steps(units, unit => division.layer_of[unit] <= layer)
      gather(tidying_goal(units, division, steps), edit division, layer)
    }

    if division.layer_of == before { return }
  }
}

// Tries each package in each other layer, and returns whether that hid any names.
fn restack_each(units: Units, edit division: Division) -> Bool {
  before = division.exposure(units)
  for from in 0..division.stack.size {
    for to in 0..division.stack.size {
      if to == from or to == from - 1 { continue }  // That swap has been tried from below.
      restacked = restack(units, division, from, to) else continue
      if restacked.exposure(units) < division.exposure(units) { division = restacked }
    }
  }

  division.exposure(units) < before
}

// Shifts a package to another layer, which turns some imports around, and lets it trade units with
// the package whose layer it took. Returns none if the pins don't allow that.
fn restack(units: Units, division: Division, from: Size, to: Size) -> Division? {
  var stack = division.stack
  stack.insert(to, stack.remove(from))
  layers = layers_of(stack)
  var restacked = try Division.fit(units, stack, unit => layers[division.package_of(unit)])
  gather(units, edit restacked, to)
  gather(units, edit restacked, layers[division.stack[to]])
  restacked
}

// Moves to the target layer the set of units that leaves the fewest names exposed. Of the sets that
// do equally well it takes the smallest, so nothing moves for nothing.
fn gather(units: Units, edit division: Division, target: Size) {
  layer_of = division.layer_of
  var choice = Choice.among(units.list.size)
  for index, unit in units.list {
    if layer_of[index] == target { continue }
    if unit.pinned_to is not none { choice.forbid(index) }

    // A unit can't sink below what it needs, or rise above what needs it.
    for needed in unit.needs {
      if layer_of[needed] > target { choice.drag(index, needed) }
      if layer_of[index] < target { choice.drag(needed, index) }
    }
  }

  for secret in units.secrets {
    outside = secret.sharers.filter(unit => layer_of[unit] != target)
    if division.exposes(secret) {
      choice.reward_all(outside, secret.weight)
    } else if not outside.is_empty() {
      choice.penalize_parting(outside, secret.weight)
    }
  }

  is_chosen = choice.best()
  for unit, edit layer in division.layer_of {
    if is_chosen[unit] { layer = target }
  }
}

// A flow network whose first nodes are the units. Those on the source's side of a cut are chosen,
// and the cut's capacity is the rewards that are missed plus the penalties that are paid.
type Choice {
  source: Size,
  sink: Size,
  node_count: Size,
  edges: List<(Int, Int)> = [],
  capacities: List<u32> = [],
}

const uncuttable = u32.max_value()

fn Choice.among(units: Size) -> Choice {
  Choice { source: units, sink: units + 1, node_count: units + 2 }
}

fn Choice.forbid(edit self, unit: Size) { @connect(unit, @sink, uncuttable) }

// If `leader` is chosen, `follower` has to be.
fn Choice.drag(edit self, leader: Size, follower: Size) { @connect(leader, follower, uncuttable) }

fn Choice.reward_all(edit self, units: [Size], reward: u32) {
  all = @add_node()
  @connect(@source, all, reward)
  for unit in units { @drag(all, unit) }
}

// The penalty is paid if some of the units are chosen, but not all.
fn Choice.penalize_parting(edit self, units: [Size], penalty: u32) {
  any = @add_node()
  all = @add_node()
  @connect(any, all, penalty)
  for unit in units {
    @drag(unit, any)
    @drag(all, unit)
  }
}

fn Choice.add_node(edit self) -> Size {
  @node_count += 1
  @node_count - 1
}

fn Choice.connect(edit self, from: Size, to: Size, capacity: u32) {
  @edges.push((from, to))
  @capacities.push(capacity)
}

// Whether each node is chosen. A flow makes a pass for each length of path, which takes minutes on
// a long chain of uncuttable edges. So those are shortened first, in two ways that change no cut.
fn Choice.best(self) -> List<Bool> {
  groups = @inseparable_groups()
  group_of = groups.labels.map(label => Size(label))
  var merged = Choice { source: group_of[@source], sink: group_of[@sink], node_count: groups.count }
  for index, edge in @edges {
    (from, to) = (group_of[edge.0], group_of[edge.1])
    if from != to and from != merged.sink { merged.connect(from, to, @capacities[index]) }
  }

  drags = merged.graph_of(merged.drags())
  for (leader, follower) in shortcuts(drags) { merged.drag(leader, follower) }
  for (follower, leader) in shortcuts(drags.reversed()) { merged.drag(leader, follower) }

  is_chosen = merged.source_side()
  group_of.map(group => is_chosen[group])
}

// Nodes that drag each other are chosen together or not at all. The sink is never chosen, so it may
// as well drag every node. That puts all those that would drag a forbidden unit in its group.
fn Choice.inseparable_groups(self) -> Components {
  var drags = @drags()
  for node in 0..@node_count { drags.push((@sink, node)) }
  @graph_of(drags).strongly_connected_components()
}

// The edges that no cut can cross.
fn Choice.drags(self) -> List<(Int, Int)> {
  var drags = List<(Int, Int)>()
  for index, edge in @edges {
    if @capacities[index] == uncuttable { drags.push(edge) }
  }

  drags
}

fn Choice.graph_of(self, edges: [(Int, Int)]) -> Graph {
  Graph.from_edges(@node_count, edges) else panic("the graph is too large")
}

// Pairs nodes with one from further along their longest chain, which puts any link within a few
// steps of those before it. The graph mustn't have a circle.
fn shortcuts(chains: Graph) -> List<(Size, Size)> {
  var found = List<(Size, Size)>(), depths = List.filled(chains.node_count, 0)
  var jumps = List.filled_by(chains.node_count, node => Size(node))
  order = chains.reverse_toposort() catch _ { panic("there's a circle") }
  for node in order {
    next = chains.successors(node).max_by(it => depths[it]) else continue
    depths[node] = depths[next] + 1
    jumps[node] = next

    // Two jumps of one length are joined, so they span 1, 3, 7, 15... links.
    (middle, end) = (jumps[next], jumps[jumps[next]])
    if end != next and depths[next] - depths[middle] == depths[middle] - depths[end] {
      jumps[node] = end
      found.push((node, end))
    }
  }

  found
}

fn Choice.source_side(self) -> List<Bool> {
  network = Network.from_edges(@node_count, @edges) else panic("the network is too large")
  network.max_flow(@source, @sink, @capacities).is_source_side
}
