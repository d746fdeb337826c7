// Chooses the set of units that earns the most in rewards, less penalties, where some units are
// forbidden and some drag others along. A minimum cut finds that set.
import graph { Components, Graph }
import ./flows { max_flow, uncuttable }

// A flow network whose first nodes are the units. Those on the source's side of a cut are chosen,
// and the cut's capacity is the rewards that are missed plus the penalties that are paid.
pub type Choice {
  source: Size,
  sink: Size,
  node_count: Size,
  edges: List<(Int, Int)> = [],
  capacities: List<u32> = [],
}

pub fn Choice.among(units: Size) -> Choice {
  Choice { source: units, sink: units + 1, node_count: units + 2 }
}

pub fn Choice.forbid(edit self, unit: Size) { @connect(unit, @sink, uncuttable) }

// If `leader` is chosen, `follower` has to be.
pub fn Choice.drag(edit self, leader: Size, follower: Size) {
  @connect(leader, follower, uncuttable)
}

pub fn Choice.reward_all(edit self, units: [Size], reward: u32) {
  all = @add_node()
  @connect(@source, all, reward)
  for unit in units { @drag(all, unit) }
}

// The penalty is paid if some of the units are chosen, but not all.
pub fn Choice.penalize_parting(edit self, units: [Size], penalty: u32) {
  if units.is_empty() { return }
  any = @add_node()
  all = @add_node()
  @connect(any, all, penalty)
  for unit in units {
    @drag(unit, any)
    @drag(all, unit)
  }
}

// All of the units are chosen, or none is.
pub fn Choice.keep_together(edit self, units: [Size]) { @penalize_parting(units, uncuttable) }

fn Choice.add_node(edit self) -> Size {
  @node_count += 1
  @node_count - 1
}

fn Choice.connect(edit self, from: Size, to: Size, capacity: u32) {
  @edges.push((from, to))
  @capacities.push(capacity)
}

// Whether each node is chosen. Of the sets that do equally well, this takes the smallest.
//
// A flow makes a pass for each length of path, which takes minutes on a long chain of uncuttable
// edges. So those are shortened first, in two ways that change no cut.
pub fn Choice.best(self) -> List<Bool> {
  groups = @inseparable_groups()
  group_of = groups.labels.map(label => Size(label))
  var merged = Choice { source: group_of[@source], sink: group_of[@sink], node_count: groups.count }
  for index, edge in @edges {
    (from, to) = (group_of[edge.0], group_of[edge.1])
    if from != to and from != merged.sink { merged.connect(from, to, @capacities[index]) }
  }

  drags = merged.graph_of(merged.drags())
  for (leader, follower) in shortcuts(drags) { merged.drag(leader, follower) }
  for (follower, leader) in shortcuts(drags.reversed()) { merged.drag(leader, follower) }

  is_chosen = merged.source_side()
  group_of.map(group => is_chosen[group])
}

// Nodes that drag each other are chosen together or not at all. The sink is never chosen, so it may
// as well drag every node. That puts all those that would drag a forbidden unit in its group.
fn Choice.inseparable_groups(self) -> Components {
  var drags = @drags()
  for node in 0..@node_count { drags.push((@sink, node)) }
  @graph_of(drags).strongly_connected_components()
}

// The edges that no cut can cross.
fn Choice.drags(self) -> List<(Int, Int)> {
  var drags = List<(Int, Int)>()
  for index, edge in @edges {
    if @capacities[index] == uncuttable { drags.push(edge) }
  }

  drags
}

fn Choice.graph_of(self, edges: [(Int, Int)]) -> Graph {
  Graph.from_edges(@node_count, edges) else panic("the graph is too large")
}

// Pairs nodes with one from further along their longest chain, which puts any link within a few
// steps of those before it. The graph mustn't have a circle.
fn shortcuts(chains: Graph) -> List<(Size, Size)> {
  var found = List<(Size, Size)>(), depths = List.filled(chains.node_count, 0)
  var jumps = List.filled_by(chains.node_count, node => Size(node))
  order = chains.reverse_toposort() catch _ { panic("there's a circle") }
  for node in order {
    next = chains.successors(node).max_by(it => depths[it]) else continue
    depths[node] = depths[next] + 1
    jumps[node] = next

    // Two jumps of one length are joined, so they span 1, 3, 7, 15... links.
    (middle, end) = (jumps[next], jumps[jumps[next]])
    if end != next and depths[next] - depths[middle] == depths[middle] - depths[end] {
      jumps[node] = end
      found.push((node, end))
    }
  }

  found
}

fn Choice.source_side(self) -> List<Bool> {
  max_flow(@node_count, @edges, @capacities, @source, @sink).is_source_side
}
