// Maximum flows, which find both the best set of units to move and the fewest references to cut.
import graph { Flow, Network }

// The capacity of an edge that a minimum cut crosses only if every cut has to.
pub const uncuttable = u32.max_value()

// Edge number n has `capacities[n]`.
pub fn max_flow(
  node_count: Size,
  edges: [(Int, Int)],
  capacities: [u32],
  source: Size,
  sink: Size,
) -> Flow {
  network = Network.from_edges(node_count, edges) else panic("the network is too large")
  network.max_flow(source, sink, capacities)
}
