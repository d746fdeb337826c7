// References and bonds as one graph. If one declaration needs another, its package has to be the
// other's, or import it. A bond is a need in both directions.
import graph { Graph, Network }
import ./problem { Problem }
import ./source { Source }

// The index of a reference or a bond in the source.
pub type Cause = reference(Size) | bond(Size)

pub data Need { from: Size, to: Size, cause: Cause }

spec fn is_step(code: Source, from: Size, to: Size) -> Bool {
  (any r in code.references { r.from == from and r.to == to })
    or (any bond in code.bonds { bond.first == from and bond.second == to })
    or (any bond in code.bonds { bond.second == from and bond.first == to })
}

// Each declaration on the route refers to the next, or is bound to it.
pub spec fn is_route(code: Source, route: [Size]) -> Bool {
  route.size > 0
    and (every declaration in route { declaration < code.declarations.size })
    and every i in 1..route.size { is_step(code, route[i - 1], route[i]) }
}

// Edge number n of the network is `list[n]`.
pub data Needs { list: List<Need>, network: Network }

pub fn Needs.of(code: Source) -> Needs {
  var list = List<Need>()
  for index, reference in code.references {
    list.push(Need { from: reference.from, to: reference.to, cause: :reference(index) })
  }

  for index, bond in code.bonds {
    list.push(Need { from: bond.first, to: bond.second, cause: :bond(index) })
    list.push(Need { from: bond.second, to: bond.first, cause: :bond(index) })
  }

  edges: List<(Int, Int)> = list.map(need => (Int(need.from), Int(need.to)))
  network = Network.from_edges(code.declarations.size, edges) else panic("the graph is too large")
  Needs { list, network }
}

// A graph of the packages, with an edge wherever one's pins need another's, directly or not. Every
// division has to respect these, and if they don't form a circle, some division does.
pub fn Needs.between_packages(self, problem: Problem) -> Graph {
  pinned_to = List.filled_by(problem.packages.size, package => problem.pinned_to(package))
  Graph.filled_by(problem.packages.size, (edges, package) => {
    // allow(slow-guard): the search takes longer than the guard.
    is_needed = @network.graph.reached(pinned_to[package])
    for used in 0..problem.packages.size {
      if used != package and pinned_to[used].any(pinned => is_needed[pinned]) { edges.add(used) }
    }
  })
}
