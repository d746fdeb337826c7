// A lift moves some unpinned declarations into one package that's above theirs. It's free if it
// breaks no rule and parts nothing that belongs together, and a plan must leave none that is.
import graph { Graph }
import ./plan { Layout, Plan, obeys_rules }
import ./problem { Problem }
import ./source { Source }

// A proof may make a route longer, so its list has no limit.
spec data Route { stops: List<Size> } where stops.size > 0

spec fn Route.start(self) -> Size { @stops[0] }
spec fn Route.end(self) -> Size { @stops[@stops.size - 1] }

// The route leads by direct uses to a variable.
spec fn reaches_variable(code: Source, route: Route) -> Bool {
  (every declaration in route.stops { declaration < code.declarations.size })
    and code.declarations[route.end()].kind == :variable
    and every i in 1..route.stops.size {
      any use in code.direct_uses { use.from == route.stops[i - 1] and use.to == route.stops[i] }
    }
}

// Two declarations were in one package, and no longer are.
spec fn are_parted(before: [Size], after: [Size], one: Size, other: Size) -> Bool {
  before.get(one) == before.get(other) and after.get(one) != after.get(other)
}

// Nothing is parted from a private name that it mentions, or from one that has to match that name.
// So no more names are exposed, either.
spec fn keeps_names_near(code: Source, before: [Size], after: [Size]) -> Bool {
  every group in code.name_groups {
    every name in group.names {
      every mention in group.mentions { not are_parted(before, after, mention, name.declaration) }
    }
  }
}

spec fn keeps_startup_joined(code: Source, before: [Size], after: [Size]) -> Bool {
  every route: Route {
    if reaches_variable(code, route) and code.declarations[route.start()].is_startup {
      not are_parted(before, after, route.start(), route.end())
    }
  }
}

// `after` has each declaration's package once the lift is made.
spec fn is_free_lift(plan: Plan, after: List<Size>, target: Size) -> Bool {
  (code, before, layers) = (plan.problem.code, plan.layout.homes, plan.layout.layers)
  obeys_rules(plan.problem, Layout { homes: after, layers })
    and (any declaration, home in before { after[declaration] != home })
    and (every declaration, home in before {
      after[declaration] == home or (after[declaration] == target and layers[target] > layers[home])
    })
    and keeps_names_near(code, before, after)
    and keeps_startup_joined(code, before, after)
}

pub spec fn leaves_no_free_lift(plan: Plan) -> Bool {
  every after: List<Size> {
    every target: Size { not is_free_lift(plan, after, target) }
  }
}

// The harm that lifting is there to prevent: code that has nothing to do with a lower package is
// never handed over with it.
pub proof fn unrelated_code_is_on_top(plan: Plan, declaration: Size, package: Size) {
  require leaves_no_free_lift(plan), is_unrelated(plan.problem, declaration)
  require package < plan.layout.layers.size
  claim plan.layout.layers[package] <= plan.layout.layers[plan.layout.homes[declaration]]

  homes = plan.layout.homes
  after = homes[..declaration] + [package] + homes[declaration + 1..]
  prove not is_free_lift(plan, after, package)
}

// It isn't pinned, used, bound or start-up code, and it shares no private name.
spec fn is_unrelated(problem: Problem, declaration: Size) -> Bool {
  code = problem.code
  declaration < code.declarations.size
    and not code.declarations[declaration].is_startup
    and (every pin in problem.pins { pin.declaration != declaration })
    and (every r in code.references { r.to != declaration })
    and (every use in code.direct_uses { use.to != declaration })
    and (every bond in code.bonds { bond.first != declaration and bond.second != declaration })
    and every group in code.name_groups { not group.mentions.has(declaration) }
}

// Code rises a package at a time, lowest first, so that it stops wherever it meets a private name
// that it uses. This ends, since nothing ever goes down.
pub fn lift_all(take start: Plan) -> Plan {
  claim result.problem == (old start).problem and leaves_no_free_lift(result)

  var plan = start
  while next_lift(plan) is some(layout) {
    plan = Plan.checked(plan.problem, layout) else panic("the lift breaks a rule")
  }

  plan
}

// Finds the lowest package with code that its pins don't hold, and lifts that code into the next.
fn next_lift(plan: Plan) -> Layout? {
  claim if result is none { leaves_no_free_lift(plan) }

  Layout { homes, layers } = plan.layout
  held = find_held(plan)
  loose = List.filled_by(homes.size, index => Size(index)).filter(index => not held.has(u32(index)))
  lowest = try loose.map(index => layers[homes[index]]).min()
  next = try plan.bottom_up().first_where(package => layers[package] > lowest)
  var lifted = homes
  for index in loose {
    if layers[homes[index]] == lowest { lifted[index] = next }
  }

  Layout { homes: lifted, layers }
}

spec fn cannot_rise(plan: Plan, declaration: Size) -> Bool {
  every after: List<Size> {
    every target: Size {
      if is_free_lift(plan, after, target) {
        after.get(declaration) == plan.layout.homes.get(declaration)
      }
    }
  }
}

spec fn reaches_held_variable(plan: Plan, route: Route) -> Bool {
  reaches_variable(plan.problem.code, route)
    and plan.layout.homes[route.start()] == plan.layout.homes[route.end()]
    and cannot_rise(plan, route.end())
}

// The search has two nodes for each of the `size` declarations. Node n says that declaration n
// can't rise. Node size + n says that it leads by direct uses to a variable in its package that
// can't, which holds it only if it's start-up code.
spec fn is_held(plan: Plan, node: Int) -> Bool {
  size = plan.layout.homes.size
  if node < size { return node >= 0 and cannot_rise(plan, node) }
  any route: Route {
    reaches_held_variable(plan, route) and size + route.start() == node
  }
}

// The nodes that the pins hold, directly or not.
fn find_held(plan: Plan) -> Set<u32> {
  claim every node in result { is_held(plan, Int(node)) }

  edges = holds_by_need(plan) + holds_by_name(plan) + holds_by_startup(plan)
  holds = Graph.from_edges(2 * plan.layout.homes.size, edges) else panic("the graph is too large")
  pinned = plan.problem.pins.map(pin => Int(pin.declaration))
  prove are_holds(plan, edges)
  prove every node in pinned { is_held(plan, node) }

  // allow(slow-guard): the search takes longer than the guard.
  nodes = holds.reachable(pinned)
  prove every i in 0..nodes.size { is_held(plan, Int(nodes[i])) }
  Set.of(nodes)
}

// If the first node of a pair is held, so is the second.
spec fn are_holds(plan: Plan, edges: [(Int, Int)]) -> Bool {
  every edge in edges {
    if is_held(plan, edge.0) { is_held(plan, edge.1) }
  }
}

fn holds_by_need(plan: Plan) -> List<(Int, Int)> {
  claim are_holds(plan, result)

  (code, homes) = (plan.problem.code, plan.layout.homes)
  var edges = List<(Int, Int)>()
  for r in code.references {
    if homes[r.from] == homes[r.to] { edges.push((r.from, r.to)) }
  }

  for bond in code.bonds {
    edges.push((bond.first, bond.second))
    edges.push((bond.second, bond.first))
  }

  edges
}

// Many names may have to match, so one of them in each package stands for the others there.
fn holds_by_name(plan: Plan) -> List<(Int, Int)> {
  claim are_holds(plan, result)

  homes = plan.layout.homes
  var edges = List<(Int, Int)>()
  for group in plan.problem.code.name_groups {
    owners = Map.of(group.names, name => (homes[name.declaration], name.declaration))
    for mention in group.mentions {
      owner = owners.get(homes[mention]) else continue
      edges.push((owner, mention))
      edges.push((mention, owner))
    }
  }

  edges
}

// A variable holds the start-up code that has joined it. That code's needs hold the variable in
// turn.
fn holds_by_startup(plan: Plan) -> List<(Int, Int)> {
  claim are_holds(plan, result)

  (code, homes) = (plan.problem.code, plan.layout.homes)
  var edges = List<(Int, Int)>()
  for index, declaration in code.declarations {
    invariant are_holds(plan, edges)

    proof route_holds_its_start(plan, Route { stops: [Size(index)] })
    if declaration.kind == :variable { edges.push((index, homes.size + index)) }
    if declaration.is_startup { edges.push((homes.size + index, index)) }
  }

  for use in code.direct_uses {
    invariant are_holds(plan, edges)

    if homes[use.from] != homes[use.to] { continue }
    prove every route: Route {
      if reaches_held_variable(plan, route) and route.start() == use.to {
        is_held(plan, homes.size + use.from)
      }
    } by {
      route_holds_its_start(plan, Route { stops: [use.from] + route.stops })
    }

    edges.push((homes.size + use.to, homes.size + use.from))
  }

  edges
}

// This shows the prover which route to use.
proof fn route_holds_its_start(plan: Plan, route: Route) {
  claim if reaches_held_variable(plan, route) {
    is_held(plan, plan.layout.homes.size + route.start())
  }
}
