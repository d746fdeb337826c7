// Evidence that no division can honor the pins.
import ./needs { Need, Needs }
import ./plan { Layout, may_use, obeys_rules }
import ./problem { Pin, Problem }
import ./source { Source }

// How one pinned declaration needs another that's pinned to a different package.
pub data Chain { start: Pin, steps: List<Need>, end: Pin }

// In a circle, each chain ends in the package where the next begins, and the last ends where the
// first begins.
pub type Obstacle = circle(List<Chain>) | imports_main(Chain)

pub fn Obstacle.chains(self) -> List<Chain> {
  match self {
    :circle(circle) => circle
    :imports_main(chain) => [chain]
  }
}

pub type Conflict { pub readonly problem: Problem, pub readonly obstacle: Obstacle }
  claim is_real(@problem, @obstacle)

fn is_real(problem: Problem, obstacle: Obstacle) -> Bool {
  match obstacle {
    :circle(circle) => is_circle(problem, circle)
    :imports_main(chain) => is_chain(problem, chain) and problem.main_package() == chain.end.package
  }
}

fn is_in_source(code: Source, need: Need) -> Bool {
  match need.cause {
    :reference(index) =>
      code.references.get(index) is some(r) and r.from == need.from and r.to == need.to
    :bond(index) => code.bonds.get(index) is some(bond)
      and ((bond.first == need.from and bond.second == need.to)
        or (bond.second == need.from and bond.first == need.to))
  }
}

pub fn is_chain(problem: Problem, chain: Chain) -> Bool {
  steps = chain.steps
  problem.pins.has(chain.start)
    and problem.pins.has(chain.end)
    and chain.start.package != chain.end.package
    and steps.size > 0
    and steps[0].from == chain.start.declaration
    and steps[steps.size - 1].to == chain.end.declaration
    and steps.all(step => is_in_source(problem.code, step))
    and every i in 1..steps.size { steps[i - 1].to == steps[i].from }
}

fn is_circle(problem: Problem, circle: [Chain]) -> Bool {
  circle.size > 0
    and circle[circle.size - 1].end.package == circle[0].start.package
    and circle.all(chain => is_chain(problem, chain))
    and every i in 1..circle.size { circle[i - 1].end.package == circle[i].start.package }
}

// The harm of refusing is that there was a division after all. There never is.
pub proof fn refusal_is_justified(conflict: Conflict, layout: Layout) {
  claim not obeys_rules(conflict.problem, layout)

  if obeys_rules(conflict.problem, layout) {
    match conflict.obstacle {
      :imports_main(chain) => chain_descends(conflict.problem, layout, chain)
      :circle(circle) => {
        // Each chain ends lower than it starts, so the circle would end below where it began.
        prove every chain in circle {
          descends(layout, chain.start.package, chain.end.package)
        } by {
          // No step of a chain goes up, and its two ends are in different packages.
          chain_descends(conflict.problem, layout, chain)
        }

        prove every i in 0..circle.size {
          descends(layout, circle[0].start.package, circle[i].end.package)
        }
      }
    }
  }
}

pub spec fn descends(layout: Layout, user: Size, used: Size) -> Bool {
  user != used and may_use(layout, user, used)
}

pub proof fn chain_descends(problem: Problem, layout: Layout, chain: Chain) {
  require obeys_rules(problem, layout), is_chain(problem, chain)
  claim descends(layout, chain.start.package, chain.end.package)

  homes = layout.homes
  prove every i in 0..chain.steps.size {
    may_use(layout, chain.start.package, homes[chain.steps[i].to])
  }
}

// Returns none if the pins can be honored. Otherwise each chain is as short as it can be.
pub fn Conflict.find(problem: Problem, needs: Needs) -> Conflict? {
  claim if result is some(conflict) { conflict.problem == problem }

  obstacle = try find_obstacle(problem, needs)
  if not is_real(problem, obstacle) { panic("the conflict that was found isn't one") }
  Conflict { problem, obstacle }
}

fn find_obstacle(problem: Problem, needs: Needs) -> Obstacle? {
  forced = needs.between_packages(problem)
  for package in 0..problem.packages.size {
    if problem.main_package() is some(main) and forced.successors(package).has(u32(main)) {
      return :imports_main(shortest_chain(problem, needs, package, main))
    }

    if forced.shortest_path(package, other => other == package) is some(route) {
      return :circle(List.filled_by(route.size - 1, i => {
        shortest_chain(problem, needs, route[i], route[i + 1])
      }))
    }
  }

  none
}

fn shortest_chain(problem: Problem, needs: Needs, user: Size, used: Size) -> Chain {
  // allow(slow-guard): the search takes longer than the guard.
  paths =
    needs.network.shortest_paths(problem.pinned_to(user), List.filled(needs.list.size, u32(1)))
  candidates = problem.pinned_to(used).filter_map(end => (end, try paths.cost(end)))
  (nearest, _) = candidates.min_by(((_, cost)) => cost) else panic("one package needs the other")
  path = paths.path(nearest) else panic("what has a cost has a path")
  steps = path.edges.map(edge => needs.list[edge])
  Chain {
    start: Pin { declaration: steps[0].from, package: user },
    end: Pin { declaration: steps[steps.size - 1].to, package: used },
    steps,
  }
}
