// The code that a plan hands over though the shared packages don't need it, mostly to hide a name.
import ./needs { Needs, is_route }
import ./plan { Plan }
import ./problem { Pin }
import ./source { Source }

// The route leads from a shared pin, or from start-up code in a shared package, so its end is
// needed.
spec fn shows_need(plan: Plan, route: [Size]) -> Bool {
  if not is_route(plan.problem.code, route) { return false }
  start = route[0]
  package = plan.layout.homes[start]
  plan.problem.shared.has(package)
    and (plan.problem.pins.has(Pin { declaration: start, package })
      or plan.problem.code.declarations[start].is_startup)
}

pub fn find_extras(plan: Plan) -> Set<Size> {
  // However long the way to it is, nothing that's needed is called extra.
  claim every route: List<Size> {
    if shows_need(plan, route) { not result.has(route[route.size - 1]) }
  }

  claim every extra in result {
    plan.layout.homes.get(extra) is some(home) and plan.problem.shared.has(home)
  }

  code = plan.problem.code
  handed_over = plan.shared_contents()
  startups = handed_over.filter(index => code.declarations[index].is_startup)
  starts = plan.problem.shared_pins() + startups.map(index => Int(index))

  // allow(slow-guard): the search takes longer than the guard.
  is_needed = Needs.of(code).network.graph.reached(starts)
  if not finds_all_needed(code, starts, is_needed) { panic("something that's needed was missed") }
  prove every route: List<Size> {
    if shows_need(plan, route) { is_needed[route[route.size - 1]] }
  }

  Set.of(handed_over.filter(index => not is_needed[index]))
}

// The search's answer is checked. It has to have found each start, and whatever is one step after
// something that it found.
fn finds_all_needed(code: Source, starts: [Int], is_needed: [Bool]) -> Bool {
  is_needed.size == code.declarations.size
    and starts.all(start => is_needed.get(start) == true)
    and code.references.all(r => is_needed[r.to] or not is_needed[r.from])
    and code.bonds.all(bond => is_needed[bond.first] == is_needed[bond.second])
}
