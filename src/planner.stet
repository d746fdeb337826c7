// From the pins to a plan, or to the reason that there's none.
import ./conflict { Conflict }
import ./cuts { Cuts }
import ./division { Division }
import ./lifts { leaves_no_free_lift, lift_all }
import ./moves
import ./needs { Needs }
import ./plan { Plan }
import ./problem { Problem }
import ./units { Units }

pub type Outcome = divided(Plan) | entangled(Cuts) | refused(Conflict)

pub fn solve(problem: Problem) -> Outcome {
  claim match result {
    :divided(plan) => plan.problem == problem and leaves_no_free_lift(plan)
    :entangled(cuts) => cuts.problem == problem
    :refused(conflict) => conflict.problem == problem
  }

  needs = Needs.of(problem.code)
  if Cuts.find(problem, needs) is some(cuts) { return :entangled(cuts) }
  if Conflict.find(problem, needs) is some(conflict) { return :refused(conflict) }

  units = Units.bind(problem, needs)
  division = moves.improve(units, first_division(problem, needs, units))
  plan = Plan.checked(problem, division.layout(units)) else panic("the division breaks a rule")
  :divided(lift_all(plan))
}

// Everything starts as high as it can, so the lower packages, which are the ones that others share,
// get only what their pins need. Where the pins leave a choice, packages named earlier are lower.
fn first_division(problem: Problem, needs: Needs, units: Units) -> Division {
  // The shared packages come out first, since with nothing to cut, they need none of the others.
  packages = List.filled_by(problem.packages.size, package => package)
  shared_first = packages.sorted_by(package => not problem.shared.has(Size(package)))

  // allow(slow-guard): it only looks at the packages, which are few.
  order = needs.between_packages(problem).postorder(shared_first)
  stack = order.map(package => Size(package)).sorted_by(package => units.top_package == package)
  Division.fit(units, stack, _ => stack.size - 1) else panic("the stack follows the pins")
}
