// Where a plan parts start-up code from a variable that it may set, or leaves it out of the
// command. The first casts a wider net than joining does, and follows every reference and bond,
// whether or not anything is called.
import ./needs { Needs, is_route }
import ./plan { Plan }
import ./source { Source }

// Start-up code, and a package that starts without it.
pub data Warning { startup: Size, package: Size, risk: Risk }

pub type Risk =
  | may_set(variable: Size)  // It's the first in the package that the code leads to.
  | never_runs               // The package is main, and doesn't import the code.

// The route leads from start-up code outside the package to a named variable inside it.
spec fn is_risk(plan: Plan, route: [Size], package: Size) -> Bool {
  if not is_route(plan.problem.code, route) { return false }
  declarations = plan.problem.code.declarations
  (start, end) = (route[0], route[route.size - 1])
  declarations[start].is_startup
    and plan.layout.homes[start] != package
    and declarations[end].kind == :variable
    and declarations[end].name != "_"
    and plan.layout.homes[end] == package
}

spec fn warns(warnings: [Warning], startup: Size, package: Size) -> Bool {
  any warning in warnings {
    warning.startup == startup and warning.package == package and warning.risk is :may_set(_)
  }
}

// These packages are enough to build main: they include it, and import only each other.
spec fn can_build(plan: Plan, main: Size, packages: Set<Size>) -> Bool {
  homes = plan.layout.homes
  packages.has(main) and every r in plan.problem.code.references {
    if packages.has(homes[r.from]) { packages.has(homes[r.to]) }
  }
}

// There's a warning about all the start-up code that main can be built without.
spec fn warns_of_all_unrun(plan: Plan, main: Size, warnings: [Warning]) -> Bool {
  every packages: Set<Size> {
    every startup, declaration in plan.problem.code.declarations {
      is_left_out = can_build(plan, main, packages) and not packages.has(plan.layout.homes[startup])
      if declaration.is_startup and is_left_out {
        warnings.has(Warning { startup, package: main, risk: :never_runs })
      }
    }
  }
}

// Those about variables come first. Each kind is in the order of the start-up code, and then of the
// packages' names.
pub fn find_warnings(plan: Plan) -> List<Warning> {
  // However long the way from start-up code to a variable is, they're never parted in silence.
  claim every package in 0..plan.problem.packages.size {
    every route: List<Size> {
      if is_risk(plan, route, package) { warns(result, route[0], package) }
    }
  }

  claim if plan.problem.main_package() is some(main) { warns_of_all_unrun(plan, main, result) }

  needs = Needs.of(plan.problem.code)
  var warnings = List<Warning>()
  for package in 0..plan.problem.packages.size {
    warnings.append(warnings_about(plan, needs, package))
  }

  warnings.sorted_by(warning => (warning.startup, plan.problem.packages[warning.package]))
    + find_unrun(plan)
}

fn find_unrun(plan: Plan) -> List<Warning> {
  claim if plan.problem.main_package() is some(main) { warns_of_all_unrun(plan, main, result) }

  main = plan.problem.main_package() else return []
  built = built_with(plan, main)
  var warnings = List<Warning>()
  for startup, declaration in plan.problem.code.declarations {
    if declaration.is_startup and not built.has(plan.layout.homes[startup]) {
      warnings.push(Warning { startup, package: main, risk: :never_runs })
    }
  }

  warnings
}

// Main and all that it imports, directly or through others. Imports only go down, so one pass will
// do.
fn built_with(plan: Plan, main: Size) -> Set<Size> {
  claim every packages: Set<Size> {
    if can_build(plan, main, packages) {
      every package in result { packages.has(package) }
    }
  }

  var built = Set.of([main])
  for package in reverse plan.bottom_up() {
    if built.has(package) { built.extend(plan.imports(package)) }
  }

  built
}

fn warnings_about(plan: Plan, needs: Needs, package: Size) -> List<Warning> {
  claim every route: List<Size> {
    if is_risk(plan, route, package) { warns(result, route[0], package) }
  }

  // Nothing can set a blank variable, though the bonds of a list may lead to one.
  code = plan.problem.code
  variables = plan.contents(package).filter(index => {
    code.declarations[index].kind == :variable and code.declarations[index].name != "_"
  })

  // allow(slow-guard): the search takes longer than the guard.
  firsts = needs.network.graph.first_goal(variables.map(index => Int(index)))
  if not misses_nothing(code, variables, firsts) { panic("a way to a variable was missed") }
  prove every route: List<Size> {
    if is_risk(plan, route, package) { firsts[route[0]] is not none }
  } by {
    route_is_found(code, variables, firsts, route)
  }

  var warnings = List<Warning>()
  for startup, declaration in code.declarations {
    invariant every done in 0..startup {
      is_outside = code.declarations[done].is_startup and plan.layout.homes[done] != package
      if is_outside and firsts[done] is not none { warns(warnings, done, package) }
    }

    if not declaration.is_startup or plan.layout.homes[startup] == package { continue }
    if firsts[startup] is some(first) {
      warnings.push(Warning { startup, package, risk: :may_set(variables[first]) })
    }
  }

  warnings
}

// The search isn't proved, so its answer is checked. It has to have found a way from each variable,
// and from whatever is one step before a declaration that has one.
fn misses_nothing(code: Source, variables: [Size], firsts: [Int?]) -> Bool {
  firsts.size == code.declarations.size
    and variables.all(variable => variable < firsts.size and firsts[variable] is not none)
    and code.references.all(r => firsts[r.to] is none or firsts[r.from] is not none)
    and code.bonds.all(bond => (firsts[bond.first] is none) == (firsts[bond.second] is none))
}

proof fn route_is_found(code: Source, variables: [Size], firsts: [Int?], route: [Size]) {
  require misses_nothing(code, variables, firsts), is_route(code, route)
  require variables.has(route[route.size - 1])
  claim firsts[route[0]] is not none

  // If the start had no way to a variable, then nor would anything after it.
  prove every i in 0..route.size {
    if firsts[route[0]] is none { firsts[route[i]] is none }
  }
}
