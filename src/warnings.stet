// The warnings about start-up code that a plan may break. There are two kinds, each with its own
// search below.
import ./needs { Needs, is_route }
import ./plan { Plan }
import ./source { Source }

pub data Warning { startup: Size, risk: Risk }

pub type Risk =
  | may_set(variable: Size)  // It's the first that the code leads to in some other package.
  | never_runs               // Main doesn't import the code's package.

pub fn find_warnings(plan: Plan) -> List<Warning> {
  // However long the way from start-up code to a variable is, they're never parted in silence.
  claim every package in 0..plan.problem.packages.size { covers_may_set(plan, package, result) }
  claim if plan.problem.main_package() is some(main) { covers_never_runs(plan, main, result) }

  find_may_set(plan) + find_never_runs(plan)
}

// The route leads from start-up code outside the package to a named variable inside it.
spec fn leads_to_variable_in(plan: Plan, route: [Size], package: Size) -> Bool {
  if not is_route(plan.problem.code, route) { return false }
  declarations = plan.problem.code.declarations
  (start, end) = (route[0], route[route.size - 1])
  declarations[start].is_startup
    and plan.layout.homes[start] != package
    and declarations[end].kind == :variable
    and declarations[end].name != "_"
    and plan.layout.homes[end] == package
}

spec fn warns_may_set(plan: Plan, warnings: [Warning], startup: Size, package: Size) -> Bool {
  any warning in warnings {
    warning.startup == startup
      and warning.risk is :may_set(variable)
      and plan.layout.homes.get(variable) == package
  }
}

// There's a `may_set` warning about all the start-up code that's parted from a variable in the
// package.
spec fn covers_may_set(plan: Plan, package: Size, warnings: [Warning]) -> Bool {
  every route: List<Size> {
    if leads_to_variable_in(plan, route, package) {
      warns_may_set(plan, warnings, route[0], package)
    }
  }
}

// This casts a wider net than joining does, and follows every reference and bond, whether or not
// anything is called. The warnings are in the order of the start-up code, and then of the names of
// the variables' packages.
fn find_may_set(plan: Plan) -> List<Warning> {
  claim every package in 0..plan.problem.packages.size { covers_may_set(plan, package, result) }

  needs = Needs.of(plan.problem.code)
  by_name = plan.bottom_up().sorted_by(package => plan.problem.packages[package])
  var warnings = List<Warning>()
  for package in by_name { warnings.append(find_may_set_in(plan, needs, package)) }

  prove every package in by_name { covers_may_set(plan, package, warnings) }
  warnings.sorted_by(warning => warning.startup)
}

fn find_may_set_in(plan: Plan, needs: Needs, package: Size) -> List<Warning> {
  claim covers_may_set(plan, package, result)

  // Nothing can set a blank variable, though the bonds of a list may lead to one.
  code = plan.problem.code
  variables = plan.contents(package).filter(index => {
    code.declarations[index].kind == :variable and code.declarations[index].name != "_"
  })

  // allow(slow-guard): the search takes longer than the guard.
  firsts = needs.network.graph.first_goal(variables.map(index => Int(index)))
  if not finds_every_way(code, variables, firsts) { panic("a way to a variable was missed") }
  prove every route: List<Size> {
    if leads_to_variable_in(plan, route, package) { firsts[route[0]] is not none }
  } by {
    route_is_found(code, variables, firsts, route)
  }

  var warnings = List<Warning>()
  for startup, declaration in code.declarations {
    invariant every done in 0..startup {
      is_outside = code.declarations[done].is_startup and plan.layout.homes[done] != package
      if is_outside and firsts[done] is not none { warns_may_set(plan, warnings, done, package) }
    }

    if not declaration.is_startup or plan.layout.homes[startup] == package { continue }
    if firsts[startup] is some(first) {
      warnings.push(Warning { startup, risk: :may_set(variables[first]) })
    }
  }

  warnings
}

// The search isn't proved, so its answer is checked. It has to have found a way from each variable,
// and from whatever is one step before a declaration that has one.
fn finds_every_way(code: Source, variables: [Size], firsts: [Int?]) -> Bool {
  firsts.size == code.declarations.size
    and variables.all(variable => variable < firsts.size and firsts[variable] is not none)
    and code.references.all(r => firsts[r.to] is none or firsts[r.from] is not none)
    and code.bonds.all(bond => (firsts[bond.first] is none) == (firsts[bond.second] is none))
}

proof fn route_is_found(code: Source, variables: [Size], firsts: [Int?], route: [Size]) {
  require finds_every_way(code, variables, firsts), is_route(code, route)
  require variables.has(route[route.size - 1])
  claim firsts[route[0]] is not none

  // If the start had no way to a variable, then nor would anything after it.
  prove every i in 0..route.size {
    if firsts[route[0]] is none { firsts[route[i]] is none }
  }
}

// These packages are enough to build main: they include it, and import only each other.
spec fn can_build(plan: Plan, main: Size, packages: Set<Size>) -> Bool {
  homes = plan.layout.homes
  packages.has(main) and every r in plan.problem.code.references {
    if packages.has(homes[r.from]) { packages.has(homes[r.to]) }
  }
}

// There's a `never_runs` warning about all the start-up code that main can be built without.
spec fn covers_never_runs(plan: Plan, main: Size, warnings: [Warning]) -> Bool {
  every packages: Set<Size> {
    every startup, declaration in plan.problem.code.declarations {
      is_left_out = can_build(plan, main, packages) and not packages.has(plan.layout.homes[startup])
      if declaration.is_startup and is_left_out {
        warnings.has(Warning { startup, risk: :never_runs })
      }
    }
  }
}

fn find_never_runs(plan: Plan) -> List<Warning> {
  claim if plan.problem.main_package() is some(main) { covers_never_runs(plan, main, result) }

  main = plan.problem.main_package() else return []
  built = built_with(plan, main)
  var warnings = List<Warning>()
  for startup, declaration in plan.problem.code.declarations {
    if declaration.is_startup and not built.has(plan.layout.homes[startup]) {
      warnings.push(Warning { startup, risk: :never_runs })
    }
  }

  warnings
}

// Main and all that it imports, directly or through others. Imports only go down, so one pass will
// do.
fn built_with(plan: Plan, main: Size) -> Set<Size> {
  claim every packages: Set<Size> {
    if can_build(plan, main, packages) {
      every package in result { packages.has(package) }
    }
  }

  var built = Set.of([main])
  for package in reverse plan.bottom_up() {
    if built.has(package) { built.extend(plan.imports(package)) }
  }

  built
}
