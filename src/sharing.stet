// Reads `--share`, which names the packages to hand over without the others.
import ./bad_pins { BadPin }
import ./problem { Problem }

// A list with commas has the package's name.
spec fn lists_package(argument: Str, name: Str) -> Bool {
  any part in argument.bytes.parts(',') { part.trim() == name.bytes }
}

// Each argument, such as `billing,money`, names some packages to share.
pub fn share(take problem: Problem, arguments: [Text]) -> Problem {
  claim if succeeds { result == Problem { ..old problem, shared: result.shared } }
  claim if succeeds {
    every package, name in result.packages {
      result.shared.has(package) == any argument in arguments { lists_package(argument, name) }
    }
  }

  var shared = List<Size>()
  for argument in arguments {
    add_packages(edit shared, packages_to_share(problem, argument))
  }

  if shared.size == problem.packages.size { fail BadPin.everything_shared }
  Problem { ..problem, shared }
}

fn add_packages(edit shared: List<Size>, packages: [Size]) {
  claim every package: Size {
    shared.has(package) == ((old shared).has(package) or packages.has(package))
  }

  for package in packages { shared.push_unique(package) }
}

fn packages_to_share(problem: Problem, argument: Str) -> List<Size> {
  claim if succeeds {
    every package, name in problem.packages { result.has(package) == lists_package(argument, name) }
  }

  var found = List<Size>()
  for name in argument.split(',').list() { found.push(package_to_share(problem, name.trim())) }
  found
}

fn package_to_share(problem: Problem, name: Str) -> Size {
  claim if succeeds {
    result < problem.packages.size
      and every package, other in problem.packages { (result == package) == (other == name) }
  }

  if name == "main" { fail BadPin.main_shared }
  problem.packages.find_where(other => other == name) else fail BadPin.unknown_shared(name)
}
