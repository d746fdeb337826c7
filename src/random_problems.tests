// Random problems for the planner, with no Go code behind them. drawing.tests draws ones that have.
import random
import ./model { led_to }
import ./problem { Pin, Problem }
import ./source { Bond, Declaration, DirectUse, NameGroup, PrivateName, Reference, Source }

// A small package whose references mostly point backward, so that most pins can be honored.
pub fn random_problem(seed: u32, package_count: Size, size: Size) -> Problem {
  var rng = random.new(seed)
  var references = List<Reference>()
  for from in 0..size {
    for to in 0..size {
      if from != to and rng.below(100) < if to < from { 25 } else { 2 } {
        references.push(Reference { from, to, place: "" })
      }
    }
  }

  bonds = List.filled_by(rng.below(2), _ => {
    Bond { first: rng.below(size), second: rng.below(size), kind: :method_of_type }
  })

  name_groups = random_names(edit rng, references, size)
  var pinned = List.filled_by(size, index => Size(index))
  rng.shuffle(edit pinned)
  pins = List.filled_by(package_count + rng.below(2), index => {
    Pin { declaration: pinned[index], package: index % package_count }
  })

  Problem {
    code: nameless_source(size, references, bonds, name_groups),
    packages: List.filled_by(package_count, index => "p{index}"),
    pins: Set.of(pins),
  }
}

// The same, but what nothing needs is start-up code, and about half of it all are variables.
pub fn problem_with_startup(seed: u32, package_count: Size, size: Size) -> Problem {
  var problem = random_problem(seed, package_count, size), rng = random.new(seed)
  var declarations = copy problem.code.declarations
  for index, edit declaration in declarations {
    is_needed = problem.code.references.any(r => r.to == index)
      or problem.code.bonds.any(bond => bond.first == index or bond.second == index)
    declaration.is_startup = not is_needed
    if rng.below(2) == 0 { declaration.kind = :function }
  }

  problem.code.declarations = declarations
  for from, declaration in declarations {
    if declaration.kind == :variable and not declaration.is_startup { continue }
    for to in led_to(problem.code, from)[1..] {
      // Some references are only stored, and a method can be called with no reference to it.
      is_named = problem.code.references.any(r => r.from == from and r.to == to)
      if rng.below(100) < if is_named { 75 } else { 10 } {
        problem.code.direct_uses.push(DirectUse { from, to })
      }
    }
  }

  problem
}

// For sizes where not every division can be tried, this chooses one first, and returns it with a
// problem that it solves. Half of the problems call their top package main.
pub fn solved_problem(seed: u32, package_count: Size, size: Size) -> (Problem, List<Size>) {
  var rng = random.new(seed)
  var layers = List.filled_by(package_count, layer => Size(layer))
  rng.shuffle(edit layers)
  homes = List.filled_by(size, index => {
    Size(if index < package_count { index } else { rng.below(package_count) })
  })

  // Dense references make large circles within a package, and sparse ones leave the order open.
  var references = List<Reference>(), bonds = List<Bond>()
  for _ in 0..size * (1 + rng.below(10)) {
    (from, to) = (rng.below(size), rng.below(size))
    if homes[from] == homes[to] and rng.below(10) == 0 {
      bonds.push(Bond { first: from, second: to, kind: :method_of_type })
    } else if from != to and layers[homes[from]] >= layers[homes[to]] {
      references.push(Reference { from, to, place: "" })
    }
  }

  var pins = List<Pin>()
  pinned_percent = [0, 3, 30][rng.below(3)]
  for declaration, package in homes {
    if declaration < package_count or rng.below(100) < pinned_percent {
      pins.push(Pin { declaration, package })
    }
  }

  main_layer = package_count - rng.below(2)
  problem = Problem {
    code: nameless_source(size, references, bonds, random_names(edit rng, references, size)),
    packages: layers.map(layer => if layer == main_layer { "main" } else { "p{layer}" }),
    pins: Set.of(pins),
  }

  (problem, homes)
}

// Shares at least one package, but not all of them, and never main.
pub fn with_sharing(problem: Problem, seed: u32) -> Problem {
  var rng = random.new(seed)
  var shared = List.filled_by(problem.packages.size, package => Size(package))
  shared.retain(package => problem.packages[package] != "main")
  rng.shuffle(edit shared)
  shared.truncate(1 + rng.below(problem.packages.size - 1))
  Problem { ..problem, shared }
}

fn random_names(edit rng: random.Rng, references: [Reference], size: Size) -> List<NameGroup> {
  var name_groups = List<NameGroup>()
  for declaration in 0..size {
    if rng.below(4) == 0 { continue }
    var mentions: List<Size> = [declaration]
    for reference in references {
      if reference.to == declaration { mentions.push_unique(reference.from) }
    }

    // A field or a twin is mentioned without a reference.
    if rng.below(4) == 0 { mentions.push_unique(rng.below(size)) }
    names =
      List.filled(1 + rng.below(2), PrivateName { name: "", place: "", declaration, fields: [] })
    name_groups.push(NameGroup { names, mentions })
  }

  name_groups
}

fn nameless_source(
  size: Size,
  references: [Reference],
  bonds: [Bond],
  name_groups: [NameGroup],
) -> Source {
  declarations = List.filled(size, Declaration {
    name: "",
    kind: :variable,
    file: "",
    place: "",
    is_startup: false,
  })

  Source {
    package_name: "",
    declarations,
    references,
    direct_uses: [],
    bonds,
    name_groups,
    blank_imports: [],
    skipped_files: [],
  }
}
