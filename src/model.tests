// A slow planner that's written from the spec alone, and tries every way to assign the
// declarations. It calls none of the real planner's code.
import random
import ./pins { Pin, Problem }
import ./source { Bond, Declaration, NameGroup, PrivateName, Reference, Source }

// A small package whose references mostly point backward, so that most pins can be honored.
pub fn random_problem(seed: u32, package_count: Size, size: Size) -> Problem {
  var rng = random.new(seed)
  var references = List<Reference>()
  for from in 0..size {
    for to in 0..size {
      if from != to and rng.below(100) < if to < from { 25 } else { 2 } {
        references.push(Reference { from, to, place: "" })
      }
    }
  }

  bonds = List.filled_by(rng.below(2), _ => {
    Bond { first: rng.below(size), second: rng.below(size), kind: :method_of_type }
  })

  var name_groups = List<NameGroup>()
  for declaration in 0..size {
    if rng.below(4) == 0 { continue }
    var mentions: List<Size> = [declaration]
    for reference in references {
      if reference.to == declaration { mentions.push(reference.from) }
    }

    // A field or a twin is mentioned without a reference.
    if rng.below(4) == 0 { mentions.push_unique(rng.below(size)) }
    names = List.filled(1 + rng.below(2), PrivateName { name: "", place: "", declaration })
    name_groups.push(NameGroup { names, mentions })
  }

  var pinned = List.filled_by(size, index => Size(index))
  rng.shuffle(edit pinned)
  pins = List.filled_by(package_count + rng.below(2), index => {
    Pin { declaration: pinned[index], package: index % package_count }
  })

  declarations = List.filled(size, Declaration { name: "", kind: :variable, place: "" })
  Problem {
    code: Source {
      package_name: "",
      declarations,
      references,
      bonds,
      name_groups,
      skipped_files: [],
    },
    packages: List.filled_by(package_count, index => "p{index}"),
    pins,
  }
}

pub fn is_allowed(problem: Problem, homes: [Size]) -> Bool {
  problem.pins.all(pin => homes[pin.declaration] == pin.package)
    and problem.code.bonds.all(bond => homes[bond.first] == homes[bond.second])
    and problem.code.references.all(r => {
      homes[r.from] == homes[r.to] or problem.packages[homes[r.to]] != "main"
    })
    and not has_circle(problem, homes)
}

// Keeps taking away a package that imports none of those that are left.
fn has_circle(problem: Problem, homes: [Size]) -> Bool {
  var left = List.filled_by(problem.packages.size, index => Size(index))
  while not left.is_empty() {
    leaf = left.find_where(package => problem.code.references.all(r => {
      homes[r.from] != package or homes[r.to] == package or not left.has(homes[r.to])
    })) else return true

    _ = left.remove(leaf)
  }

  false
}

pub fn exposed_count(problem: Problem, homes: [Size]) -> Int {
  problem.code.name_groups.sum(group => {
    if Set.of(group.mentions.map(mention => homes[mention])).size > 1 {
      group.names.size
    } else {
      0
    }
  })
}

// The fewest names that any division exposes, or none if there's no division.
pub fn least_exposure(problem: Problem) -> Int? {
  base = problem.packages.size
  size = problem.code.declarations.size
  var least: Int? = none, homes = List.filled(size, Size(0))
  for number in 0..base.pow(size) {
    var digits = number
    for edit home in homes {
      home = digits % base
      digits /= base
    }

    if is_allowed(problem, homes) {
      count = exposed_count(problem, homes)
      least = min(least else count, count)
    }
  }

  least
}
