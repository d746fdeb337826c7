// A slow planner that's written from the spec alone, and tries every way to assign the
// declarations. It calls none of the real planner's code.
import ./problem { Problem }
import ./source { NameGroup, Source }

pub fn is_allowed(problem: Problem, homes: [Size]) -> Bool {
  problem.pins.all(pin => homes[pin.declaration] == pin.package)
    and problem.code.bonds.all(bond => homes[bond.first] == homes[bond.second])
    and problem.code.references.all(r => {
      homes[r.from] == homes[r.to] or problem.packages[homes[r.to]] != "main"
    })
    and problem.code.references.all(r => {
      problem.shared.has(homes[r.to]) or not problem.shared.has(homes[r.from])
    })
    and not has_circle(problem, homes)
}

// Keeps taking away a package that imports none of those that are left.
fn has_circle(problem: Problem, homes: [Size]) -> Bool {
  var left = List.filled_by(problem.packages.size, index => Size(index))
  while not left.is_empty() {
    leaf = left.find_where(package => problem.code.references.all(r => {
      homes[r.from] != package or homes[r.to] == package or not left.has(homes[r.to])
    })) else return true

    _ = left.remove(leaf)
  }

  false
}

pub fn exposed_count(problem: Problem, homes: [Size]) -> Int {
  problem.code.name_groups.sum(group => {
    if Set.of(group.mentions.map(mention => homes[mention])).size > 1 {
      group.names.size
    } else {
      0
    }
  })
}

// The fewest names that any division exposes, or none if there's no division.
pub fn least_exposure(problem: Problem) -> Int? {
  base = problem.packages.size
  size = problem.code.declarations.size
  var least: Int? = none, homes = List.filled(size, Size(0))
  for number in 0..base.pow(size) {
    var digits = number
    for edit home in homes {
      home = digits % base
      digits /= base
    }

    if is_allowed(problem, homes) {
      count = exposed_count(problem, homes)
      least = min(least else count, count)
    }
  }

  least
}

// The start, and then all that its chains of references and bonds lead to.
pub fn led_to(code: Source, start: Size) -> List<Size> {
  var reached: List<Size> = [start]
  for _ in 0..code.declarations.size {
    for r in code.references {
      if reached.has(r.from) { reached.push_unique(r.to) }
    }

    for bond in code.bonds {
      if reached.has(bond.first) { reached.push_unique(bond.second) }
      if reached.has(bond.second) { reached.push_unique(bond.first) }
    }
  }

  reached
}

// Each piece of start-up code with each variable that's named in it, or in what it calls at any
// depth.
pub fn pairs_to_join(code: Source) -> List<(Size, Size)> {
  var found = List<(Size, Size)>()
  for startup, declaration in code.declarations {
    if not declaration.is_startup { continue }
    var running: List<Size> = [startup]
    for _ in 0..code.declarations.size {
      for use in code.direct_uses {
        if not running.has(use.from) { continue }
        if code.declarations[use.to].kind == :variable {
          found.push_unique((startup, use.to))
        } else {
          running.push_unique(use.to)
        }
      }
    }
  }

  found
}

pub fn pinned_where(problem: Problem, is_shared: Bool) -> List<Size> {
  problem.pins.filter(pin => problem.shared.has(pin.package) == is_shared).map(it => it.declaration)
}

// A shortest way to all that the starts lead to, once some references are removed. Each step is a
// reference's index, or none for a bond.
pub fn ways_from(code: Source, starts: [Size], removed: [Size]) -> Map<Size, List<Size?>> {
  var steps = List<(Size, Size, Size?)>()
  for bond in code.bonds {
    steps.push((bond.first, bond.second, none))
    steps.push((bond.second, bond.first, none))
  }

  for index, r in code.references {
    if not removed.has(index) { steps.push((r.from, r.to, index)) }
  }

  var ways = Map.of(starts, start => (start, List<Size?>()))
  loop {
    nearer = copy ways
    for (from, to, step) in steps {
      if nearer.has(from) and not ways.has(to) { ways[to] = nearer[from] + [step] }
    }

    if ways.size == nearer.size { return ways }
  }
}

// The references to cut, in the order of the source, or none if no cut can help. Any way from a
// shared pin to an outside pin has to lose one of its references, so this tries each.
pub fn best_cuts(problem: Problem) -> List<Size>? {
  var sets = Set.of([List<Size>()])
  while not sets.is_empty() {
    var enough = List<(Size, List<Size>)>(), larger = Set<List<Size>>()
    for removed in sets {
      ways = ways_from(problem.code, pinned_where(problem, true), removed)
      match pinned_where(problem, false).filter_map(pin => ways.get(pin)).min_by(way => way.size) {
        none => enough.push((ways.size, removed))
        some(way) => for step in way {
          if step is some(index) { larger.add((removed + [index]).sorted()) }
        }
      }
    }

    if enough.max_by(((led_to, _)) => led_to) is some((_, best)) { return best }
    sets = larger
  }

  none
}

// Whether `after` keeps together all that a free lift has to, if it was together in `before`.
pub fn parts_nothing(code: Source, before: [Size], after: [Size]) -> Bool {
  var pairs = pairs_to_join(code)
  for group in code.name_groups {
    if is_hidden(group, before) and not is_hidden(group, after) { return false }
    for name in group.names {
      for mention in group.mentions { pairs.push((mention, name.declaration)) }
    }
  }

  pairs.all(((a, b)) => before[a] != before[b] or after[a] == after[b])
}

fn is_hidden(group: NameGroup, homes: [Size]) -> Bool {
  group.mentions.all(mention => homes[mention] == homes[group.mentions[0]])
}

// Tries lifting every set of declarations into every package, and returns the homes after a lift
// that's free. `layers` has each package's place in the listing.
pub fn free_lift(problem: Problem, homes: [Size], layers: [Size]) -> List<Size>? {
  for target, height in layers {
    lower = List.filled_by(homes.size, it => Size(it)).filter(it => layers[homes[it]] < height)
    for chosen in 1..1 << lower.size {
      var lifted = copy homes
      for bit, declaration in lower {
        if (chosen >> bit) & 1 == 1 { lifted[declaration] = target }
      }

      is_free = problem.code.references.all(r => layers[lifted[r.from]] >= layers[lifted[r.to]])
        and is_allowed(problem, lifted)
        and parts_nothing(problem.code, homes, lifted)
      if is_free { return lifted }
    }
  }

  none
}
