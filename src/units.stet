// Declarations that can't be parted, whether by a bond or a circle of references, form a unit. The
// search moves whole units, and no units need each other in a circle.
import ./needs { Needs }
import ./problem { Problem }
import ./startup { StartupUses }

pub data Unit {
  // The other units that it needs directly. They all have lower numbers.
  needs: List<Size> = [],
  pinned_to: Size? = none,
}

// Private names that stay private only if these units are all in one package. `owner` declares the
// first of the names.
pub data Secret { owner: Size, sharers: List<Size>, name_count: u32 }

pub data Units {
  list: List<Unit>,
  of_declaration: List<Size>,
  secrets: List<Secret>,
  startup_uses: StartupUses,
  // The package that nothing may import, if there is one.
  top_package: Size?,
  // The packages that have to be below all the others.
  shared: List<Size>,
}

// The pins mustn't have a Conflict, so that no unit is pinned to two packages.
pub fn Units.bind(problem: Problem, needs: Needs) -> Units {
  components = needs.network.graph.strongly_connected_components()
  of_declaration = components.labels.map(label => Size(label))
  var list = List.filled(components.count, Unit {})
  for need in needs.list {
    from = of_declaration[need.from]
    to = of_declaration[need.to]
    if from != to { list[from].needs.push(to) }
  }

  for edit unit in list {
    unit.needs.sort()
    unit.needs.dedup()
  }

  for pin in problem.pins {
    list[of_declaration[pin.declaration]].pinned_to = pin.package
  }

  var secrets = List<Secret>()
  for group in problem.code.name_groups {
    sharers = Set.of(group.mentions.map(mention => of_declaration[mention])).keys()
    owner = of_declaration[group.names[0].declaration]
    if sharers.size > 1 {
      secrets.push(Secret { owner, sharers, name_count: u32(group.names.size) })
    }
  }

  startup_uses = StartupUses.of(problem.code)
  Units {
    list,
    of_declaration,
    secrets,
    startup_uses,
    top_package: problem.main_package(),
    shared: problem.shared,
  }
}
