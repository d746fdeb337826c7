// What makes a division acceptable. The search may propose anything, but the only way to a Plan is
// through the check in this file.
import ./pin_rules { asks_for, asks_for_file, has_wanted_pins, is_for }
import ./problem { Problem }
import ./source { NameGroup, PrivateName }

// `homes` has the package of each declaration. `layers` has the height of each package, and a
// package may import only those below it.
pub data Layout { homes: List<Size>, layers: List<Size> }

// Each declaration has one home, which is one of the packages.
pub spec fn places_everything(problem: Problem, layout: Layout) -> Bool {
  layout.homes.size == problem.code.declarations.size
    and layout.layers.size == problem.packages.size
    and every home in layout.homes { home < problem.packages.size }
}

// Package `user` is package `used`, or is above it.
pub spec fn may_use(layout: Layout, user: Size, used: Size) -> Bool {
  user < layout.layers.size
    and used < layout.layers.size
    and (user == used or layout.layers[user] > layout.layers[used])
}

pub spec fn has_main_on_top(problem: Problem, layout: Layout) -> Bool {
  if problem.main_package() is some(main) {
    main < layout.layers.size and every layer in layout.layers { layer <= layout.layers[main] }
  }
}

pub spec fn has_shared_at_bottom(problem: Problem, layout: Layout) -> Bool {
  every shared in problem.shared {
    every other, layer in layout.layers {
      problem.shared.has(other) or (shared < layout.layers.size and layout.layers[shared] < layer)
    }
  }
}

pub spec fn obeys_rules(problem: Problem, layout: Layout) -> Bool {
  homes = layout.homes
  places_everything(problem, layout)
    and has_main_on_top(problem, layout)
    and has_shared_at_bottom(problem, layout)
    and (every pin in problem.pins { homes[pin.declaration] == pin.package })
    and (every bond in problem.code.bonds { homes[bond.first] == homes[bond.second] })
    and every r in problem.code.references { may_use(layout, homes[r.from], homes[r.to]) }
}

pub type Plan { pub readonly problem: Problem, pub readonly layout: Layout }
  claim obeys_rules(@problem, @layout)

pub fn Plan.checked(take problem: Problem, layout: Layout) -> Plan? {
  claim (result is not none) == obeys_rules(problem, layout)
  claim if result is some(plan) { plan.problem == problem and plan.layout == layout }

  homes = layout.homes
  layers = layout.layers
  if homes.size != problem.code.declarations.size or layers.size != problem.packages.size {
    return none
  }

  if homes.any(home => home >= layers.size) { return none }
  if problem.main_package() is some(main) and layers.any(layer => layer > layers[main]) {
    return none
  }

  for other, layer in layers {
    if problem.shared.has(other) { continue }
    if problem.shared.any(shared => layers[shared] >= layer) { return none }
  }

  if problem.pins.any(pin => homes[pin.declaration] != pin.package) { return none }
  if problem.code.bonds.any(bond => homes[bond.first] != homes[bond.second]) { return none }
  imports_upward = problem.code.references.any(r => {
    homes[r.from] != homes[r.to] and layers[homes[r.from]] <= layers[homes[r.to]]
  })

  if imports_upward { none } else { Plan { problem, layout } }
}

// Something in package `user` refers to something in another package, `used`.
pub spec fn Plan.needs_import(self, user: Int, used: Int) -> Bool {
  user != used and any r in @problem.code.references {
    @layout.homes[r.from] == user and @layout.homes[r.to] == used
  }
}

// Each package on the route imports the next.
spec fn follows_imports(plan: Plan, route: [Size]) -> Bool {
  route.size >= 2 and every i in 1..route.size { plan.needs_import(route[i - 1], route[i]) }
}

// The harm that the layers are there to prevent: however far you follow the imports, you never come
// back to where you began.
pub proof fn imports_never_circle(plan: Plan, route: [Size]) {
  require follows_imports(plan, route)
  claim route[0] != route[route.size - 1]

  layers = plan.layout.layers
  prove every i in 1..route.size {
    route[0] < layers.size and route[i] < layers.size and layers[route[i]] < layers[route[0]]
  }
}

pub proof fn main_is_never_imported(plan: Plan, user: Size, used: Size) {
  claim if plan.needs_import(user, used) { plan.problem.packages[used] != "main" }
}

// What's handed over has to compile without the rest.
pub proof fn shared_imports_only_shared(plan: Plan, user: Size, used: Size) {
  require plan.problem.shared.has(user), plan.needs_import(user, used)
  claim plan.problem.shared.has(used)
}

// Nothing in a pinned file is left behind, unless it's an exception or a command's main function.
pub proof fn pinned_file_stays_whole(plan: Plan, arguments: [Text], argument: Text) {
  require has_wanted_pins(plan.problem, arguments), arguments.has(argument)
  claim every index, declaration in plan.problem.code.declarations {
    if asks_for_file(argument, declaration.file) {
      is_for(argument, plan.problem.packages[plan.layout.homes[index]])
        or (any other in arguments { asks_for(other, declaration) })
        or (plan.problem.code.package_name == "main" and declaration.name == "main")
    }
  }
}

// Each package once, after all those that it imports, with the shared ones first.
pub fn Plan.bottom_up(self) -> List<Size> {
  claim result.size == @problem.packages.size
  claim every package in 0..@problem.packages.size { result.has(package) }
  claim every package in result { package < @problem.packages.size }
  claim every i, user in result {
    every j, used in result {
      if @needs_import(user, used) { j < i }
    }
  }

  claim every i, other in result {
    every j, shared in result {
      if @problem.shared.has(shared) and not @problem.shared.has(other) { j < i }
    }
  }

  packages = List.filled_by(@problem.packages.size, package => Size(package))
  packages.sorted_by(package => @layout.layers[package])
}

// The declarations in a package, in the order of the source.
pub fn Plan.contents(self, package: Size) -> List<Size> {
  claim every declaration in result { declaration < @layout.homes.size }
  claim every declaration, home in @layout.homes { result.has(declaration) == (home == package) }
  claim every i in 1..result.size { result[i - 1] < result[i] }

  var contents = List<Size>()
  for declaration, home in @layout.homes {
    if home == package { contents.push(declaration) }
  }

  contents
}

// The declarations in all the shared packages.
pub fn Plan.shared_contents(self) -> List<Size> {
  claim every declaration in result { declaration < @layout.homes.size }
  claim every declaration, home in @layout.homes {
    result.has(declaration) == @problem.shared.has(home)
  }

  var contents = List<Size>()
  for declaration, home in @layout.homes {
    if @problem.shared.has(home) { contents.push(declaration) }
  }

  contents
}

spec fn has_no_repeats(packages: [Size]) -> Bool {
  every j in 0..packages.size {
    every i in 0..j { packages[i] != packages[j] }
  }
}

// The packages that a package imports, in the order that it first uses them.
pub fn Plan.imports(self, package: Size) -> List<Size> {
  claim every used: Size { result.has(used) == @needs_import(package, used) }
  claim has_no_repeats(result)

  var imports = List<Size>()
  for reference in @problem.code.references {
    used = @layout.homes[reference.to]
    if @layout.homes[reference.from] == package and used != package { imports.push_unique(used) }
  }

  imports
}

// Two declarations that mention these names are in different packages.
pub spec fn Plan.parts(self, group: NameGroup) -> Bool {
  any one in group.mentions {
    any other in group.mentions { @layout.homes.get(one) != @layout.homes.get(other) }
  }
}

// The names that have to become public, in the order of the source.
pub fn Plan.exposed(self) -> List<NameGroup> {
  claim every group: NameGroup {
    result.has(group) == (@problem.code.name_groups.has(group) and @parts(group))
  }

  homes = @layout.homes
  @problem.code.name_groups.filter(group => {
    group.mentions.any(mention => homes[mention] != homes[group.mentions[0]])
  })
}

// Package `user` mentions these names, and isn't their home.
pub spec fn Plan.needs_names(self, user: Size, group: NameGroup, home: Size) -> Bool {
  user != home and any mention in group.mentions { @layout.homes.get(mention) == user }
}

// The other packages that need a group's names from one package.
fn Plan.users(self, group: NameGroup, home: Size) -> List<Size> {
  claim every user: Size { result.has(user) == @needs_names(user, group, home) }
  claim has_no_repeats(result)

  var users = List<Size>()
  for mention in group.mentions {
    user = @layout.homes[mention]
    if user != home { users.push_unique(user) }
  }

  users
}

// A name to make public, and the other packages that need it.
pub data Export { name: PrivateName, users: List<Size> }

// The names of one group that a package declares and has to make public.
pub fn Plan.exports(self, group: NameGroup, package: Size) -> List<Export> {
  claim result.map(export => export.name) == group.names.filter(name => {
    @parts(group) and @layout.homes.get(name.declaration) == package
  })

  claim every export in result {
    export.users.size > 0
      and has_no_repeats(export.users)
      and every user: Size { export.users.has(user) == @needs_names(user, group, package) }
  }

  names = group.names.filter(name => @layout.homes[name.declaration] == package)
  if names.is_empty() { return [] }
  users = @users(group, package)

  // This package mentions the group, so the group is parted just if another package does too.
  prove every mention in group.mentions {
    @layout.homes[mention] == package or users.has(@layout.homes[mention])
  }

  prove @parts(group) == not users.is_empty()
  if users.is_empty() { [] } else { names.map(name => Export { name, users }) }
}

// The struct fields that become public, in the order that the packages list their exports.
pub fn Plan.exposed_fields(self) -> List<Text> {
  // Encoders would start to see these, so none may be left out.
  claim every group in @problem.code.name_groups {
    every name in group.names {
      every field in name.fields {
        if @parts(group) { result.has(field) }
      }
    }
  }

  names = names_in(@exposed())
  fields_of(names.sorted_by(name => @layout.layers[@layout.homes[name.declaration]]))
}

fn names_in(groups: [NameGroup]) -> List<PrivateName> {
  claim every group in groups {
    every name in group.names { result.has(name) }
  }

  groups.flat_map(group => group.names)
}

fn fields_of(names: [PrivateName]) -> List<Text> {
  claim every name in names {
    every field in name.fields { result.has(field) }
  }

  names.flat_map(name => name.fields)
}
