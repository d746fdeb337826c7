// A division as the search sees it: the packages are stacked in layers, and a unit needs only those
// in its own layer or below. So there can't be a circle of imports.
import ./plan { Layout }
import ./units { Units }

// `stack` lists the packages from the bottom up, and `layer_of` has each unit's position in it.
pub data Division { stack: List<Size>, layer_of: List<Size> }

// Puts each unit as near to the layer that it wishes for as the pins allow. Returns none if they
// don't allow this stack.
pub fn Division.fit(units: Units, stack: [Size], wish: fn(Size) -> Size) -> Division? {
  if units.top_package is some(top) and stack.last() != top { return none }
  layers = layers_of(stack)
  if units.shared.any(package => layers[package] >= units.shared.size) { return none }

  // A unit can't be below any pinned unit that it needs, directly or not.
  var floors = List<Size>()
  for unit in units.list {
    floor = unit.needs.map(needed => floors[needed]).max() else 0
    if unit.pinned_to is some(package) {
      if floor > layers[package] { return none }
      floors.push(layers[package])
    } else {
      floors.push(floor)
    }
  }

  // Nor can it be above a unit that needs it. Until its turn comes, a unit's entry is that ceiling.
  var layer_of = List.filled(units.list.size, Size(stack.size - 1))
  for index, unit in reverse units.list {
    wanted = if unit.pinned_to is none { max(wish(index), floors[index]) } else { floors[index] }
    layer_of[index] = min(layer_of[index], wanted)
    for needed in unit.needs { layer_of[needed] = min(layer_of[needed], layer_of[index]) }
  }

  Division { stack, layer_of }
}

// The layer of each package.
pub fn layers_of(stack: [Size]) -> List<Size> {
  var layers = List.filled(stack.size, Size(0))
  for layer, package in stack { layers[package] = layer }
  layers
}

pub fn Division.package_of(self, unit: Size) -> Size { @stack[@layer_of[unit]] }

// Whether some of these units are in different packages.
pub fn Division.parts(self, group: [Size]) -> Bool {
  group.any(unit => @layer_of[unit] != @layer_of[group[0]])
}

// Those of these units that aren't in the layer.
pub fn Division.outside(self, layer: Size, group: [Size]) -> List<Size> {
  group.filter(unit => @layer_of[unit] != layer)
}

pub fn Division.move_to(edit self, target: Size, is_moved: [Bool]) {
  for unit, edit layer in @layer_of {
    if is_moved[unit] { layer = target }
  }
}

// How many private names would have to become public.
pub fn Division.exposure(self, units: Units) -> Int {
  units.secrets.sum(secret => if @parts(secret.sharers) { Int(secret.name_count) } else { 0 })
}

// The pairs of units that have to stay together, or start-up code would lose a variable. Only
// the variables in wanted units count.
pub fn Division.startup_steps(
  self,
  units: Units,
  is_wanted: fn(Size) -> Bool,
) -> List<(Size, Size)> {
  unit_of = units.of_declaration
  steps = units.startup_uses.steps(
    variable => is_wanted(unit_of[variable]),
    (from, to) => @layer_of[unit_of[from]] == @layer_of[unit_of[to]],
  )
  steps.map(((from, to)) => (unit_of[from], unit_of[to])).filter(((from, to)) => from != to)
}

pub fn Division.layout(self, units: Units) -> Layout {
  homes = units.of_declaration.map(unit => @package_of(unit))
  Layout { homes, layers: layers_of(@stack) }
}
