// Improves a division by local moves. Moving one unit seldom helps, since a name stays exposed
// until all who mention it are together, and a unit drags others along. So a move takes the best
// set of units to one package.
import ./choice { Choice }
import ./division { Division, layers_of }
import ./units { Units }

// Some units that had better be in one package, and what it costs to leave them apart.
data Wish { units: List<Size>, cost: u32 }

// What a move aims for. Each group in `kept` is in one package already, and mustn't be parted.
data Goal { wishes: List<Wish>, kept: List<List<Size>> }

fn Goal.cost(self, division: Division) -> Int {
  @wishes.sum(wish => if division.parts(wish.units) { Int(wish.cost) } else { 0 })
}

pub fn improve(units: Units, take start: Division) -> Division {
  hiding = hiding_goal(units)
  var division = start
  loop {
    pursue(units, hiding, edit division)
    if restack_each(units, hiding, edit division) { continue }

    // Tidying never exposes a name, but it may open the way to hiding one.
    before_tidying = division.exposure(units)
    pursue(units, tidying_goal(units, division, exposed_uses(units, division)), edit division)
    join_startup_code(units, edit division)
    if division.exposure(units) >= before_tidying { return division }
  }
}

// To expose as few names as possible.
fn hiding_goal(units: Units) -> Goal {
  wishes = units.secrets.map(secret => Wish { units: secret.sharers, cost: secret.name_count })
  Goal { wishes, kept: [] }
}

// To bring as many of these pairs together as possible, without undoing any gain.
fn tidying_goal(units: Units, division: Division, pairs: [(Size, Size)]) -> Goal {
  wishes = pairs.map(((one, other)) => Wish { units: [one, other], cost: 1 })
  Goal { wishes, kept: gains(units, division) }
}

// The groups of units that have to stay together, or start-up code would lose a variable that it
// has joined, or another name would be exposed.
fn gains(units: Units, division: Division) -> List<List<Size>> {
  var groups = List<List<Size>>()
  for (from, to) in division.startup_steps(units, _ => true) { groups.push([from, to]) }
  for secret in units.secrets {
    if not division.parts(secret.sharers) { groups.push(secret.sharers) }
  }

  groups
}

// Once a name is exposed, more uses from outside cost nothing, which would leave code far from the
// private parts that it works on. This pairs each such name's owner with each of its users.
fn exposed_uses(units: Units, division: Division) -> List<(Size, Size)> {
  units.secrets.filter(secret => division.parts(secret.sharers)).flat_map(secret => {
    secret.sharers.filter(unit => unit != secret.owner).map(user => (secret.owner, user))
  })
}

// Gathers units into each layer in turn, until that gets no nearer to the goal.
fn pursue(units: Units, goal: Goal, edit division: Division) {
  loop {
    before = goal.cost(division)
    for layer in 0..division.stack.size { gather(units, goal, edit division, layer) }
    if goal.cost(division) >= before { return }
  }
}

// A package that's shared alone would miss start-up code that was left above its variables. This
// sees which would meet if a package took in all that it could, and then moves only what those
// need.
fn join_startup_code(units: Units, edit division: Division) {
  if units.startup_uses.is_empty() { return }
  loop {
    before = copy division.layer_of
    for layer in 0..division.stack.size {
      fullest = with_layer_filled(units, division, layer)

      // A higher variable waits for its own layer, or this one would get code that it has no use
      // for.
      steps = fullest.startup_steps(units, unit => division.layer_of[unit] <= layer)
      gather(units, tidying_goal(units, division, steps), edit division, layer)
    }

    if division.layer_of == before { return }
  }
}

// Tries each package in each other layer, and returns whether that hid any names.
fn restack_each(units: Units, hiding: Goal, edit division: Division) -> Bool {
  before = division.exposure(units)
  for from in 0..division.stack.size {
    for to in 0..division.stack.size {
      if to == from or to == from - 1 { continue }  // That swap has been tried from below.
      restacked = restack(units, hiding, division, from, to) else continue
      if restacked.exposure(units) < division.exposure(units) { division = restacked }
    }
  }

  division.exposure(units) < before
}

// Shifts a package to another layer, which turns some imports around, and lets it trade units with
// the package whose layer it took. Returns none if the pins don't allow that.
fn restack(units: Units, hiding: Goal, division: Division, from: Size, to: Size) -> Division? {
  var stack = division.stack
  stack.insert(to, stack.remove(from))
  layers = layers_of(stack)
  var restacked = try Division.fit(units, stack, unit => layers[division.package_of(unit)])
  gather(units, hiding, edit restacked, to)
  gather(units, hiding, edit restacked, layers[division.stack[to]])
  restacked
}

// Moves to the target layer the set of units that serves the goal best. Of the sets that do equally
// well it takes the smallest, so nothing moves for nothing.
fn gather(units: Units, goal: Goal, edit division: Division, target: Size) {
  var choice = possible_moves(units, division, target)
  for wish in goal.wishes {
    outside = division.outside(target, wish.units)
    if division.parts(wish.units) {
      choice.reward_all(outside, wish.cost)
    } else {
      choice.penalize_parting(outside, wish.cost)
    }
  }

  for group in goal.kept { choice.keep_together(division.outside(target, group)) }
  division.move_to(target, choice.best())
}

// The division if the target layer took in every unit that it could, without undoing any gain.
fn with_layer_filled(units: Units, division: Division, target: Size) -> Division {
  var choice = possible_moves(units, division, target)
  for unit, layer in division.layer_of {
    if layer != target { choice.reward_all([unit], 1) }
  }

  for group in gains(units, division) { choice.keep_together(division.outside(target, group)) }
  var filled = division
  filled.move_to(target, choice.best())
  filled
}

// A choice among the sets of units that the pins and the imports allow to move to the target layer.
fn possible_moves(units: Units, division: Division, target: Size) -> Choice {
  layer_of = division.layer_of
  var choice = Choice.among(units.list.size)
  for index, unit in units.list {
    if layer_of[index] == target { continue }
    if unit.pinned_to is not none { choice.forbid(index) }

    // A unit can't sink below what it needs, or rise above what needs it.
    for needed in unit.needs {
      if layer_of[needed] > target { choice.drag(index, needed) }
      if layer_of[index] < target { choice.drag(needed, index) }
    }
  }

  choice
}
