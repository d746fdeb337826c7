// Improves a division by local moves. Moving one unit seldom helps, since a name stays exposed
// until all who mention it are together, and a unit drags others along. So a move takes the best
// set of units to one package, and a minimum cut finds that set.
import ./choice { Choice }
import ./division { Division, layers_of }
import ./flows { uncuttable }
import ./units { Secret, Units }

pub fn improve(units: Units, take start: Division) -> Division {
  var division = start
  loop {
    settle(units, edit division)
    if restack_each(units, edit division) { continue }

    // Tidying never exposes a name, but it may open the way to hiding one.
    settled = division.exposure(units)
    settle(tidying_goal(units, division, exposed_uses(units, division)), edit division)
    join_startup_code(units, edit division)
    if division.exposure(units) >= settled { return division }
  }
}

// Gathers units into each layer in turn, until that hides no more names.
fn settle(units: Units, edit division: Division) {
  loop {
    before = division.exposure(units)
    for layer in 0..division.stack.size { gather(units, edit division, layer) }
    if division.exposure(units) >= before { return }
  }
}

// A goal that rewards bringing each pair of units together. It lets no other name out, and parts no
// start-up code from a variable.
fn tidying_goal(units: Units, division: Division, pairs: [(Size, Size)]) -> Units {
  var secrets = pairs.map(pair => tie(pair, 1))
  for step in division.setup_steps(units, _ => true) { secrets.push(tie(step, uncuttable)) }
  for secret in units.secrets {
    if not division.exposes(secret) { secrets.push(Secret { ..secret, weight: uncuttable }) }
  }

  Units { ..units, secrets }
}

fn tie(pair: (Size, Size), weight: u32) -> Secret {
  Secret { owner: pair.0, sharers: [pair.0, pair.1], weight }
}

// Once a name is exposed, more uses from outside cost nothing, which would leave code far from the
// private parts that it works on. This pairs each such name's owner with each of its users.
fn exposed_uses(units: Units, division: Division) -> List<(Size, Size)> {
  units.secrets.filter(secret => division.exposes(secret)).flat_map(secret => {
    secret.sharers.filter(unit => unit != secret.owner).map(user => (secret.owner, user))
  })
}

// A package that's shared alone would miss start-up code that was left above its variables. This
// sees which would meet if a package took in all that it could, and then moves only what those
// need.
fn join_startup_code(units: Units, edit division: Division) {
  if units.setups.is_empty() { return }
  loop {
    before = copy division.layer_of
    for layer, package in copy division.stack {
      pinned = units.list.find_where(unit => unit.pinned_to == package) else {
        panic("every package has a pin")
      }

      everything = List.filled_by(units.list.size, unit => (Size(pinned), Size(unit)))
      var fullest = copy division
      gather(tidying_goal(units, division, everything), edit fullest, layer)

      // A higher variable waits for its own layer, or this one would get code that it has no use
      // for.
      steps = fullest.setup_steps(units, unit => division.layer_of[unit] <= layer)
      gather(tidying_goal(units, division, steps), edit division, layer)
    }

    if division.layer_of == before { return }
  }
}

// Tries each package in each other layer, and returns whether that hid any names.
fn restack_each(units: Units, edit division: Division) -> Bool {
  before = division.exposure(units)
  for from in 0..division.stack.size {
    for to in 0..division.stack.size {
      if to == from or to == from - 1 { continue }  // That swap has been tried from below.
      restacked = restack(units, division, from, to) else continue
      if restacked.exposure(units) < division.exposure(units) { division = restacked }
    }
  }

  division.exposure(units) < before
}

// Shifts a package to another layer, which turns some imports around, and lets it trade units with
// the package whose layer it took. Returns none if the pins don't allow that.
fn restack(units: Units, division: Division, from: Size, to: Size) -> Division? {
  var stack = division.stack
  stack.insert(to, stack.remove(from))
  layers = layers_of(stack)
  var restacked = try Division.fit(units, stack, unit => layers[division.package_of(unit)])
  gather(units, edit restacked, to)
  gather(units, edit restacked, layers[division.stack[to]])
  restacked
}

// Moves to the target layer the set of units that leaves the fewest names exposed. Of the sets that
// do equally well it takes the smallest, so nothing moves for nothing.
fn gather(units: Units, edit division: Division, target: Size) {
  layer_of = division.layer_of
  var choice = Choice.among(units.list.size)
  for index, unit in units.list {
    if layer_of[index] == target { continue }
    if unit.pinned_to is not none { choice.forbid(index) }

    // A unit can't sink below what it needs, or rise above what needs it.
    for needed in unit.needs {
      if layer_of[needed] > target { choice.drag(index, needed) }
      if layer_of[index] < target { choice.drag(needed, index) }
    }
  }

  for secret in units.secrets {
    outside = secret.sharers.filter(unit => layer_of[unit] != target)
    if division.exposes(secret) {
      choice.reward_all(outside, secret.weight)
    } else if not outside.is_empty() {
      choice.penalize_parting(outside, secret.weight)
    }
  }

  is_chosen = choice.best()
  for unit, edit layer in division.layer_of {
    if is_chosen[unit] { layer = target }
  }
}
