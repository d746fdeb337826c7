// A lift moves some unpinned declarations into one package that's above theirs. It's free if it
// breaks no rule and parts nothing that belongs together, and a plan must leave none that is.
import ./plan { Layout, Plan, obeys_rules }
import ./source { Source }

// The route leads by direct uses to a variable.
spec fn reaches_variable(code: Source, route: [Size]) -> Bool {
  route.size > 0
    and (every declaration in route { declaration < code.declarations.size })
    and code.declarations[route[route.size - 1]].kind == :variable
    and every i in 1..route.size {
      any use in code.direct_uses { use.from == route[i - 1] and use.to == route[i] }
    }
}

// Two declarations were in one package, and no longer are.
spec fn are_parted(before: [Size], after: [Size], one: Size, other: Size) -> Bool {
  before.get(one) == before.get(other) and after.get(one) != after.get(other)
}

// Nothing is parted from a private name that it mentions, or from one that has to match that name.
// So no more names are exposed, either.
spec fn keeps_names_near(code: Source, before: [Size], after: [Size]) -> Bool {
  every group in code.name_groups {
    every name in group.names {
      every mention in group.mentions { not are_parted(before, after, mention, name.declaration) }
    }
  }
}

spec fn keeps_startup_joined(code: Source, before: [Size], after: [Size]) -> Bool {
  every route: List<Size> {
    if reaches_variable(code, route) and code.declarations[route[0]].is_startup {
      not are_parted(before, after, route[0], route[route.size - 1])
    }
  }
}

// `after` has each declaration's package once the lift is made.
spec fn is_free_lift(plan: Plan, after: List<Size>, target: Size) -> Bool {
  (code, before, layers) = (plan.problem.code, plan.layout.homes, plan.layout.layers)
  obeys_rules(plan.problem, Layout { homes: after, layers })
    and (any declaration, home in before { after[declaration] != home })
    and (every declaration, home in before {
      after[declaration] == home or (after[declaration] == target and layers[target] > layers[home])
    })
    and keeps_names_near(code, before, after)
    and keeps_startup_joined(code, before, after)
}

pub spec fn leaves_no_free_lift(plan: Plan) -> Bool {
  every after: List<Size> {
    every target: Size { not is_free_lift(plan, after, target) }
  }
}
