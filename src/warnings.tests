import ./helpers { plan_for }

// Gives each warning's start-up code and risk, as in "init low.Rate" or "init never runs".
fn warned(text: Str, pins: Str) -> List<Text> {
  plan = plan_for(text, pins)
  problem = plan.problem
  names = problem.code.declarations.map(it => it.name)
  find_warnings(plan).map(it => {
    match it.risk {
      :may_set(variable) =>
        "{names[it.startup]} {problem.packages[plan.layout.homes[variable]]}.{names[variable]}"
      :never_runs => "{names[it.startup]} never runs"
    }
  })
}

test "a warning follows what joining doesn't" {
  code = each(
    `func init() { _ = func() { Rate = 1 } }`,
    `func init() { hook() }; var hook = load; func load() { Rate = 1 }`,
    `func init() { var _ t }; type t int; func (t) load() { Rate = 1 }`,
    `func init() { _ = b }; var a, b = &Rate, 0`,
    `func init() { _ = n }; const n = len([1]int{Rate})`,
  )
  expect warned("var Rate int; var Top = Rate; {code}", "low=Rate top=Top") == ["init low.Rate"]
}

test "a warning names the first variable that's led to, and never a blank one" {
  code = `var Unused int; var _, A, B int; var C int; func init() { C++; B++ }`
  expect warned(code, "low=Unused,A,C top=init") == ["init low.A"]
}

test "warnings go by the packages' names, whatever the order of the pins or the imports" {
  code = `var A int; var B = A; var C = B; func F() int { return C }; var _ = F()`
  expect warned(code, "y=A z=B x=C top=_") == ["_ x.C", "_ y.A", "_ z.B"]
}

test "there's no warning without both start-up code and a variable in another package" {
  expect warned(`var A int; var Top = A; func init() { A++ }`, "low=A top=Top") == []
  expect warned(`const A = 1; func F(int) {}; func init() { F(A) }`, "low=A,F top=init") == []
  expect warned(`var A int; func F() int { return A }; var B = F()`, "low=A top=B") == []
  expect warned(`var A int; var _ = int64(A)`, "low=A top=_") == []
}

test "start-up code never runs if only a package that main doesn't import leads to it" {
  code = `func Low() int; var _ = Low(); func init() { Low() }; var Top int`
  expect warned(code, "low=Low,_ side=init main=Top") == ["_ never runs", "init never runs"]
  expect warned(code + " = Low()", "low=Low,_ side=init main=Top") == ["init never runs"]
  expect warned(code, "low=Low,_ side=Top main=init") == []
  expect warned(code, "low=Low,_ side=init top=Top") == []
}
