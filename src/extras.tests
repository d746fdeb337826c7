import ./helpers { pinned_go, plan_for }

// The package x is shared.
fn extras(code: Str, pins: Str) -> List<Text> {
  plan = plan_for(code, pins, shared: ["x"])
  find_extras(plan).map(index => plan.problem.code.declarations[index].name)
}

test "code that's drawn in to hide a name is extra, and so is what only it needs" {
  code = "var Low = rate; var rate int; var Use = rate + C; var C int; var Top = Use; var Rest int"
  expect extras(code, "x=Low y=Top") == ["Use", "C"]
  expect extras(code, "x=Low,C y=Top") == ["Use"]
  expect extras(code, "x=Low y=Top,C") == []
}

test "what's bound to needed code is needed, along with all that it leads to" {
  code = `type T int; func (T) M() { _ = B }; const (A = iota; B); var Top int`
  expect extras(code, each("x=T y=Top", "x=T.M y=Top")) == []
}

test "start-up code in a shared package is needed, though no pin leads to it" {
  startup = each(`func init() { Load() }`, `var _ = Load()`)
  code = `var Rate int; func Load() int { Rate = 1; return 0 }; var Top int; ` + startup
  expect extras(code, "x=Rate y=Top") == []
}

test "start-up code that stays behind makes nothing needed" {
  code = `var Low = rate; var rate int; func Load() { rate = 1 }; func init() { Load() }`
  expect extras(code, "x=Low y=init") == ["Load"]
}

test "a search that misses a start, a reference or a bond is rejected" {
  code = pinned_go("var A = B; var B, C int; var D int", "x=A y=D").code
  expect finds_all_needed(code, [0], [true, true, true, false])
  expect not finds_all_needed(code, [0, 3], [true, true, true, false])
  expect not finds_all_needed(code, [0], [true, false, false, false])
  expect not finds_all_needed(code, [0], [true, true, false, false])
}
