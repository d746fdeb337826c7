import ./helpers { pinned_go }

fn chains(code: Str, pins: Str) -> List<Text> {
  problem = pinned_go(code, pins)
  conflict = Conflict.find(problem, Needs.of(problem.code)) else return []
  conflict.obstacle.chains().map(chain => {
    visited = [chain.start.declaration] + chain.steps.map(step => step.to)
    visited.map(index => problem.code.declarations[index].name).join(" ")
  })
}

test "pins that point one way are no conflict" {
  expect chains("var a = b; var b = c; var c int", "x=a y=b z=c") == []
  expect chains("var a, b int; var c int", "x=a,b y=c") == []
}

test "declarations that refer to each other can't be parted" {
  expect chains(`func a() { b() }; func b() { a() }`, "x=a y=b") == ["a b", "b a"]
}

test "a method can't be parted from its type" {
  expect chains(`type t int; func (t) m() {}`, "x=t y=t.m") == ["t t.m", "t.m t"]
}

test "packages can be in a circle when no declarations are" {
  expect chains("var a = b; var b = c; var c int", "x=a,c y=b") == ["a b", "b c"]
  expect chains(
    "var a = b; var b int; var c = d; var d int; var e = f; var f int",
    "x=a,f y=b,c z=d,e",
  ) == ["a b", "c d", "e f"]
}

test "the shortest chains are the ones reported" {
  expect chains(
    `func a() { far(); near() }; func far() { near() }; func near() { b() };` + `func b() { a() }`,
    "x=a y=b",
  ) == ["a near b", "b a"]
}

test "a circle that's open, or has a step that isn't in the source, is rejected" {
  problem = pinned_go("var a = b; var b = c; var c int", "x=a,c y=b")
  conflict = Conflict.find(problem, Needs.of(problem.code)) else panic("there's a conflict")
  :circle(circle) = conflict.obstacle else panic("it's a circle")
  expect not is_circle(problem, circle[..1]) and not is_circle(problem, [])
  var forged = copy circle
  forged[0].steps[0].cause = :reference(1)
  expect not is_circle(problem, forged)
}

test "nothing may need what's pinned to main" {
  expect chains("var a = b; var b = c; var c int", "x=a main=c") == ["a b c"]
  expect chains("var a = b; var b = c; var c int", "x=c main=a") == []
}
