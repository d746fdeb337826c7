import ./helpers { pinned_go }
import ./sharing { share }

// Its declarations are t, t.m, v and f, and its packages are low and high.
fn shop() -> Problem {
  pinned_go(`type t int; func (t) m() {}; var v t; func f() { v++ }`, "low=t high=f")
}

fn is_accepted(homes: [Size], layers: [Size]) -> Bool {
  Plan.checked(shop(), Layout { homes, layers }) is not none
}

test "a layout that obeys the rules becomes a plan" {
  plan = Plan.checked(shop(), Layout { homes: [0, 0, 1, 1], layers: [0, 1] }) else panic("refused")
  expect plan.contents(0) == [0, 1] and plan.contents(1) == [2, 3]
  expect plan.imports(0) == [] and plan.imports(1) == [0]
  expect is_accepted([0, 0, 0, 1], [0, 1])
}

test "a shared package has to be below the others, even if it imports none" {
  problem = share(pinned_go("var A int; var B int", "x=A y=B"), ["x"])
  expect Plan.checked(problem, Layout { homes: [0, 1], layers: [0, 1] }) is not none
  expect Plan.checked(problem, Layout { homes: [0, 1], layers: [1, 0] }) is none
  expect Plan.checked(problem, Layout { homes: [0, 1], layers: [0, 0] }) is none
}

test "a layout that breaks any rule is rejected" {
  expect not is_accepted([0, 0, 1], [0, 1])     // A declaration has no home.
  expect not is_accepted([0, 0, 2, 1], [0, 1])  // There's no such package.
  expect not is_accepted([0, 1, 1, 1], [0, 1])  // The method has left its type.
  expect not is_accepted([0, 0, 0, 0], [0, 1])  // A pin is ignored.
  expect not is_accepted([0, 0, 1, 1], [1, 0])  // An import goes upward.
  expect not is_accepted([0, 0, 1, 1], [0, 0])  // An import goes sideways.
}
