import ./drawing
import ./helpers { pinned_go }
import ./model
import ./random_problems { problem_with_startup }

// The pins name the packages from the bottom up, and `homes` has each declaration's first one.
fn lifted(code: Str, pins: Str, homes: [Size]) -> List<Size> {
  problem = pinned_go(code, pins)
  layers = List.filled_by(problem.packages.size, package => Size(package))
  plan = Plan.checked(problem, Layout { homes, layers }) else panic("that isn't a plan")
  lift_all(plan).layout.homes
}

test "code rises through any number of packages, until something needs it" {
  code = "var A int; var B int; var C = Used; var D int; var Used int; var Alone int"
  expect lifted(code, "a=A b=B c=C d=D", [0, 1, 2, 3, 0, 0]) == [0, 1, 2, 3, 2, 3]
}

test "code isn't lifted past a private name that can rise to meet it" {
  code = "var Low int; var Mid = rate; var Top = rate; var rate int; var Use = rate"
  expect lifted(code, "low=Low mid=Mid top=Top", [0, 1, 2, 0, 1]) == [0, 1, 2, 1, 1]
}

test "code that uses a name in another package isn't held by the others that use it" {
  code = "var rate int; var Mid = rate; var Top int; var Use = rate"
  expect lifted(code, "low=rate mid=Mid top=Top", [0, 1, 2, 1]) == [0, 1, 2, 2]
}

test "code stays with any of the names that have to match, even if it only declares one" {
  code = `var Low int; type I interface{ m() }; type T int; func (T) m() {}; `
  expect lifted(code + `func Use() { I(nil).m() }`, "low=Low mid=I top=T", [0, 1, 2, 2, 1])
    == [0, 1, 2, 2, 1]
  expect lifted(code + `type J interface{ m() }`, "low=I mid=T top=Low", [2, 0, 1, 1, 1])
    == [2, 0, 1, 1, 1]
}

test "a variable holds the start-up code that it has joined, and no other code that uses it" {
  code = `var Rate int; var Top int; func Load() { Rate = 1 }; `
  expect lifted(code + `func init() { Load() }`, "low=Rate top=Top", [0, 1, 0, 0]) == [0, 1, 0, 0]
  expect lifted(code + `func init() { _ = Load }`, "low=Rate top=Top", [0, 1, 0, 0]) == [0, 1, 1, 1]
  expect lifted(code + `func init() { Load() }`, "low=Rate top=Top", [0, 1, 0, 1]) == [0, 1, 1, 1]
}

test "from any division, lifting parts nothing, exposes no more and leaves no free lift" {
  is_drawn = each(false, true)
  var changed = 0
  for seed in 0..150 {
    problem = if is_drawn {
      drawing.draw(u32(seed), 7).pin(u32(seed), 3).0
    } else {
      problem_with_startup(u32(seed), 3, 7)
    }

    layers: List<Size> = [1, 2, 0]
    for number in 0..3.pow(7) {
      before = List.filled_by(7, digit => Size(number / 3.pow(digit) % 3))
      plan = Plan.checked(problem, Layout { homes: before, layers }) else continue
      Layout { homes: after, layers: new_layers } = lift_all(plan).layout
      expect new_layers == layers
      for index, home in before { expect layers[after[index]] >= layers[home] }
      expect model.parts_nothing(problem.code, before, after)
      expect model.exposed_count(problem, after) <= model.exposed_count(problem, before)
      expect model.free_lift(problem, after, layers) == none
      expect (after == before) == (model.free_lift(problem, before, layers) is none)
      if after != before { changed += 1 }
    }
  }

  expect changed >= 200
}
