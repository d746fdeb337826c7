import ./helpers { pinned_go }

fn shared(arguments: [Text]) -> List<Text> {
  problem = share(pinned_go("var A, B, C int", "a=A b=B c=C"), arguments)
  problem.shared.map(package => problem.packages[package])
}

test "shared names add up, and neither spaces nor repeats count" {
  expect shared([]) == []
  expect shared(["c", "a"]) == ["c", "a"]
  expect shared([" b , b", "b,a ", "a"]) == ["b", "a"]
}

test "mistakes in the shared names are refused" {
  expect shared([each("", " ", "a,", ",a", "a,,b")]) fails BadPin.unknown_shared("")
  expect shared(["a", " A"]) fails BadPin.unknown_shared("A")
  expect shared(["a,b,c,d"]) fails BadPin.unknown_shared("d")
  expect shared(["a, main"]) fails BadPin.main_shared
  expect shared(["c,a", "a,b"]) fails BadPin.everything_shared
}
