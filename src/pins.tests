import ./helpers { go }

fn pinned(arguments: [Text]) -> List<Text> {
  code = go(["type t int", "func (t) m() \{}", "func init() \{}", "func init() \{}"].join("\n"))
  problem = Problem.from_arguments(code, arguments)
  problem.pins.map(pin => "{problem.packages[pin.package]} {pin.declaration}")
}

test "a pin names declarations by their name or their place" {
  expect pinned(["a=t,t.m", "b=a.go:4"]) == ["a 0", "a 1", "b 3"]
  expect pinned(["a=t", "b=init"]) == ["a 0", "b 2", "b 3"]
}

test "a package or a pin may be repeated, and spaces don't matter" {
  expect pinned(["a=t", "b=a.go:3", "a = t, t.m"]) == ["a 0", "b 2", "a 1"]
}

test "mistakes in the pins are refused" {
  argument = each("a", "a=", "=t", "a=t,", "a=t,,t.m", "")
  expect pinned(["b=init", argument]) fails BadPin.malformed(argument)
  expect pinned(["a=t", "b=m"]) fails BadPin.unknown("m")
  expect pinned(["a=init", "b=a.go:4"]) fails BadPin.pinned_twice("init", "a", "b")
  expect pinned(["a=t", "a=init"]) fails BadPin.too_few_packages
  expect pinned([]) fails BadPin.too_few_packages
}

test "a package's name has to be an identifier, and not a keyword or the blank one" {
  name = each("type", "_", "internal/billing", "a.b", "a, b", "a b", "2go", "٢go", "€", "a//", "a;")
  expect refuse_bad_package_names(["a=t", "{name}=init"]) fails BadPin.bad_package_name(name)
}

test "any other name is accepted, however unusual" {
  name = each("main", "init", "int", "nil", "Func", "_a", "__", "v2", "café", "請求", " spaced ")
  refuse_bad_package_names(["{name}=t"])
}

fn shared(arguments: [Text]) -> List<Text> {
  problem = Problem.from_arguments(go("var A, B, C int"), ["a=A", "b=B", "c=C"]).sharing(arguments)
  problem.shared.map(package => problem.packages[package])
}

test "shared names add up, and neither spaces nor repeats count" {
  expect shared([]) == []
  expect shared(["c", "a"]) == ["c", "a"]
  expect shared([" b , b", "b,a ", "a"]) == ["b", "a"]
}

test "mistakes in the shared names are refused" {
  expect shared([each("", " ", "a,", ",a", "a,,b")]) fails BadPin.unknown_shared("")
  expect shared(["a", " A"]) fails BadPin.unknown_shared("A")
  expect shared(["a,b,c,d"]) fails BadPin.unknown_shared("d")
  expect shared(["a, main"]) fails BadPin.main_shared
  expect shared(["c,a", "a,b"]) fails BadPin.everything_shared
}
