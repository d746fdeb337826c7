import ./helpers { go }
import ./source { File, GoReader }

fn pinned(arguments: [Text]) -> List<Text> {
  code = go(["type t int", "func (t) m() \{}", "func init() \{}", "func init() \{}"].join("\n"))
  problem = from_arguments(code, arguments)
  problem.pins.map(pin => "{problem.packages[pin.package]} {pin.declaration}")
}

test "a pin names declarations by their name or their place" {
  expect pinned(["a=t,t.m", "b=a.go:4"]) == ["a 0", "a 1", "b 3"]
  expect pinned(["a=t", "b=init"]) == ["a 0", "b 2", "b 3"]
}

test "a package or a pin may be repeated, and spaces don't matter" {
  expect pinned(["a=t", "b=a.go:3", "a = t, t.m"]) == ["a 0", "b 2", "a 1"]
}

test "mistakes in the pins are refused" {
  argument = each("a", "a=", "=t", "a=t,", "a=t,,t.m", "")
  expect pinned(["b=init", argument]) fails BadPin.malformed(argument)
  expect pinned(["a=t", "b=m"]) fails BadPin.unknown("m")
  expect pinned(["a=init", "b=a.go:4"]) fails BadPin.pinned_twice("init", "a", "b")
  expect pinned(["a=t", "a=init"]) fails BadPin.too_few_packages
  expect pinned([]) fails BadPin.too_few_packages
}

// Gives each package's pins, as in "x: A B; y: C".
fn pinned_files(arguments: [Text], package_name: Str = "shop") -> Text {
  files = [
    ("a.go", "type T int; var A, _ int"),
    ("b.go", "func (T) M() \{}\nvar B int"),
    ("b_plan9.go", "var P int"),
    ("b_test.go", "var S int"),
    ("doc.go", `import _ "unsafe"`),
    ("main.go", `func main() {}`),
  ]
  code = GoReader.read(files.map(((name, text)) => {
    File { name, contents: concat(["package {package_name}; ", text]) }
  }))

  problem = from_arguments(code, arguments)
  packages = List.filled_by(problem.packages.size, package => {
    names = problem.pinned_to(package).sorted().map(index => code.declarations[index].name)
    "{problem.packages[package]}: {names.join(" ")}"
  })

  packages.sorted().join("; ")
}

test "a file pins each of its declarations once, however often it's named" {
  expect pinned_files(["x=a.go", "y=b.go"]) == "x: T A _; y: T.M B"
  expect pinned_files(["x=a.go, a.go ,A", "y=B", "x=a.go"]) == "x: T A _; y: B"
}

test "a name or a place outranks a file, whichever comes first" {
  exception: Text = each("y=B", "y=b.go:2")
  expect pinned_files(["x=b.go", exception]) == "x: T.M; y: B"
  expect pinned_files([exception, "x=b.go"]) == "x: T.M; y: B"
}

test "only its name or its place moves a command's main function" {
  expect pinned_files(["x=b.go,main.go"], "main") == "main: main; x: T.M B"
  expect pinned_files(["x=main.go,{each("main", "main.go:1")}", "y=B"], "main") == "x: main; y: B"
  expect pinned_files(["x=main.go", "y=B"], "shop") == "x: main; y: B"
}

test "a file has to be spelled exactly, be built and declare something" {
  file =
    each("c.go", "A.go", "./a.go", "shop/a.go", "*.go", ".go", "b_plan9.go", "b_test.go", "doc.go")
  expect pinned_files(["x=A,{file}", "y=B"]) fails BadPin.unknown_file(file)
}

test "a file can't be pinned to two packages, even if all of it is excepted" {
  expect pinned_files(["x=b.go,T.M", "y=b.go,B"]) fails BadPin.pinned_twice("b.go", "x", "y")
  expect pinned_files(["x=main.go,A", "y=main.go,B"], "main") fails BadPin.pinned_twice(
    "main.go",
    "x",
    "y",
  )
}

test "a package has to keep a pin" {
  expect pinned_files(["x=b.go", "y=T.M", "z=b.go:2"]) fails BadPin.all_outranked("x")
  expect pinned_files(["x=main.go", "y=B"], "main") fails BadPin.all_outranked("x")
  expect pinned_files(["main=b.go", "y=T.M,B"], "main") == "main: main; y: T.M B"
}
