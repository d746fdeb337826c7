// The engineers' wishes, checked against the source. Each argument, such as
// `billing=Invoice,Charge`, names a new package and some declarations that have to be in it.
import ./source { Source }

pub data Pin { declaration: Size, package: Size }

// A package is known everywhere by its index in `packages`.
pub data Problem { code: Source, packages: List<Text>, pins: List<Pin> }
  where pins.all(pin => pin.declaration < code.declarations.size and pin.package < packages.size)

// The declarations that are pinned to a package.
pub fn Problem.pinned_to(self, package: Int) -> List<Int> {
  @pins.filter(pin => pin.package == package).map(pin => Int(pin.declaration))
}

// The package named main, which Go doesn't let any other import.
pub fn Problem.main_package(self) -> Size? { @packages.find_where(name => name == "main") }

pub type BadPin =
  | malformed(argument: Text)
  | unknown(name: Text)
  | pinned_twice(name: Text, first: Text, second: Text)
  | too_few_packages

pub fn BadPin.message(self) -> Text {
  match self {
    :malformed(argument) => "expected PACKAGE=NAME,NAME... but got \"{argument}\""
    :unknown(name) => "nothing is declared as or at \"{name}\""
    :pinned_twice(name, first, second) => "{name} is pinned to both {first} and {second}"
    :too_few_packages =>
      "pin declarations to at least two packages (the part that stays behind counts as one)"
  }
}

pub fn Problem.from_arguments(take code: Source, arguments: [Text]) -> Problem {
  var packages = List<Text>(), pins = List<Pin>()
  for argument in arguments {
    (package_name, some(names)) = argument.cut('=') else fail BadPin.malformed(argument)
    if package_name.is_blank() or names.split(',').any(name => name.is_blank()) {
      fail BadPin.malformed(argument)
    }

    package = package_named(edit packages, package_name.trim())
    for name in names.split(',') {
      for declaration in declarations_called(code, name.trim()) {
        pins.push_unique(Pin { declaration, package })
      }
    }
  }

  if entry_point(code) is some(declaration) and pins.all(pin => pin.declaration != declaration) {
    pins.push(Pin { declaration, package: package_named(edit packages, "main") })
  }

  refuse_double_pins(code, packages, pins)
  if packages.size < 2 { fail BadPin.too_few_packages }
  Problem { code, packages, pins }
}

// A command's main function, which would no longer run if it left package main.
fn entry_point(code: Source) -> Size? {
  if code.package_name != "main" { return none }
  code.declarations.find_where(declaration => declaration.name == "main")
}

// Adds the package if it's new.
fn package_named(edit packages: List<Text>, name: Str) -> Size {
  if packages.find_where(other => other == name) is some(package) { return package }
  packages.push(name)
  packages.size - 1
}

// A place, such as `rates.go:12`, is the way to pick one of several `init` functions.
fn declarations_called(code: Source, name: Str) -> List<Size> {
  var found = List<Size>()
  for index, declaration in code.declarations {
    if declaration.name == name or declaration.place == name { found.push(index) }
  }

  if found.is_empty() { fail BadPin.unknown(name) }
  found
}

fn refuse_double_pins(code: Source, packages: [Text], pins: [Pin]) {
  var package_of = Map<Size, Size>()
  for pin in pins {
    first = package_of.get_or_insert(pin.declaration, pin.package)
    if first != pin.package {
      name = code.declarations[pin.declaration].name
      fail BadPin.pinned_twice(name, packages[first], packages[pin.package])
    }
  }
}
