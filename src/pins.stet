// The engineers' wishes, checked against the source. Each argument, such as
// `billing=Invoice,tax.go`, names a new package and some declarations or files that have to be in
// it.
import ./bad_pins { BadPin }
import ./problem { Pin, Problem }
import ./source { Declaration, GoReader, Source }

// This asks Go, so it's apart from `from_arguments`, which claims call. That refuses an argument
// with no name at all.
pub fn refuse_bad_package_names(arguments: [Text]) {
  for argument in arguments {
    (name, some(_)) = argument.cut('=') else continue
    if not name.is_blank() and not GoReader.is_package_name(name.trim()) {
      fail BadPin.bad_package_name(name.trim())
    }
  }
}

spec fn is_called(declaration: Declaration, name: [u8]) -> Bool {
  not name.ends_with(".go") and (declaration.name.bytes == name or declaration.place.bytes == name)
}

// A list with commas has the declaration's name or place.
spec fn is_among(declaration: Declaration, names: [u8]) -> Bool {
  any name in names.parts(',') { is_called(declaration, name.trim()) }
}

// The argument has the declaration's name or place.
pub spec fn asks_for(argument: Str, declaration: Declaration) -> Bool {
  argument.cut('=').1 is some(names) and is_among(declaration, names)
}

// A list with commas has the file.
spec fn lists_file(names: [u8], file: Str) -> Bool {
  file.ends_with(".go") and any name in names.parts(',') { name.trim() == file.bytes }
}

pub spec fn asks_for_file(argument: Str, file: Str) -> Bool {
  argument.cut('=').1 is some(names) and lists_file(names, file)
}

// The argument begins with this package.
pub spec fn is_for(argument: Str, package: Str) -> Bool { argument.cut('=').0.trim() == package }

// All of the declaration's pins of the highest rank are to this package. A name or a place comes
// first, then the pin of a command's main function, and then a file.
spec fn wins(code: Source, arguments: [Text], index: Size, package: Str) -> Bool {
  declaration = code.declarations.get(index) else return false
  if any argument in arguments { asks_for(argument, declaration) } {
    every argument in arguments {
      if asks_for(argument, declaration) { is_for(argument, package) }
    }
  } else if entry_point(code) == index {
    package == "main"
  } else {
    every argument in arguments {
      if asks_for_file(argument, declaration.file) { is_for(argument, package) }
    }
  }
}

// Some pin names the declaration, its place or its file, or it's a command's main function.
spec fn is_wanted(code: Source, arguments: [Text], index: Size) -> Bool {
  declaration = code.declarations.get(index) else return false
  entry_point(code) == index or any argument in arguments {
    asks_for(argument, declaration) or asks_for_file(argument, declaration.file)
  }
}

// No pin that wins is dropped or given to another package, and no other pin is made.
pub spec fn has_wanted_pins(problem: Problem, arguments: [Text]) -> Bool {
  (every pin in problem.pins {
    wins(problem.code, arguments, pin.declaration, problem.packages[pin.package])
  })
    and every index in 0..problem.code.declarations.size {
      is_wanted(problem.code, arguments, index)
        == any pin in problem.pins { pin.declaration == index }
    }
}

spec fn has_pin(pins: [Pin], index: Size) -> Bool {
  any pin in pins { pin.declaration == index }
}

spec fn all_win(code: Source, arguments: [Text], packages: [Text], pins: [Pin]) -> Bool {
  every pin in pins {
    pin.package < packages.size and wins(code, arguments, pin.declaration, packages[pin.package])
  }
}

pub fn from_arguments(take code: Source, arguments: [Text]) -> Problem {
  claim if succeeds { result.code == code and has_wanted_pins(result, arguments) }

  // No package is left empty.
  claim if succeeds {
    every package in 0..result.packages.size {
      any pin in result.pins { pin.package == package }
    }
  }

  // Each step pins only what has no pin yet, so they go from the highest rank to the lowest.
  var wishes = Wishes.read(code, arguments)
  refuse_double_pins(code, wishes.packages, wishes.pins)
  prove all_win(code, arguments, wishes.packages, wishes.pins)
  prove every index, declaration in code.declarations {
    has_pin(wishes.pins, index) == any argument in arguments { asks_for(argument, declaration) }
  }

  pin_entry_point(edit wishes.pins, code, edit wishes.packages)
  prove all_win(code, arguments, wishes.packages, wishes.pins)
  prove has_every_file(arguments, wishes.packages, wishes.package_of_file)
  prove every index, declaration in code.declarations {
    has_pin(wishes.pins, index)
      == (entry_point(code) == index
        or any argument in arguments { asks_for(argument, declaration) })
  }

  pin_rest_of_files(edit wishes.pins, code, wishes.package_of_file)
  prove all_win(code, arguments, wishes.packages, wishes.pins)
  prove every index, declaration in code.declarations {
    if wishes.package_of_file.get(declaration.file) is some(package) {
      wishes.pins.has(Pin { declaration: index, package }) or has_pin(wishes.pins, index)
    }
  }

  prove every index in 0..code.declarations.size {
    has_pin(wishes.pins, index) == is_wanted(code, arguments, index)
  }

  refuse_unpinned_packages(wishes.packages, wishes.pins)
  if wishes.packages.size < 2 { fail BadPin.too_few_packages }
  Problem { code, packages: wishes.packages, pins: Set.of(wishes.pins) }
}

// However the arguments are ordered or repeated, the same pin wins.
pub proof fn order_never_decides(first: Problem, second: Problem, one: [Text], other: [Text]) {
  require identical(first.code, second.code),
    has_wanted_pins(first, one),
    has_wanted_pins(second, other)
  require every argument in one { other.has(argument) }
  require every argument in other { one.has(argument) }
  claim every pin in first.pins {
    any twin in second.pins {
      twin.declaration == pin.declaration
        and second.packages[twin.package] == first.packages[pin.package]
    }
  }
}

// What the arguments ask for. `pins` has those by name or place.
data Wishes { packages: List<Text>, pins: List<Pin>, package_of_file: Map<Text, Size> }

// The package is the one that the argument names.
spec fn goes_to(package: Size, argument: Str, packages: [Text]) -> Bool {
  package < packages.size and is_for(argument, packages[package])
}

// No pin by name or place is dropped, or given to another package.
spec fn has_every_pin(code: Source, arguments: [Text], packages: [Text], pins: [Pin]) -> Bool {
  every argument in arguments {
    every index, declaration in code.declarations {
      if asks_for(argument, declaration) {
        any pin in pins {
          pin.declaration == index and goes_to(pin.package, argument, packages)
        }
      }
    }
  }
}

spec fn was_asked_for(pin: Pin, code: Source, arguments: [Text], packages: [Text]) -> Bool {
  pin.declaration < code.declarations.size and any argument in arguments {
    asks_for(argument, code.declarations[pin.declaration])
      and goes_to(pin.package, argument, packages)
  }
}

spec fn has_every_file(
  arguments: [Text],
  packages: [Text],
  package_of_file: Map<Text, Size>,
) -> Bool {
  every argument in arguments {
    every file: Text {
      if asks_for_file(argument, file) {
        package_of_file.get(file) is some(package) and goes_to(package, argument, packages)
      }
    }
  }
}

spec fn has_no_other_file(arguments: [Text], package_of_file: Map<Text, Size>) -> Bool {
  every file: Text {
    if package_of_file.has(file) {
      any argument in arguments { asks_for_file(argument, file) }
    }
  }
}

fn Wishes.read(code: Source, arguments: [Text]) -> Wishes {
  claim if succeeds {
    has_every_pin(code, arguments, result.packages, result.pins)
      and (every pin in result.pins { was_asked_for(pin, code, arguments, result.packages) })
      and has_every_file(arguments, result.packages, result.package_of_file)
      and has_no_other_file(arguments, result.package_of_file)
  }

  var packages = List<Text>(), pins = List<Pin>(), package_of_file = Map<Text, Size>()
  for done, argument in arguments {
    invariant has_every_pin(code, arguments[..done], packages, pins)
    invariant every pin in pins { was_asked_for(pin, code, arguments, packages) }
    invariant has_every_file(arguments[..done], packages, package_of_file)
    invariant has_no_other_file(arguments, package_of_file)

    (package_name, some(names)) = argument.cut('=') else fail BadPin.malformed(argument)
    if package_name.is_blank() or names.split(',').any(name => name.is_blank()) {
      fail BadPin.malformed(argument)
    }

    package = package_named(edit packages, package_name.trim())
    prove has_every_pin(code, arguments[..done], packages, pins)
    add_pins(edit pins, declarations_among(code, names), package)
    prove every index, declaration in code.declarations {
      pin = Pin { declaration: index, package }
      if asks_for(argument, declaration) { pins.has(pin) and goes_to(package, argument, packages) }
    }

    add_files(edit package_of_file, files_among(code, names), package, packages)
  }

  Wishes { packages, pins, package_of_file }
}

fn pin_entry_point(edit pins: List<Pin>, code: Source, edit packages: List<Text>) {
  if entry_point(code) is some(declaration) and pins.all(pin => pin.declaration != declaration) {
    pins.push(Pin { declaration, package: package_named(edit packages, "main") })
  }
}

// A command's main function, which would no longer run if it left package main.
fn entry_point(code: Source) -> Size? {
  claim if result is some(index) {
    code.package_name == "main"
      and index < code.declarations.size
      and code.declarations[index].name == "main"
  } else {
    code.package_name != "main" or every other in code.declarations { other.name != "main" }
  }

  if code.package_name != "main" { return none }
  code.declarations.find_where(declaration => declaration.name == "main")
}

// Adds the package if it's new.
fn package_named(edit packages: List<Text>, name: Str) -> Size {
  claim result < packages.size and packages[result] == name
  claim (old packages).is_prefix_of(packages)

  if packages.find_where(other => other == name) is some(package) { return package }
  packages.push(name)
  packages.size - 1
}

fn add_pins(edit pins: List<Pin>, declarations: [Size], package: Size) {
  claim every pin: Pin {
    pins.has(pin)
      == ((old pins).has(pin) or (pin.package == package and declarations.has(pin.declaration)))
  }

  for declaration in declarations { pins.push_unique(Pin { declaration, package }) }
}

fn declarations_among(code: Source, names: Str) -> List<Size> {
  claim if succeeds {
    every index in result { index < code.declarations.size }
  }

  claim if succeeds {
    every index, declaration in code.declarations {
      result.has(index) == is_among(declaration, names.bytes)
    }
  }

  var found = List<Size>()
  for name in names.split(',').list() {
    if not is_file(name.trim()) { found.append(declarations_called(code, name.trim())) }
  }

  found
}

// A place, such as `rates.go:12`, is the way to pick one of several `init` functions.
fn declarations_called(code: Source, name: Str) -> List<Size> {
  require not is_file(name)
  claim if succeeds {
    every index in result { index < code.declarations.size }
  }

  claim if succeeds {
    every index, declaration in code.declarations {
      result.has(index) == is_called(declaration, name.bytes)
    }
  }

  var found = List<Size>()
  for index, declaration in code.declarations {
    if declaration.name == name or declaration.place == name { found.push(index) }
  }

  if found.is_empty() { fail BadPin.unknown(name) }
  found
}

fn refuse_double_pins(code: Source, packages: [Text], pins: [Pin]) {
  claim if succeeds {
    every one in pins {
      every other in pins {
        one.declaration != other.declaration or one.package == other.package
      }
    }
  }

  var package_of = Map<Size, Size>()
  for done, pin in pins {
    invariant every seen in pins[..done] { package_of.get(seen.declaration) == seen.package }

    first = package_of.get_or_insert(pin.declaration, pin.package)
    if first != pin.package {
      name = code.declarations[pin.declaration].name
      fail BadPin.pinned_twice(name, packages[first], packages[pin.package])
    }
  }
}

// No method is mistaken for a file, since `go` is a keyword.
fn is_file(name: Str) -> Bool { name.ends_with(".go") }

fn files_among(code: Source, names: Str) -> List<Text> {
  claim if succeeds {
    every file: Text { result.has(file) == lists_file(names.bytes, file) }
  }

  var files = List<Text>()
  for name in names.split(',').list() {
    file = name.trim()
    if not is_file(file) { continue }
    if code.declarations.all(declaration => declaration.file != file) {
      fail BadPin.unknown_file(file)
    }

    files.push(file)
  }

  files
}

fn add_files(
  edit package_of_file: Map<Text, Size>,
  files: [Text],
  package: Size,
  packages: [Text],
) {
  claim if succeeds {
    every file: Text {
      before = (old package_of_file).get(file)
      if files.has(file) {
        package_of_file.get(file) == package and (before is none or before == package)
      } else {
        package_of_file.get(file) == before
      }
    }
  }

  for file in files {
    first = package_of_file.get_or_insert(file, package)
    if first != package {
      fail BadPin.pinned_twice(file, packages[first], packages[package])
    }
  }
}

// Pins each declaration in these files, unless it has a pin already.
fn pin_rest_of_files(edit pins: List<Pin>, code: Source, package_of_file: Map<Text, Size>) {
  claim every pin: Pin {
    pins.has(pin)
      == if any other in old pins { other.declaration == pin.declaration } {
        (old pins).has(pin)
      } else {
        code.declarations.get(pin.declaration) is some(declaration)
          and package_of_file.get(declaration.file) == pin.package
      }
  }

  exceptions = Set.of(pins.map(pin => pin.declaration))
  for index, declaration in code.declarations {
    package = package_of_file.get(declaration.file) else continue
    if not exceptions.has(index) { pins.push(Pin { declaration: index, package }) }
  }
}

fn refuse_unpinned_packages(packages: [Text], pins: [Pin]) {
  claim succeeds == every package in 0..packages.size {
    any pin in pins { pin.package == package }
  }

  for package, name in packages {
    if pins.all(pin => pin.package != package) { fail BadPin.all_outranked(name) }
  }
}
