// Reads the pins' arguments, and finds what they name in the source. Each argument, such as
// `billing=Invoice,tax.go`, names a new package and some declarations or files that have to be in
// it.
import ./bad_pins { BadPin }
import ./pin_rules { asks_for, asks_for_file, is_among, is_called, is_for, lists_file }
import ./problem { Pin }
import ./source { GoReader, Source }

// What the arguments ask for. `pins` has those by name or place.
pub data Requests { packages: List<Text>, pins: List<Pin>, package_of_file: Map<Text, Size> }

// This asks Go, so it's apart from `from_arguments`, which claims call. That refuses an argument
// with no name at all.
pub fn refuse_bad_package_names(arguments: [Text]) {
  for argument in arguments {
    (name, some(_)) = argument.cut('=') else continue
    if not name.is_blank() and not GoReader.is_package_name(name.trim()) {
      fail BadPin.bad_package_name(name.trim())
    }
  }
}

pub fn Requests.read(code: Source, arguments: [Text]) -> Requests {
  claim if succeeds {
    has_every_pin(code, arguments, result.packages, result.pins)
      and (every pin in result.pins { was_asked_for(pin, code, arguments, result.packages) })
      and has_every_file(arguments, result.packages, result.package_of_file)
      and has_no_other_file(arguments, result.package_of_file)
  }

  var packages = List<Text>(), pins = List<Pin>(), package_of_file = Map<Text, Size>()
  for done, argument in arguments {
    invariant has_every_pin(code, arguments[..done], packages, pins)
    invariant every pin in pins { was_asked_for(pin, code, arguments, packages) }
    invariant has_every_file(arguments[..done], packages, package_of_file)
    invariant has_no_other_file(arguments, package_of_file)

    (package_name, some(names)) = argument.cut('=') else fail BadPin.malformed(argument)
    if package_name.is_blank() or names.split(',').any(name => name.is_blank()) {
      fail BadPin.malformed(argument)
    }

    package = package_named(edit packages, package_name.trim())
    prove has_every_pin(code, arguments[..done], packages, pins)
    add_pins(edit pins, declarations_among(code, names), package)
    prove every index, declaration in code.declarations {
      pin = Pin { declaration: index, package }
      if asks_for(argument, declaration) { pins.has(pin) and goes_to(package, argument, packages) }
    }

    add_files(edit package_of_file, files_among(code, names), package, packages)
  }

  Requests { packages, pins, package_of_file }
}

// Adds the package if it's new.
pub fn package_named(edit packages: List<Text>, name: Str) -> Size {
  claim result < packages.size and packages[result] == name
  claim (old packages).is_prefix_of(packages)

  if packages.find_where(other => other == name) is some(package) { return package }
  packages.push(name)
  packages.size - 1
}

fn add_pins(edit pins: List<Pin>, declarations: [Size], package: Size) {
  claim every pin: Pin {
    pins.has(pin)
      == ((old pins).has(pin) or (pin.package == package and declarations.has(pin.declaration)))
  }

  for declaration in declarations { pins.push_unique(Pin { declaration, package }) }
}

fn declarations_among(code: Source, names: Str) -> List<Size> {
  claim if succeeds {
    every index in result { index < code.declarations.size }
  }

  claim if succeeds {
    every index, declaration in code.declarations {
      result.has(index) == is_among(declaration, names.bytes)
    }
  }

  var found = List<Size>()
  for name in names.split(',').list() {
    if not is_file(name.trim()) { found.append(declarations_called(code, name.trim())) }
  }

  found
}

// A place, such as `rates.go:12`, is the way to pick one of several `init` functions.
fn declarations_called(code: Source, name: Str) -> List<Size> {
  require not is_file(name)
  claim if succeeds {
    every index in result { index < code.declarations.size }
  }

  claim if succeeds {
    every index, declaration in code.declarations {
      result.has(index) == is_called(declaration, name.bytes)
    }
  }

  var found = List<Size>()
  for index, declaration in code.declarations {
    if declaration.name == name or declaration.place == name { found.push(index) }
  }

  if found.is_empty() { fail BadPin.unknown(name) }
  found
}

// No method is mistaken for a file, since `go` is a keyword.
fn is_file(name: Str) -> Bool { name.ends_with(".go") }

fn files_among(code: Source, names: Str) -> List<Text> {
  claim if succeeds {
    every file: Text { result.has(file) == lists_file(names.bytes, file) }
  }

  var files = List<Text>()
  for name in names.split(',').list() {
    file = name.trim()
    if not is_file(file) { continue }
    if code.declarations.all(declaration => declaration.file != file) {
      fail BadPin.unknown_file(file)
    }

    files.push(file)
  }

  files
}

fn add_files(
  edit package_of_file: Map<Text, Size>,
  files: [Text],
  package: Size,
  packages: [Text],
) {
  claim if succeeds {
    every file: Text {
      before = (old package_of_file).get(file)
      if files.has(file) {
        package_of_file.get(file) == package and (before is none or before == package)
      } else {
        package_of_file.get(file) == before
      }
    }
  }

  for file in files {
    first = package_of_file.get_or_insert(file, package)
    if first != package {
      fail BadPin.pinned_twice(file, packages[first], packages[package])
    }
  }
}

// The package is the one that the argument names.
spec fn goes_to(package: Size, argument: Str, packages: [Text]) -> Bool {
  package < packages.size and is_for(argument, packages[package])
}

// No pin by name or place is dropped, or given to another package.
spec fn has_every_pin(code: Source, arguments: [Text], packages: [Text], pins: [Pin]) -> Bool {
  every argument in arguments {
    every index, declaration in code.declarations {
      if asks_for(argument, declaration) {
        any pin in pins {
          pin.declaration == index and goes_to(pin.package, argument, packages)
        }
      }
    }
  }
}

spec fn was_asked_for(pin: Pin, code: Source, arguments: [Text], packages: [Text]) -> Bool {
  pin.declaration < code.declarations.size and any argument in arguments {
    asks_for(argument, code.declarations[pin.declaration])
      and goes_to(pin.package, argument, packages)
  }
}

pub spec fn has_every_file(
  arguments: [Text],
  packages: [Text],
  package_of_file: Map<Text, Size>,
) -> Bool {
  every argument in arguments {
    every file: Text {
      if asks_for_file(argument, file) {
        package_of_file.get(file) is some(package) and goes_to(package, argument, packages)
      }
    }
  }
}

spec fn has_no_other_file(arguments: [Text], package_of_file: Map<Text, Size>) -> Bool {
  every file: Text {
    if package_of_file.has(file) {
      any argument in arguments { asks_for_file(argument, file) }
    }
  }
}
