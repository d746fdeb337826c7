// Reads the pins' arguments, and finds what they name in the source. Each argument, such as
// `billing=Invoice,tax.go`, names a new package and some declarations or files that have to be in
// it.
import ./bad_pins { BadPin }
import ./pin_rules { asks_for, asks_for_file, is_for }
import ./problem { Pin }
import ./source { Declaration, GoReader, Source }

// One argument in parts, without their spaces. `names` has its names and places.
data Argument { package: Text, names: List<Text>, files: List<Text> }

// Returns none if there's no `=`.
fn Argument.split(text: Str) -> Argument? {
  claim if result is some(argument) {
    is_for(text, argument.package)
      and (every declaration: Declaration {
        asks_for(text, declaration) == is_any_of(declaration, argument.names)
      })
      and every file: Text { asks_for_file(text, file) == argument.files.has(file) }
  }

  (package, some(list)) = text.cut('=') else return none
  items = split_list(list)
  Argument {
    package: package.trim(),
    names: items.filter(item => not is_file(item)),
    files: items.filter(item => is_file(item)),
  }
}

fn split_list(list: Str) -> List<Text> {
  claim every item: Text {
    result.has(item) == any part in list.bytes.parts(',') { part.trim() == item.bytes }
  }

  var items = List<Text>()
  for part in list.split(',').list() { items.push(part.trim()) }
  items
}

// No method is mistaken for a file, since `go` is a keyword.
fn is_file(name: Str) -> Bool { name.ends_with(".go") }

fn Argument.has_blank(self) -> Bool { @package.is_blank() or @names.any(name => name.is_blank()) }

// This asks Go, so it's apart from `Requests.read`, which claims call. That refuses an argument
// with no package at all.
pub fn refuse_bad_package_names(arguments: [Text]) {
  for text in arguments {
    name = Argument.split(text)?.package else continue
    if not name.is_blank() and not GoReader.is_package_name(name) {
      fail BadPin.bad_package_name(name)
    }
  }
}

// What the arguments ask for. `pins` has those by name or place.
pub data Requests { packages: List<Text>, pins: List<Pin>, package_of_file: Map<Text, Size> }

pub fn Requests.read(code: Source, arguments: [Text]) -> Requests {
  claim if succeeds {
    has_every_pin(code, arguments, result.packages, result.pins)
      and (every pin in result.pins { was_asked_for(pin, code, arguments, result.packages) })
      and has_every_file(arguments, result.packages, result.package_of_file)
      and has_no_other_file(arguments, result.package_of_file)
  }

  var packages = List<Text>(), pins = List<Pin>(), package_of_file = Map<Text, Size>()
  for done, text in arguments {
    argument = Argument.split(text) else fail BadPin.malformed(text)
    if argument.has_blank() { fail BadPin.malformed(text) }

    package = package_named(edit packages, argument.package)
    prove has_every_pin(code, arguments[..done], packages, pins)
    add_pins(edit pins, declarations_among(code, argument.names), package)
    prove every index, declaration in code.declarations {
      pin = Pin { declaration: index, package }
      if asks_for(text, declaration) { pins.has(pin) and goes_to(package, text, packages) }
    }

    refuse_unknown_files(code, argument.files)
    add_files(edit package_of_file, argument.files, package, packages)
  }

  Requests { packages, pins, package_of_file }
}

// Adds the package if it's new.
pub fn package_named(edit packages: List<Text>, name: Str) -> Size {
  claim result < packages.size and packages[result] == name
  claim (old packages).is_prefix_of(packages)

  if packages.find_where(other => other == name) is some(package) { return package }
  packages.push(name)
  packages.size - 1
}

fn add_pins(edit pins: List<Pin>, declarations: [Size], package: Size) {
  claim every pin: Pin {
    pins.has(pin)
      == ((old pins).has(pin) or (pin.package == package and declarations.has(pin.declaration)))
  }

  for declaration in declarations { pins.push_unique(Pin { declaration, package }) }
}

fn declarations_among(code: Source, names: [Text]) -> List<Size> {
  claim if succeeds {
    every index in result { index < code.declarations.size }
  }

  claim if succeeds {
    every index, declaration in code.declarations {
      result.has(index) == is_any_of(declaration, names)
    }
  }

  var found = List<Size>()
  for name in names { found.append(declarations_called(code, name)) }
  found
}

// A place, such as `rates.go:12`, is the way to pick one of several `init` functions.
fn declarations_called(code: Source, name: Str) -> List<Size> {
  claim if succeeds {
    every index in result { index < code.declarations.size }
  }

  claim if succeeds {
    every index, declaration in code.declarations {
      result.has(index) == (declaration.name == name or declaration.place == name)
    }
  }

  var found = List<Size>()
  for index, declaration in code.declarations {
    if declaration.name == name or declaration.place == name { found.push(index) }
  }

  if found.is_empty() { fail BadPin.unknown(name) }
  found
}

fn refuse_unknown_files(code: Source, files: [Text]) {
  for file in files {
    if code.declarations.all(declaration => declaration.file != file) {
      fail BadPin.unknown_file(file)
    }
  }
}

fn add_files(
  edit package_of_file: Map<Text, Size>,
  files: [Text],
  package: Size,
  packages: [Text],
) {
  claim if succeeds {
    every file: Text {
      before = (old package_of_file).get(file)
      if files.has(file) {
        package_of_file.get(file) == package and (before is none or before == package)
      } else {
        package_of_file.get(file) == before
      }
    }
  }

  for file in files {
    first = package_of_file.get_or_insert(file, package)
    if first != package {
      fail BadPin.pinned_twice(file, packages[first], packages[package])
    }
  }
}

spec fn is_any_of(declaration: Declaration, names: [Text]) -> Bool {
  names.has(declaration.name) or names.has(declaration.place)
}

// The package is the one that the argument names.
spec fn goes_to(package: Size, argument: Str, packages: [Text]) -> Bool {
  package < packages.size and is_for(argument, packages[package])
}

// No pin by name or place is dropped, or given to another package.
spec fn has_every_pin(code: Source, arguments: [Text], packages: [Text], pins: [Pin]) -> Bool {
  every argument in arguments {
    every index, declaration in code.declarations {
      if asks_for(argument, declaration) {
        any pin in pins {
          pin.declaration == index and goes_to(pin.package, argument, packages)
        }
      }
    }
  }
}

spec fn was_asked_for(pin: Pin, code: Source, arguments: [Text], packages: [Text]) -> Bool {
  pin.declaration < code.declarations.size and any argument in arguments {
    asks_for(argument, code.declarations[pin.declaration])
      and goes_to(pin.package, argument, packages)
  }
}

spec fn has_every_file(
  arguments: [Text],
  packages: [Text],
  package_of_file: Map<Text, Size>,
) -> Bool {
  every argument in arguments {
    every file: Text {
      if asks_for_file(argument, file) {
        package_of_file.get(file) is some(package) and goes_to(package, argument, packages)
      }
    }
  }
}

spec fn has_no_other_file(arguments: [Text], package_of_file: Map<Text, Size>) -> Bool {
  every file: Text {
    if package_of_file.has(file) {
      any argument in arguments { asks_for_file(argument, file) }
    }
  }
}
