// The engineers' wishes, checked against the source. Each argument, such as
// `billing=Invoice,tax.go`, names a new package and some declarations or files that have to be in
// it.
import ./source { Declaration, GoReader, Source }

pub data Pin { declaration: Size, package: Size }

// A package is known everywhere by its index in `packages`. Those in `shared` are to be handed over
// without the others.
pub data Problem { code: Source, packages: List<Text>, pins: Set<Pin>, shared: List<Size> = [] }
  where pins.all(pin => pin.declaration < code.declarations.size and pin.package < packages.size),
    shared.all(package => package < packages.size),
    packages.size >= 2,
    every j in 0..packages.size {
      every i in 0..j { packages[i] != packages[j] }
    }

// The declarations that are pinned to a package.
pub fn Problem.pinned_to(self, package: Int) -> List<Int> {
  @pins.filter(pin => pin.package == package).map(pin => Int(pin.declaration))
}

// The declarations that are pinned to a shared package.
pub fn Problem.shared_pins(self) -> List<Int> {
  @pins.filter(pin => @shared.has(pin.package)).map(pin => Int(pin.declaration))
}

// The declarations that are pinned to any other.
pub fn Problem.outside_pins(self) -> List<Int> {
  @pins.filter(pin => not @shared.has(pin.package)).map(pin => Int(pin.declaration))
}

// The package named main, which Go doesn't let any other import.
pub fn Problem.main_package(self) -> Size? { @packages.find_where(name => name == "main") }

pub type BadPin =
  | malformed(argument: Text)
  | bad_package_name(name: Text)
  | unknown(name: Text)
  | unknown_file(name: Text)
  | pinned_twice(name: Text, first: Text, second: Text)
  | all_outranked(package: Text)
  | too_few_packages
  | unknown_shared(name: Text)
  | main_shared
  | everything_shared

pub fn BadPin.message(self) -> Text {
  match self {
    :malformed(argument) => "expected PACKAGE=NAME,NAME... but got \"{argument}\""
    :bad_package_name(name) => "Go doesn't accept \"{name}\" as a package's name"
    :unknown(name) => "nothing is declared as or at \"{name}\""
    :unknown_file(name) =>
      "can't pin \"{name}\", as it's missing, left out or ignored, or declares nothing"
    :pinned_twice(name, first, second) => "{name} is pinned to both {first} and {second}"
    :all_outranked(package) => "{package} is left with no pin, as all of its pins are outranked"
    :too_few_packages =>
      "pin declarations to at least two packages (the part that stays behind counts as one)"
    :unknown_shared(name) => "can't share \"{name}\", as it isn't one of the pins' packages"
    :main_shared => "can't share \"main\", as no package can import it"
    :everything_shared => "can't share every package, as at least one has to stay behind"
  }
}

// This asks Go, so it's apart from `from_arguments`, which claims call. That refuses an argument
// with no name at all.
pub fn refuse_bad_package_names(arguments: [Text]) {
  for argument in arguments {
    (name, some(_)) = argument.cut('=') else continue
    if not name.is_blank() and not GoReader.is_package_name(name.trim()) {
      fail BadPin.bad_package_name(name.trim())
    }
  }
}

spec fn is_called(declaration: Declaration, name: [u8]) -> Bool {
  not name.ends_with(".go") and (declaration.name.bytes == name or declaration.place.bytes == name)
}

// A list with commas has the declaration's name or place.
spec fn is_among(declaration: Declaration, names: [u8]) -> Bool {
  any name in names.parts(',') { is_called(declaration, name.trim()) }
}

// The argument has the declaration's name or place.
spec fn asks_for(argument: Str, declaration: Declaration) -> Bool {
  argument.cut('=').1 is some(names) and is_among(declaration, names)
}

// A list with commas has the file.
spec fn lists_file(names: [u8], file: Str) -> Bool {
  file.ends_with(".go") and any name in names.parts(',') { name.trim() == file.bytes }
}

spec fn asks_for_file(argument: Str, file: Str) -> Bool {
  argument.cut('=').1 is some(names) and lists_file(names, file)
}

// The argument begins with this package.
spec fn is_for(argument: Str, package: Str) -> Bool { argument.cut('=').0.trim() == package }

// The pin that wins takes the declaration to this package. A name or a place comes first, then the
// pin of a command's main function, and then a file.
spec fn is_wanted_in(code: Source, arguments: [Text], index: Size, package: Str) -> Bool {
  declaration = code.declarations.get(index) else return false
  if any argument in arguments { asks_for(argument, declaration) } {
    any argument in arguments {
      asks_for(argument, declaration) and is_for(argument, package)
    }
  } else if entry_point(code) == index {
    package == "main"
  } else {
    any argument in arguments {
      asks_for_file(argument, declaration.file) and is_for(argument, package)
    }
  }
}

spec fn is_pinned_to(packages: [Text], pins: Set<Pin>, index: Size, package: Str) -> Bool {
  any pin in pins {
    pin.declaration == index and pin.package < packages.size and packages[pin.package] == package
  }
}

pub fn Problem.from_arguments(take code: Source, arguments: [Text]) -> Problem {
  claim if succeeds { result.code == code }

  // No pin that wins is dropped or given to another package, and no other pin is made.
  claim if succeeds {
    every index in 0..code.declarations.size {
      every package: Text {
        is_pinned_to(result.packages, result.pins, index, package)
          == is_wanted_in(code, arguments, index, package)
      }
    }
  }

  // No package is left empty.
  claim if succeeds {
    every package in 0..result.packages.size {
      any pin in result.pins { pin.package == package }
    }
  }

  var packages = List<Text>(), pins = List<Pin>(), package_of_file = Map<Text, Size>()
  for argument in arguments {
    (package_name, some(names)) = argument.cut('=') else fail BadPin.malformed(argument)
    if package_name.is_blank() or names.split(',').any(name => name.is_blank()) {
      fail BadPin.malformed(argument)
    }

    package = package_named(edit packages, package_name.trim())
    add_pins(edit pins, declarations_among(code, names), package)
    add_files(edit package_of_file, files_among(code, names), package, packages)
  }

  if entry_point(code) is some(declaration) and pins.all(pin => pin.declaration != declaration) {
    pins.push(Pin { declaration, package: package_named(edit packages, "main") })
  }

  refuse_double_pins(code, packages, pins)

  // Files come last, since every other pin outranks theirs.
  pin_rest_of_files(edit pins, code, package_of_file)
  refuse_unpinned_packages(packages, pins)
  if packages.size < 2 { fail BadPin.too_few_packages }
  Problem { code, packages, pins: Set.of(pins) }
}

// A command's main function, which would no longer run if it left package main.
fn entry_point(code: Source) -> Size? {
  if code.package_name != "main" { return none }
  code.declarations.find_where(declaration => declaration.name == "main")
}

// Adds the package if it's new.
fn package_named(edit packages: List<Text>, name: Str) -> Size {
  claim result < packages.size and packages[result] == name
  claim (old packages).is_prefix_of(packages)

  if packages.find_where(other => other == name) is some(package) { return package }
  packages.push(name)
  packages.size - 1
}

fn add_pins(edit pins: List<Pin>, declarations: [Size], package: Size) {
  claim every pin: Pin {
    pins.has(pin)
      == ((old pins).has(pin) or (pin.package == package and declarations.has(pin.declaration)))
  }

  for declaration in declarations { pins.push_unique(Pin { declaration, package }) }
}

fn declarations_among(code: Source, names: Str) -> List<Size> {
  claim if succeeds {
    every index in result { index < code.declarations.size }
  }

  claim if succeeds {
    every index, declaration in code.declarations {
      result.has(index) == is_among(declaration, names.bytes)
    }
  }

  var found = List<Size>()
  for name in names.split(',').list() {
    if not is_file(name.trim()) { found.append(declarations_called(code, name.trim())) }
  }

  found
}

// A place, such as `rates.go:12`, is the way to pick one of several `init` functions.
fn declarations_called(code: Source, name: Str) -> List<Size> {
  claim if succeeds {
    every index in result { index < code.declarations.size }
  }

  claim if succeeds {
    every index, declaration in code.declarations {
      result.has(index) == is_called(declaration, name.bytes)
    }
  }

  var found = List<Size>()
  for index, declaration in code.declarations {
    if declaration.name == name or declaration.place == name { found.push(index) }
  }

  if found.is_empty() { fail BadPin.unknown(name) }
  found
}

fn refuse_double_pins(code: Source, packages: [Text], pins: [Pin]) {
  var package_of = Map<Size, Size>()
  for pin in pins {
    first = package_of.get_or_insert(pin.declaration, pin.package)
    if first != pin.package {
      name = code.declarations[pin.declaration].name
      fail BadPin.pinned_twice(name, packages[first], packages[pin.package])
    }
  }
}

// No method is mistaken for a file, since `go` is a keyword.
fn is_file(name: Str) -> Bool { name.ends_with(".go") }

fn files_among(code: Source, names: Str) -> List<Text> {
  var files = List<Text>()
  for name in names.split(',').list() {
    file = name.trim()
    if not is_file(file) { continue }
    if code.declarations.all(declaration => declaration.file != file) {
      fail BadPin.unknown_file(file)
    }

    files.push(file)
  }

  files
}

fn add_files(
  edit package_of_file: Map<Text, Size>,
  files: [Text],
  package: Size,
  packages: [Text],
) {
  for file in files {
    first = package_of_file.get_or_insert(file, package)
    if first != package {
      fail BadPin.pinned_twice(file, packages[first], packages[package])
    }
  }
}

// Pins each declaration in these files, unless it has a pin already.
fn pin_rest_of_files(edit pins: List<Pin>, code: Source, package_of_file: Map<Text, Size>) {
  exceptions = Set.of(pins.map(pin => pin.declaration))
  for index, declaration in code.declarations {
    package = package_of_file.get(declaration.file) else continue
    if not exceptions.has(index) { pins.push(Pin { declaration: index, package }) }
  }
}

fn refuse_unpinned_packages(packages: [Text], pins: [Pin]) {
  for package, name in packages {
    if pins.all(pin => pin.package != package) { fail BadPin.all_outranked(name) }
  }
}

// A list with commas has the package's name.
spec fn lists_package(argument: Str, name: Str) -> Bool {
  any part in argument.bytes.parts(',') { part.trim() == name.bytes }
}

// Each argument, such as `billing,money`, names some packages to share.
pub fn Problem.sharing(take self, arguments: [Text]) -> Problem {
  claim if succeeds { result == Problem { ..old self, shared: result.shared } }
  claim if succeeds {
    every package, name in result.packages {
      result.shared.has(package) == any argument in arguments { lists_package(argument, name) }
    }
  }

  var shared = List<Size>()
  for argument in arguments { add_packages(edit shared, @packages_to_share(argument)) }

  if shared.size == @packages.size { fail BadPin.everything_shared }
  Problem { ..self, shared }
}

fn add_packages(edit shared: List<Size>, packages: [Size]) {
  claim every package: Size {
    shared.has(package) == ((old shared).has(package) or packages.has(package))
  }

  for package in packages { shared.push_unique(package) }
}

fn Problem.packages_to_share(self, argument: Str) -> List<Size> {
  claim if succeeds {
    every package, name in @packages { result.has(package) == lists_package(argument, name) }
  }

  var found = List<Size>()
  for name in argument.split(',').list() { found.push(@package_to_share(name.trim())) }
  found
}

fn Problem.package_to_share(self, name: Str) -> Size {
  claim if succeeds {
    result < @packages.size
      and every package, other in @packages { (result == package) == (other == name) }
  }

  if name == "main" { fail BadPin.main_shared }
  @packages.find_where(other => other == name) else fail BadPin.unknown_shared(name)
}
