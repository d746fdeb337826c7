// The engineers' wishes, checked against the source. Each argument, such as
// `billing=Invoice,Charge`, names a new package and some declarations that have to be in it.
import ./source { Declaration, GoReader, Source }

pub data Pin { declaration: Size, package: Size }

// A package is known everywhere by its index in `packages`. Those in `shared` are to be handed over
// without the others.
pub data Problem { code: Source, packages: List<Text>, pins: List<Pin>, shared: List<Size> = [] }
  where pins.all(pin => pin.declaration < code.declarations.size and pin.package < packages.size),
    shared.all(package => package < packages.size),
    packages.size >= 2,
    every j in 0..packages.size {
      every i in 0..j { packages[i] != packages[j] }
    }

// The declarations that are pinned to a package.
pub fn Problem.pinned_to(self, package: Int) -> List<Int> {
  @pins.filter(pin => pin.package == package).map(pin => Int(pin.declaration))
}

// The declarations that are pinned to a shared package.
pub fn Problem.shared_pins(self) -> List<Int> {
  @pins.filter(pin => @shared.has(pin.package)).map(pin => Int(pin.declaration))
}

// The declarations that are pinned to any other.
pub fn Problem.outside_pins(self) -> List<Int> {
  @pins.filter(pin => not @shared.has(pin.package)).map(pin => Int(pin.declaration))
}

// The package named main, which Go doesn't let any other import.
pub fn Problem.main_package(self) -> Size? { @packages.find_where(name => name == "main") }

pub type BadPin =
  | malformed(argument: Text)
  | bad_package_name(name: Text)
  | unknown(name: Text)
  | pinned_twice(name: Text, first: Text, second: Text)
  | too_few_packages
  | unknown_shared(name: Text)
  | main_shared
  | everything_shared

pub fn BadPin.message(self) -> Text {
  match self {
    :malformed(argument) => "expected PACKAGE=NAME,NAME... but got \"{argument}\""
    :bad_package_name(name) => "Go doesn't accept \"{name}\" as a package's name"
    :unknown(name) => "nothing is declared as or at \"{name}\""
    :pinned_twice(name, first, second) => "{name} is pinned to both {first} and {second}"
    :too_few_packages =>
      "pin declarations to at least two packages (the part that stays behind counts as one)"
    :unknown_shared(name) => "can't share \"{name}\", as it isn't one of the pins' packages"
    :main_shared => "can't share \"main\", as no package can import it"
    :everything_shared => "can't share every package, as at least one has to stay behind"
  }
}

// This asks Go, so it's apart from `from_arguments`, which claims call. That refuses an argument
// with no name at all.
pub fn refuse_bad_package_names(arguments: [Text]) {
  for argument in arguments {
    (name, some(_)) = argument.cut('=') else continue
    if not name.is_blank() and not GoReader.is_package_name(name.trim()) {
      fail BadPin.bad_package_name(name.trim())
    }
  }
}

spec fn is_called(declaration: Declaration, name: [u8]) -> Bool {
  declaration.name.bytes == name or declaration.place.bytes == name
}

// A list with commas has the declaration's name or place.
spec fn is_among(declaration: Declaration, names: [u8]) -> Bool {
  any name in names.parts(',') { is_called(declaration, name.trim()) }
}

// The argument asks for the declaration to go to some package.
spec fn asks_for(argument: Str, declaration: Declaration) -> Bool {
  argument.cut('=').1 is some(names) and is_among(declaration, names)
}

// The pin is to the package that the argument names.
spec fn goes_to(pin: Pin, argument: Str, packages: [Text]) -> Bool {
  pin.package < packages.size and packages[pin.package].bytes == argument.cut('=').0.trim()
}

// No pin is dropped, or given to another package.
spec fn has_every_pin(code: Source, arguments: [Text], packages: [Text], pins: [Pin]) -> Bool {
  every argument in arguments {
    every index, declaration in code.declarations {
      if asks_for(argument, declaration) {
        any pin in pins {
          pin.declaration == index and goes_to(pin, argument, packages)
        }
      }
    }
  }
}

spec fn was_asked_for(pin: Pin, code: Source, arguments: [Text], packages: [Text]) -> Bool {
  pin.declaration < code.declarations.size and any argument in arguments {
    asks_for(argument, code.declarations[pin.declaration]) and goes_to(pin, argument, packages)
  }
}

pub fn Problem.from_arguments(take code: Source, arguments: [Text]) -> Problem {
  claim if succeeds {
    result.code == code and has_every_pin(code, arguments, result.packages, result.pins)
  }

  // No pin is made up, except for a command's main function.
  claim if succeeds {
    every pin in result.pins {
      was_asked_for(pin, code, arguments, result.packages)
        or (code.package_name == "main"
          and code.declarations[pin.declaration].name == "main"
          and result.packages[pin.package] == "main")
    }
  }

  var packages = List<Text>(), pins = List<Pin>()
  for done, argument in arguments {
    invariant has_every_pin(code, arguments[..done], packages, pins)
    invariant every pin in pins { was_asked_for(pin, code, arguments, packages) }

    (package_name, some(names)) = argument.cut('=') else fail BadPin.malformed(argument)
    if package_name.is_blank() or names.split(',').any(name => name.is_blank()) {
      fail BadPin.malformed(argument)
    }

    package = package_named(edit packages, package_name.trim())
    prove has_every_pin(code, arguments[..done], packages, pins)
    add_pins(edit pins, declarations_among(code, names), package)
    prove every index, declaration in code.declarations {
      pin = Pin { declaration: index, package }
      if asks_for(argument, declaration) { pins.has(pin) and goes_to(pin, argument, packages) }
    }
  }

  if entry_point(code) is some(declaration) and pins.all(pin => pin.declaration != declaration) {
    pins.push(Pin { declaration, package: package_named(edit packages, "main") })
  }

  refuse_double_pins(code, packages, pins)
  if packages.size < 2 { fail BadPin.too_few_packages }
  Problem { code, packages, pins }
}

// A command's main function, which would no longer run if it left package main.
fn entry_point(code: Source) -> Size? {
  if code.package_name != "main" { return none }
  code.declarations.find_where(declaration => declaration.name == "main")
}

// Adds the package if it's new.
fn package_named(edit packages: List<Text>, name: Str) -> Size {
  claim result < packages.size and packages[result] == name
  claim (old packages).is_prefix_of(packages)

  if packages.find_where(other => other == name) is some(package) { return package }
  packages.push(name)
  packages.size - 1
}

fn add_pins(edit pins: List<Pin>, declarations: [Size], package: Size) {
  claim every pin: Pin {
    pins.has(pin)
      == ((old pins).has(pin) or (pin.package == package and declarations.has(pin.declaration)))
  }

  for declaration in declarations { pins.push_unique(Pin { declaration, package }) }
}

fn declarations_among(code: Source, names: Str) -> List<Size> {
  claim if succeeds {
    every index in result { index < code.declarations.size }
  }

  claim if succeeds {
    every index, declaration in code.declarations {
      result.has(index) == is_among(declaration, names.bytes)
    }
  }

  var found = List<Size>()
  for name in names.split(',').list() { found.append(declarations_called(code, name.trim())) }
  found
}

// A place, such as `rates.go:12`, is the way to pick one of several `init` functions.
fn declarations_called(code: Source, name: Str) -> List<Size> {
  claim if succeeds {
    every index in result { index < code.declarations.size }
  }

  claim if succeeds {
    every index, declaration in code.declarations {
      result.has(index) == is_called(declaration, name.bytes)
    }
  }

  var found = List<Size>()
  for index, declaration in code.declarations {
    if declaration.name == name or declaration.place == name { found.push(index) }
  }

  if found.is_empty() { fail BadPin.unknown(name) }
  found
}

fn refuse_double_pins(code: Source, packages: [Text], pins: [Pin]) {
  var package_of = Map<Size, Size>()
  for pin in pins {
    first = package_of.get_or_insert(pin.declaration, pin.package)
    if first != pin.package {
      name = code.declarations[pin.declaration].name
      fail BadPin.pinned_twice(name, packages[first], packages[pin.package])
    }
  }
}

// A list with commas has the package's name.
spec fn lists_package(argument: Str, name: Str) -> Bool {
  any part in argument.bytes.parts(',') { part.trim() == name.bytes }
}

// Each argument, such as `billing,money`, names some packages to share.
pub fn Problem.sharing(take self, arguments: [Text]) -> Problem {
  claim if succeeds { result == Problem { ..old self, shared: result.shared } }
  claim if succeeds {
    every package, name in result.packages {
      result.shared.has(package) == any argument in arguments { lists_package(argument, name) }
    }
  }

  var shared = List<Size>()
  for argument in arguments { add_packages(edit shared, @packages_to_share(argument)) }

  if shared.size == @packages.size { fail BadPin.everything_shared }
  Problem { ..self, shared }
}

fn add_packages(edit shared: List<Size>, packages: [Size]) {
  claim every package: Size {
    shared.has(package) == ((old shared).has(package) or packages.has(package))
  }

  for package in packages { shared.push_unique(package) }
}

fn Problem.packages_to_share(self, argument: Str) -> List<Size> {
  claim if succeeds {
    every package, name in @packages { result.has(package) == lists_package(argument, name) }
  }

  var found = List<Size>()
  for name in argument.split(',').list() { found.push(@package_to_share(name.trim())) }
  found
}

fn Problem.package_to_share(self, name: Str) -> Size {
  claim if succeeds {
    result < @packages.size
      and every package, other in @packages { (result == package) == (other == name) }
  }

  if name == "main" { fail BadPin.main_shared }
  @packages.find_where(other => other == name) else fail BadPin.unknown_shared(name)
}
