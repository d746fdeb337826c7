// Ranks the pins that the arguments ask for, so that each declaration is left with at most one.
import ./bad_pins { BadPin }
import ./pin_rules { asks_for, has_wanted_pins, is_wanted, wins }
import ./problem { Pin, Problem }
import ./requests { Requests, has_every_file, package_named }
import ./source { Source }

spec fn has_pin(pins: [Pin], index: Size) -> Bool {
  any pin in pins { pin.declaration == index }
}

spec fn all_win(code: Source, arguments: [Text], packages: [Text], pins: [Pin]) -> Bool {
  every pin in pins {
    pin.package < packages.size and wins(code, arguments, pin.declaration, packages[pin.package])
  }
}

pub fn from_arguments(take code: Source, arguments: [Text]) -> Problem {
  claim if succeeds { result.code == code and has_wanted_pins(result, arguments) }

  // No package is left empty.
  claim if succeeds {
    every package in 0..result.packages.size {
      any pin in result.pins { pin.package == package }
    }
  }

  // Each step pins only what has no pin yet, so they go from the highest rank to the lowest.
  var requests = Requests.read(code, arguments)
  refuse_double_pins(code, requests.packages, requests.pins)
  prove all_win(code, arguments, requests.packages, requests.pins)
  prove every index, declaration in code.declarations {
    has_pin(requests.pins, index) == any argument in arguments { asks_for(argument, declaration) }
  }

  pin_entry_point(edit requests.pins, code, edit requests.packages)
  prove all_win(code, arguments, requests.packages, requests.pins)
  prove has_every_file(arguments, requests.packages, requests.package_of_file)
  prove every index, declaration in code.declarations {
    has_pin(requests.pins, index)
      == (code.entry_point() == index
        or any argument in arguments { asks_for(argument, declaration) })
  }

  pin_rest_of_files(edit requests.pins, code, requests.package_of_file)
  prove all_win(code, arguments, requests.packages, requests.pins)
  prove every index, declaration in code.declarations {
    if requests.package_of_file.get(declaration.file) is some(package) {
      requests.pins.has(Pin { declaration: index, package }) or has_pin(requests.pins, index)
    }
  }

  prove every index in 0..code.declarations.size {
    has_pin(requests.pins, index) == is_wanted(code, arguments, index)
  }

  refuse_unpinned_packages(requests.packages, requests.pins)
  if requests.packages.size < 2 { fail BadPin.too_few_packages }
  Problem { code, packages: requests.packages, pins: Set.of(requests.pins) }
}

fn pin_entry_point(edit pins: List<Pin>, code: Source, edit packages: List<Text>) {
  if code.entry_point() is some(declaration) and pins.all(pin => pin.declaration != declaration) {
    pins.push(Pin { declaration, package: package_named(edit packages, "main") })
  }
}

fn refuse_double_pins(code: Source, packages: [Text], pins: [Pin]) {
  claim if succeeds {
    every one in pins {
      every other in pins {
        one.declaration != other.declaration or one.package == other.package
      }
    }
  }

  var package_of = Map<Size, Size>()
  for done, pin in pins {
    invariant every seen in pins[..done] { package_of.get(seen.declaration) == seen.package }

    first = package_of.get_or_insert(pin.declaration, pin.package)
    if first != pin.package {
      name = code.declarations[pin.declaration].name
      fail BadPin.pinned_twice(name, packages[first], packages[pin.package])
    }
  }
}

// Pins each declaration in these files, unless it has a pin already.
fn pin_rest_of_files(edit pins: List<Pin>, code: Source, package_of_file: Map<Text, Size>) {
  claim every pin: Pin {
    pins.has(pin)
      == if any other in old pins { other.declaration == pin.declaration } {
        (old pins).has(pin)
      } else {
        code.declarations.get(pin.declaration) is some(declaration)
          and package_of_file.get(declaration.file) == pin.package
      }
  }

  exceptions = Set.of(pins.map(pin => pin.declaration))
  for index, declaration in code.declarations {
    package = package_of_file.get(declaration.file) else continue
    if not exceptions.has(index) { pins.push(Pin { declaration: index, package }) }
  }
}

fn refuse_unpinned_packages(packages: [Text], pins: [Pin]) {
  claim succeeds == every package in 0..packages.size {
    any pin in pins { pin.package == package }
  }

  for package, name in packages {
    if pins.all(pin => pin.package != package) { fail BadPin.all_outranked(name) }
  }
}
