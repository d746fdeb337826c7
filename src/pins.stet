// Ranks the pins that the arguments ask for, so that each declaration is left with at most one.
import ./bad_pins { BadPin }
import ./pin_rules { has_wanted_pins }
import ./problem { Pin, Problem }
import ./requests { Requests, package_named }
import ./source { Source }

pub fn from_arguments(take code: Source, arguments: [Text]) -> Problem {
  claim if succeeds { result.code == code and has_wanted_pins(result, arguments) }

  // No package is left empty.
  claim if succeeds {
    every package in 0..result.packages.size {
      any pin in result.pins { pin.package == package }
    }
  }

  // Each step pins only what has no pin yet, so they go from the highest rank to the lowest.
  var requests = Requests.read(code, arguments)
  refuse_double_pins(code, requests.packages, requests.pins)
  pin_entry_point(edit requests.pins, code, edit requests.packages)
  pin_rest_of_files(edit requests.pins, code, requests.package_of_file)

  refuse_unpinned_packages(requests.packages, requests.pins)
  if requests.packages.size < 2 { fail BadPin.too_few_packages }
  Problem { code, packages: requests.packages, pins: Set.of(requests.pins) }
}

fn refuse_double_pins(code: Source, packages: [Text], pins: [Pin]) {
  claim if succeeds {
    every one in pins {
      every other in pins {
        one.declaration != other.declaration or one.package == other.package
      }
    }
  }

  var package_of = Map<Size, Size>()
  for done, pin in pins {
    invariant every seen in pins[..done] { package_of.get(seen.declaration) == seen.package }

    first = package_of.get_or_insert(pin.declaration, pin.package)
    if first != pin.package {
      name = code.declarations[pin.declaration].name
      fail BadPin.pinned_twice(name, packages[first], packages[pin.package])
    }
  }
}

fn pin_entry_point(edit pins: List<Pin>, code: Source, edit packages: List<Text>) {
  claim (old packages).is_prefix_of(packages)
  claim every pin in pins {
    (old pins).has(pin)
      or (code.entry_point() == pin.declaration
        and not has_pin(old pins, pin.declaration)
        and packages.get(pin.package) == "main")
  }

  claim every index: Size {
    has_pin(pins, index) == (has_pin(old pins, index) or code.entry_point() == index)
  }

  if code.entry_point() is some(declaration) and pins.all(pin => pin.declaration != declaration) {
    pins.push(Pin { declaration, package: package_named(edit packages, "main") })
  }
}

spec fn has_pin(pins: [Pin], index: Size) -> Bool {
  any pin in pins { pin.declaration == index }
}

// Pins each declaration in these files, unless it has a pin already.
fn pin_rest_of_files(edit pins: List<Pin>, code: Source, package_of_file: Map<Text, Size>) {
  claim every pin: Pin {
    pins.has(pin)
      == if has_pin(old pins, pin.declaration) {
        (old pins).has(pin)
      } else {
        code.declarations.get(pin.declaration) is some(declaration)
          and package_of_file.get(declaration.file) == pin.package
      }
  }

  claim every index, declaration in code.declarations {
    has_pin(pins, index) == (has_pin(old pins, index) or package_of_file.has(declaration.file))
  }

  exceptions = Set.of(pins.map(pin => pin.declaration))
  for index, declaration in code.declarations {
    package = package_of_file.get(declaration.file) else continue
    if not exceptions.has(index) { pins.push(Pin { declaration: index, package }) }
  }
}

fn refuse_unpinned_packages(packages: [Text], pins: [Pin]) {
  claim succeeds == every package in 0..packages.size {
    any pin in pins { pin.package == package }
  }

  for package, name in packages {
    if pins.all(pin => pin.package != package) { fail BadPin.all_outranked(name) }
  }
}
