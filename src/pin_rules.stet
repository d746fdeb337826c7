// The specification of pins: what an argument asks for, and which pin wins. It never runs, and is
// kept apart from the code that it judges, in requests.stet and pins.stet.
import ./problem { Problem }
import ./source { Declaration, Source }

spec fn is_called(declaration: Declaration, name: [u8]) -> Bool {
  not name.ends_with(".go") and (declaration.name.bytes == name or declaration.place.bytes == name)
}

// A list with commas has the declaration's name or place.
spec fn is_among(declaration: Declaration, names: [u8]) -> Bool {
  any name in names.parts(',') { is_called(declaration, name.trim()) }
}

// The argument has the declaration's name or place.
pub spec fn asks_for(argument: Str, declaration: Declaration) -> Bool {
  argument.cut('=').1 is some(names) and is_among(declaration, names)
}

// A list with commas has the file.
spec fn lists_file(names: [u8], file: Str) -> Bool {
  file.ends_with(".go") and any name in names.parts(',') { name.trim() == file.bytes }
}

pub spec fn asks_for_file(argument: Str, file: Str) -> Bool {
  argument.cut('=').1 is some(names) and lists_file(names, file)
}

// The argument begins with this package.
pub spec fn is_for(argument: Str, package: Str) -> Bool { argument.cut('=').0.trim() == package }

// All of the declaration's pins of the highest rank are to this package. A name or a place comes
// first, then the pin of a command's main function, and then a file.
spec fn wins(code: Source, arguments: [Text], index: Size, package: Str) -> Bool {
  declaration = code.declarations.get(index) else return false
  if any argument in arguments { asks_for(argument, declaration) } {
    every argument in arguments {
      if asks_for(argument, declaration) { is_for(argument, package) }
    }
  } else if code.entry_point() == index {
    package == "main"
  } else {
    every argument in arguments {
      if asks_for_file(argument, declaration.file) { is_for(argument, package) }
    }
  }
}

// Some pin names the declaration, its place or its file, or it's a command's main function.
spec fn is_wanted(code: Source, arguments: [Text], index: Size) -> Bool {
  declaration = code.declarations.get(index) else return false
  code.entry_point() == index or any argument in arguments {
    asks_for(argument, declaration) or asks_for_file(argument, declaration.file)
  }
}

// No pin that wins is dropped or given to another package, and no other pin is made.
pub spec fn has_wanted_pins(problem: Problem, arguments: [Text]) -> Bool {
  (every pin in problem.pins {
    wins(problem.code, arguments, pin.declaration, problem.packages[pin.package])
  })
    and every index in 0..problem.code.declarations.size {
      is_wanted(problem.code, arguments, index)
        == any pin in problem.pins { pin.declaration == index }
    }
}

// However the arguments are ordered or repeated, the same pin wins.
pub proof fn order_never_decides(first: Problem, second: Problem, one: [Text], other: [Text]) {
  require identical(first.code, second.code),
    has_wanted_pins(first, one),
    has_wanted_pins(second, other)
  require every argument in one { other.has(argument) }
  require every argument in other { one.has(argument) }
  claim every pin in first.pins {
    any twin in second.pins {
      twin.declaration == pin.declaration
        and second.packages[twin.package] == first.packages[pin.package]
    }
  }
}
