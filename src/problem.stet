// What the planner is asked to do: divide this code among these packages, and honor these pins.
import ./source { Source }

pub data Pin { declaration: Size, package: Size }

// A package is known everywhere by its index in `packages`. Those in `shared` are to be handed over
// without the others.
pub data Problem { code: Source, packages: List<Text>, pins: Set<Pin>, shared: List<Size> = [] }
  where pins.all(pin => pin.declaration < code.declarations.size and pin.package < packages.size),
    shared.all(package => package < packages.size),
    packages.size >= 2,
    every j in 0..packages.size {
      every i in 0..j { packages[i] != packages[j] }
    }

// The declarations that are pinned to a package.
pub fn Problem.pinned_to(self, package: Int) -> List<Int> {
  @pins.filter(pin => pin.package == package).map(pin => Int(pin.declaration))
}

// The declarations that are pinned to a shared package.
pub fn Problem.shared_pins(self) -> List<Int> {
  @pins.filter(pin => @shared.has(pin.package)).map(pin => Int(pin.declaration))
}

// The declarations that are pinned to any other.
pub fn Problem.outside_pins(self) -> List<Int> {
  @pins.filter(pin => not @shared.has(pin.package)).map(pin => Int(pin.declaration))
}

// The package named main, which Go doesn't let any other import.
pub fn Problem.main_package(self) -> Size? { @packages.find_where(name => name == "main") }
