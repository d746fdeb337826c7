// The mistakes that can be made in the pins or in `--share`, and what the user is told of each.

pub type BadPin =
  | malformed(argument: Text)
  | bad_package_name(name: Text)
  | unknown(name: Text)
  | unknown_file(name: Text)
  | pinned_twice(name: Text, first: Text, second: Text)
  | all_outranked(package: Text)
  | too_few_packages
  | unknown_shared(name: Text)
  | main_shared
  | everything_shared

pub fn BadPin.message(self) -> Text {
  match self {
    :malformed(argument) => "expected PACKAGE=NAME,NAME... but got \"{argument}\""
    :bad_package_name(name) => "Go doesn't accept \"{name}\" as a package's name"
    :unknown(name) => "nothing is declared as or at \"{name}\""
    :unknown_file(name) =>
      "can't pin \"{name}\", as it's missing, left out or ignored, or declares nothing"
    :pinned_twice(name, first, second) => "{name} is pinned to both {first} and {second}"
    :all_outranked(package) => "{package} is left with no pin, as all of its pins are outranked"
    :too_few_packages =>
      "pin declarations to at least two packages (the part that stays behind counts as one)"
    :unknown_shared(name) => "can't share \"{name}\", as it isn't one of the pins' packages"
    :main_shared => "can't share \"main\", as no package can import it"
    :everything_shared => "can't share every package, as at least one has to stay behind"
  }
}
