// Helpers that the tests share.
import ./pins { Problem }
import ./source { File, GoReader, Source }

// Reads a package of one file, a.go. The code begins on line 1.
pub fn go(code: Str) -> Source {
  GoReader.read([File { name: "a.go", contents: concat(["package shop; ", code]) }])
}

// The pins are separated by spaces.
pub fn pinned_go(code: Str, pins: Str) -> Problem {
  Problem.from_arguments(go(code), pins.words().map(word => copy word))
}
