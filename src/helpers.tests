// Helpers that the tests share.
import ./source { File, GoReader, Source }

// Reads a package of one file, a.go. The code begins on line 1.
pub fn go(code: Str) -> Source {
  GoReader.read([File { name: "a.go", contents: concat(["package shop; ", code]) }])
}
