// What a Go package declares, as Go's own parser and type checker see it. source.go answers the
// port.

pub data File { name: Text, contents: List<u8> }

pub table Kind | keyword: Str {
  constant     | "const"
  variable     | "var"
  named_type   | "type"
  function     | "func"
  method       | "method"
}

// A method's name includes its type's, as in `Invoice.Total`. A place looks like `invoice.go:12`.
pub data Declaration { name: Text, kind: Kind, place: Text }

// The first place where one declaration names another. If they're parted, it needs an import.
pub data Reference { from: Size, to: Size, place: Text }

pub table BondKind | reason: Str {
  method_of_type   | "a method stays with its type"
  same_list        | "they're declared in one list"
  same_sequence    | "their values depend on their order in one const group"
}

// Two declarations that have to stay together. For a method, `first` is its type.
pub data Bond { first: Size, second: Size, kind: BondKind }

// A declaration is known everywhere by its index in `declarations`.
pub data Source {
  package_name: Text,
  declarations: List<Declaration>,
  references: List<Reference>,
  bonds: List<Bond>,
  // The files that the Go compiler wouldn't build here, such as tests.
  skipped_files: List<Text>,
}
  where references.all(r => r.from < declarations.size and r.to < declarations.size),
    bonds.all(bond => bond.first < declarations.size and bond.second < declarations.size)

// The files aren't a valid Go package. Each message is one of Go's errors.
pub data Invalid { messages: List<Text> }

pub port GoReader {
  read(files: [File]) readonly -> Source fails Invalid
}
