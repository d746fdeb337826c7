// What a Go package declares, as Go's own parser and type checker see it. source.go answers the
// port.

pub data File { name: Text, contents: List<u8> }

pub table Kind | keyword: Str {
  constant     | "const"
  variable     | "var"
  named_type   | "type"
  function     | "func"
  method       | "method"
}

// A method's name includes its type's, as in `Invoice.Total`. A place looks like `invoice.go:12`.
pub data Declaration { name: Text, kind: Kind, place: Text }

pub data Source {
  package_name: Text,
  declarations: List<Declaration>,
  // The files that the Go compiler wouldn't build here, such as tests.
  skipped_files: List<Text>,
}

// The files aren't a valid Go package. Each message is one of Go's errors.
pub data Invalid { messages: List<Text> }

pub port GoReader {
  read(files: [File]) readonly -> Source fails Invalid
}
