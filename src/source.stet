// What a Go package declares, as Go's own parser and type checker see it. source.go answers the
// port.
import grants

pub data File { name: Text, contents: List<u8> }

pub table Kind | keyword: Str {
  constant     | "const"
  variable     | "var"
  named_type   | "type"
  function     | "func"
  method       | "method"
}

// A method's name includes its type's, as in `Invoice.Total`. A place looks like `invoice.go:12`.
// Start-up code is an init function, or a blank variable whose value has a call.
pub data Declaration { name: Text, kind: Kind, file: Text, place: Text, is_startup: Bool }

// The first place where one declaration names another. If they're parted, it needs an import.
pub data Reference { from: Size, to: Size, place: Text }

// A variable that some code names as it runs, or a function or a method that it calls by name. A
// function that's only passed or stored doesn't count, and nor does anything inside it.
pub data DirectUse { from: Size, to: Size }

pub table BondKind | reason: Str {
  method_of_type   | "a method stays with its type"
  same_list        | "they're declared in one list"
  same_sequence    | "their values depend on their order in one const group"
}

// Two declarations that have to stay together. For a method, `first` is its type.
pub data Bond { first: Size, second: Size, kind: BondKind }

// An unexported name at the top level, or an unexported field or method, such as `Invoice.total`.
// `fields` has the struct fields that become public with it: itself if it's one, or if it's a type,
// those that embed it and so share its name.
pub data PrivateName { name: Text, place: Text, declaration: Size, fields: List<Text> }

// Private names that can only be made public together. `mentions` has the declarations that declare
// or use any of them. The names stay private just if those all land in one package.
pub data NameGroup { names: List<PrivateName>, mentions: List<Size> }
  where names.size > 0, mentions.size > 0, names.all(name => mentions.has(name.declaration))

// An import such as `_ "image/png"`. No declaration uses it, so nothing says which package needs
// it.
pub data BlankImport { path: Text, place: Text }

// A declaration is known everywhere by its index in `declarations`.
pub data Source {
  package_name: Text,
  declarations: List<Declaration>,
  references: List<Reference>,
  direct_uses: List<DirectUse>,
  bonds: List<Bond>,
  name_groups: List<NameGroup>,
  blank_imports: List<BlankImport>,
  // The files that the Go compiler wouldn't build here, such as tests.
  skipped_files: List<Text>,
}
  where references.all(r => r.from < declarations.size and r.to < declarations.size),
    direct_uses.all(use => use.from < declarations.size and use.to < declarations.size),
    bonds.all(bond => bond.first < declarations.size and bond.second < declarations.size),
    name_groups.all(group => group.mentions.all(mention => mention < declarations.size))

// A command's main function, which would no longer run if it left package main.
pub fn Source.entry_point(self) -> Size? {
  claim if result is some(index) {
    @package_name == "main" and index < @declarations.size and @declarations[index].name == "main"
  } else {
    @package_name != "main" or every other in @declarations { other.name != "main" }
  }

  if @package_name != "main" { return none }
  @declarations.find_where(declaration => declaration.name == "main")
}

// The files aren't a valid Go package. Each message is one of Go's errors.
pub data Invalid { messages: List<Text> }

pub port GoReader {
  read(files: [File]) readonly -> Source fails Invalid

  // The same, for files that import the standard library of the Go installation in `goroot`.
  read_with_library(files: [File], goroot: grants.Readable) readonly -> Source fails Invalid

  // Whether Go accepts the name after `package`.
  is_package_name(name: Str) readonly -> Bool
}
