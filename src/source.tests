// These tests call the real Go code.
import ./drawing
import ./helpers { go }

fn declared(code: Source) -> List<Text> {
  code.declarations.map(it => "{it.kind.keyword} {it.name} {it.place}")
}

fn file(name: Str, text: Str) -> File { File { name, contents: copy text.bytes } }

test "every kind of declaration is found, but nothing local" {
  code = go(
    `const a, b = 1, 2; var (c int; _ = c); type t struct{}`
      + "\n"
      + `func (t) m() {}; func init() {}; func init() { type local int; var _ local }`
  )
  expect code.package_name == "shop"
  expect declared(code) == [
    "const a a.go:1", "const b a.go:1", "var c a.go:1", "var _ a.go:1", "type t a.go:1",
    "method t.m a.go:2", "func init a.go:2", "func init a.go:2",
  ]
}

test "a method is named after its type, through pointers, aliases and type parameters" {
  code = go(
    `type box[T any] struct{}; func (*box[T]) get() {}; `
      + `type t int; type p = *t; func (p) m() {}; func (t) _() {}`
  )
  expect code.declarations.map(it => it.name) == ["box", "box.get", "t", "p", "t.m", "t._"]
}

test "a declaration's file is the one that it's written in, whatever a line comment says" {
  code = GoReader.read([
    file("a.go", "package shop; type t int"),
    file("a.go:1.go", "package shop\n//line a.go:7\nfunc (t) m() \{}"),
  ])
  expect code.declarations.map(it => it.file) == ["a.go", "a.go:1.go"]
}

test "files that Go wouldn't build are skipped and named" {
  code = GoReader.read([
    file("a.go", "package shop; var a int"),
    file("a_plan9.go", "package shop; var a int"),
    file("a_test.go", "package shop_test"),
    file("gen.go", "//go:build ignore\n\npackage main"),
  ])
  expect declared(code) == ["var a a.go:1"]
  expect code.skipped_files == ["a_plan9.go", "a_test.go", "gen.go"]
}

test "source that Go rejects is refused with Go's messages" {
  expect go("var a = b") fails Invalid { messages: ["a.go:1:23: undefined: b"] }
  expect go("func (") fails Invalid { messages: ["a.go:1:21: expected ')', found 'EOF'"] }
  expect GoReader.read([]) fails Invalid { messages: ["there are no Go files to build"] }
  expect GoReader.read([file("a.go", "package a"), file("b.go", "package b")]) fails Invalid {
    messages: ["b.go:1:1: package b; expected package a"],
  }
}

test "damaged source is read or refused, and never crashes the reader" (at: u8, byte: u8) {
  var contents =
    copy `package shop; type t struct{ n int }; func (x *t) m() t { return t{x.n} }`.bytes
  contents[Int(at) % contents.size] = byte
  _ = GoReader.read([File { name: "a.go", contents }]) catch e {
    expect not e.messages.is_empty()
    return
  }
}

fn references(text: Str) -> List<Text> {
  code = go(text)
  code.references.map(r => "{code.declarations[r.from].name}>{code.declarations[r.to].name}")
}

fn bonds(text: Str) -> List<Text> {
  code = go(text)
  code.bonds.map(bond => {
    "{code.declarations[bond.first].name}+{code.declarations[bond.second].name} {bond.kind.name}"
  })
}

test "references come from types, values, signatures and bodies" {
  expect references(`const n = 2; type t [n]int; var v t; func f(t) int { return v[0] + n }`)
    == ["t>n", "v>t", "f>t", "f>v", "f>n"]
  expect references(`type c interface{ ~int }; func f[T c]() {}; var g = f[int]`) == ["f>c", "g>f"]
  expect references(`type e int; type s struct{ *e }`) == ["s>e"]
  expect references(`const x, y = 1, 2; var a, b = x, y`) == ["a>x", "b>y"]
}

test "a reference is reported once, at its first place, and never to itself" {
  expect go("var v int; func f() \{\nf()\nv++\nv++ }").references
    == [Reference { from: 1, to: 0, place: "a.go:3" }]
}

test "a local, a field or a label that's spelled like a declaration isn't a reference" {
  expect references(`var v int; func f(v int) int { v: for { break v }; return v }`) == []
  expect references(`var v int; type t struct{ v int }; var w = t{v: 1}.v`) == ["w>t"]
}

test "a local hides a declaration only from where its scope begins" {
  expect references(`type t int; func f(t t) { _ = t }`) == ["f>t"]
  expect references(`type t[e any] int; func (t[t]) m() {}`) == ["t.m>t"]
  expect references(`const iota = 1; func f() { const (iota = iota; again) }`) == ["f>iota"]
  expect references(`const n = 1; type t[e any] int; func f() { const (n t[[n]int] = 2; again) }`)
    == ["f>t", "f>n"]
  nested = `const (a = len([a]any{func() { const (b = b; _) }}); _)`
  expect references("const a, b = 1, 2; func f() \{ {nested} }") == ["f>a", "f>b"]
}

fn direct_uses(text: Str) -> List<Text> {
  code = go(text)
  code.direct_uses.map(it => "{code.declarations[it.from].name}>{code.declarations[it.to].name}")
}

const callable = `var v int; func f() {}; func g[A, B any](...B) {}; func all(func() bool) {}; `
  + `type t int; func (t) m() {}; type outer struct{ *t }; type i interface{ m() }; `
  + `type box[E any] int; func (*box[E]) m() {}; var hook = func() { v++; f() }; `

test "code directly uses the variables that it names, and what it calls by name" {
  (statement, used) = each(
    ("v++; v++", "v"),
    ("f()", "f"),
    ("(f)()", "f"),
    ("defer f()", "f"),
    ("go f()", "f"),
    ("g[int](1)", "g"),
    ("g[int, int]()", "g"),
    (`for range all {}`, "all"),
    ("t(0).m()", "t.m"),
    ("(*t).m(nil)", "t.m"),
    (`outer{}.m()`, "t.m"),
    ("new(box[int]).m()", "box.m"),
    (`func() { v++ }()`, "v"),
    (`defer (func() { f() })()`, "f"),
    ("hook()", "hook"),
    (`g[int](f, func() { v++ })`, "g"),
  )
  expect direct_uses("{callable}func init() \{ {statement} }") == ["init>{used}"]
}

test "a function isn't followed if it's stored, or called through an interface or a variable" {
  statement = each(
    "_ = f",
    "_ = g[int, int]",
    "_ = t(0).m",
    "_ = (func())(f)",
    `_ = func() { v++; f() }`,
    `_ = func() { func() { v++ }() }`,
    `func() func() { return f }()`,
    `local := func() { v++ }; local()`,
    "f := f; f()",
    `for range []func(){f} {}`,
    "i(t(0)).m()",
    `struct{ i }{t(0)}.m()`,
    `struct{ f func() }{f}.f()`,
  )
  expect direct_uses("{callable}func init() \{ {statement} }") == []
}

fn startup_flags(text: Str) -> List<Bool> {
  prelude = `type t int; func f() t; func two() (t, t); `
  go(prelude + text).declarations[3..].map(it => it.is_startup)
}

test "start-up code is an init, or a blank variable whose value has a call" {
  code = each(
    `func init() {}`,
    "var _ = f()",
    "var (_ t = f())",
    "var _ = int(f())",
    `var _ = []t{1, -f()}`,
    `var _ = func() t { return 0 }()`,
    `var _ = func() { f() }`,
    "var _ any = new(t)",
  )
  expect startup_flags(code) == [true]
}

test "nothing else is start-up code" {
  code = each(
    `func (t) init() {}`,
    `func _() { f() }`,
    "var named = f()",
    "var _ t",
    "var _ = f",
    "var _ any = (*t)(nil)",
    "var _ = (func() t)(f)",
    `const _ = len("a")`,
  )
  expect startup_flags(code) == [false]
}

test "in a list, a blank variable is judged by the value that it gets" {
  expect startup_flags("var _, _, a = 1, f(), f()") == [false, true, false]
  expect startup_flags("var a, _ = two()") == [false, true]
  expect direct_uses("func two() (a, b int); var a, _ = two()") == ["_>two"]
  expect direct_uses("func f() int; func g() int; var a, _ = f(), g()") == ["_>g"]
}

test "methods, lists of names and sequences of constants are bound" {
  expect bonds(`func (*t) m() {}; type t int; type p = t; func (p) n() {}`)
    == ["t+t.m method_of_type", "t+t.n method_of_type"]
  expect bonds(`func f() (int, int); var a, b = f()`) == ["a+b same_list"]
  expect bonds(`const (a = iota; b; c = 9)`) == ["a+b same_sequence", "a+c same_sequence"]
  expect bonds(`const (a = 5; b = iota)`) == ["a+b same_sequence"]
  expect bonds(`const (a = 5; b)`) == ["a+b same_sequence"]
  expect bonds(`const (a = 1; b = 2); var (c int; d int); type (e int; f int)`) == []
}

test "a long list or sequence is bound to its end" {
  expect bonds(`var a, b, c, d, e int`).size == 4
  expect bonds(`const (a = 1; b = 2; c = 3; d = 4; e = iota)`).size == 4
}

// Gives each group's names and then who mentions them, as in "t.x: t f".
fn private_names(text: Str) -> List<Text> {
  code = go(text)
  code.name_groups.map(group => {
    mentions = group.mentions.map(index => code.declarations[index].name)
    "{group.names.map(it => it.name).join(" ")}: {mentions.join(" ")}"
  })
}

test "a private name is listed with the declarations that mention it" {
  expect private_names(`func F() int { return v + W }; var v, W int; var unused int`) == ["v: F v"]
  expect private_names(`func F(x int) { y := x; _ = y }; func init() {}; var _ = F`) == []
}

test "private fields and methods count, even where their type isn't named" {
  expect private_names(
    `type T struct{ x, y int }; func (T) m() {}; var V T; var A = V.x; var B = V.m`
  ) == ["T.x: T A", "T.m: T.m B"]
  expect private_names(`type I interface{ m() }; var V I; var A = V.m`) == ["I.m: I A"]
  expect private_names(`var V struct{ x int }; var A = V.x`) == ["V.x: V A"]
  expect private_names(`type T struct{ x int }; type U T; var A = U{x: 1}`) == ["T.x: T A"]
}

test "a member counts for every variable in the list that its type is written for" {
  expect private_names(`var Hits, Misses struct{ count int }; var A = Hits.count`)
    == ["Hits.count: Hits A"]
  expect private_names(`var In, Mid, Out interface{ flush() }; var A = In.flush; var B = Mid.flush`)
    == ["In.flush: In A B"]
}

test "a repeated line of constants uses each member that it selects" {
  code = `var V struct{ x int }; type T int; func (T) x() {}; `
    + `func F() { const (V = T(len([1]any{V.x})); again) }`
  expect private_names(code) == ["V.x: V F", "T.x: T.x F"]
}

test "a field that's written in a repeated line is listed once" {
  code = go(
    `type e int; var V struct{ e; x int }; const N = 1; `
      + `func F() { const (N = len([N]struct{ e; x int }{}); again) }`
  )
  fields = code.name_groups.flat_map(group => group.names.flat_map(name => name.fields))
  expect fields == ["V.e", "F.e", "V.x", "F.x"]
}

test "members of generic types are traced to their declarations" {
  expect private_names(
    `type T[E any] struct{ x E }; func (T[E]) m() {}; var V T[int]; var A, B = V.x, V.m`
  ) == ["T.x: T A", "T.m: T.m B"]
}

test "a literal without keys uses every field" {
  point = `type P struct{ x, Y int }; `
  expect private_names(point + `var A = P{1, 2}; var B = P{}; var C = P{Y: 2}`) == ["P.x: P A"]
  expect private_names(point + `var A = []*P{{1, 2}}; var B = []P{}`) == ["P.x: P A"]
  expect private_names(point + `func A[T P]() T { return T{1, 2} }`) == ["P.x: P A"]
}

test "an embedded field is its type's name, which a promoted member doesn't need" {
  expect private_names(
    `type e struct{ X int }; type T struct{ *e }; var V T; var A = V.e; var B = V.X`
  ) == ["e: e T A"]
  expect private_names(`type T struct{ error }; var V T; var A = V.error`) == ["T.error: T A"]
}

test "an interface's private method is grouped with the methods that satisfy it" {
  sealed = `type I interface{ m(); N() }; type T int; func (T) N() {}; `
  expect private_names(sealed + `func (*T) m() {}`) == ["I.m T.m: I T.m"]
  expect private_names(sealed + `func (T) m(int) {}`) == []
  expect private_names(sealed + `type U int; func (U) m() {}`) == []
  expect private_names(sealed + `type U int; func (U) m() {}; var V struct{ T; U }`)
    == ["I.m U.m: I U.m"]
  expect private_names(`type I interface{ m() }; type J interface{ m(); N() }`) == ["I.m J.m: I J"]
  expect private_names(`type T int; func (T) m() {}; func F(x any) { _ = x.(interface{ m() }) }`)
    == ["T.m F.m: T.m F"]
}

test "a member is grouped with a method that it hides, if that keeps its type out of an interface" {
  base = `type B int; func (B) m() {}; `
  sealed = base + `type I interface{ m(); N() }; func (T) N() {}; `
  expect private_names(sealed + `type T struct{ B; m int }`) == ["B.m T.m: B.m T"]
  expect private_names(sealed + `type T struct{ *B; *T }; func (T) m(int) {}`)
    == ["B.m T.m: B.m T.m"]
  expect private_names(sealed + `type T struct{ B; C }; type C int; func (C) m() {}`)
    == ["B.m C.m: B.m C.m"]

  // Here T overrides the method, lacks another, or has no interface to satisfy.
  expect private_names(sealed + `type T struct{ B }; func (T) m() {}`) == ["I.m T.m: I T.m"]
  expect private_names(base + `type I interface{ m(); N() }; type T struct{ B; m int }`) == []
  expect private_names(base + `type T struct{ B; m int }`) == []
}

test "generic interfaces and types are matched too" {
  expect private_names(
    `type I[E any] interface{ m() E }; type T int; func (T) m() int { return 0 }`
  ) == ["I.m T.m: I T.m"]
  expect private_names(`type I interface{ m(int) }; type T[E any] int; func (T[E]) m(E) {}`)
    == ["I.m T.m: I T.m"]
  expect private_names(`type T struct{ x int }; func F[E any](struct{ x E }) {}`)
    == ["T.x F.x: T F"]
}

test "the fields of structs that are converted or assignable are grouped" {
  alike = `type A struct{ x int }; type B struct{ x int "tag" }; `
  expect private_names(alike) == []
  expect private_names(alike + `var V = B(A{})`) == ["A.x B.x: A B"]
  expect private_names(alike + `var V = (*B)(&A{})`) == ["A.x B.x: A B"]
  expect private_names(`type A struct{ x int }; var V struct{ x int } = A{}`) == ["A.x V.x: A V"]
  expect private_names(`type A struct{ x int }; var V struct{ x bool }`) == []
  expect private_names(`type P *P; var V = P(nil)`) == []
}

test "like structs are grouped however their fields' types are spelled, and however many" {
  aliases = `type N int; type M = N; type P = *M; `
  expect private_names(
    aliases + `var A struct{ x []*N }; var B struct{ x []P }; var C struct{ x []P }`
  ) == ["A.x B.x C.x: A B C"]
  expect private_names(`var A struct{ x byte }; var B struct{ x uint8 "tag" }`) == ["A.x B.x: A B"]
  expect private_names(`var A struct{ x int }; var B struct{ x bool }; type G[E any] struct{ x E }`)
    == ["A.x B.x G.x: A B G"]
}

test "every private member of matching types is grouped, and not just the first" {
  expect private_names(`type A struct{ x, Y, z int }; type B struct{ x, Y, z int }; var V = B(A{})`)
    == ["A.x B.x: A B", "A.z B.z: A B"]
  expect private_names(`type I interface{ m(); n() }; type T int; func (T) m() {}; func (T) n() {}`)
    == ["I.m T.m: I T.m", "I.n T.n: I T.n"]
}

test "the fields of like structs in one constraint are grouped" {
  alike = `type A struct{ x int }; type B struct{ x int }; `
  expect private_names(alike + `func F[T A | B]() T { return T{x: 1} }`) == ["A.x B.x: A B F"]
  expect private_names(alike + `type C interface{ A }; type D interface{ int | C | B }`)
    == ["A.x B.x: A B"]
  expect private_names(alike + `func F[T *A | *B]() {}`) == []
  expect private_names(`type A struct{ x int }; type B struct{ x bool }; type C interface{ A | B }`)
    == []
  expect private_names(
    `type A[E any] struct{ x E }; type B struct{ x int }; type C[E any] interface{ A[E] | B }`
  ) == ["A.x B.x: A B"]
}

test "a drawn package is read as it was written" (seed: u32) {
  drawn = drawing.draw(seed, each(8, 40))
  code = GoReader.read(drawn.files)
  expect code.declarations == drawn.truth.declarations
  expect Set.of(code.references) == Set.of(drawn.truth.references)
  expect Set.of(code.direct_uses) == Set.of(drawn.truth.direct_uses)
  expect Set.of(code.bonds) == Set.of(drawn.truth.bonds)
  expect code.name_groups == drawn.truth.name_groups
  expect code.blank_imports == drawn.truth.blank_imports
}

fn read_importing(code: Str, package_name: Str = "shop") -> Source {
  files = [file("a.go", "package {package_name}; {code}")]
  GoReader.read_with_library(files, grants.readable("testdata/goroot"))
}

test "a field is traced through a call to the standard library" {
  code = read_importing(`import "slices"; type T struct{ x int }; var V = slices.Clone([]T{})[0].x`)
  expect code.references == [Reference { from: 1, to: 0, place: "a.go:1" }]
  expect code.name_groups.map(group => group.names[0].name) == ["T.x"]
}

type Reading = accepted(Source) | refused(messages: List<Text>)

// All that's read from a package, apart from its name.
fn read_as(package_name: Str, code: Str) -> Reading {
  found = read_importing(code, package_name) catch e {
    // Go's messages quote a package's path if another package has its name.
    return :refused(e.messages.map(message => message.replace(`"log".`, "log.")))
  }

  :accepted(Source { ..found, package_name: "" })
}

test "a package is read the same under any name, wherever its members meet the library's" {
  theirs = each("Logger", "Level", "Flagger", "Flags")
  ours = each(`struct{ flag int }`, `int; func (Ours) flag() {}`, `interface{ flag() }`)
  use = each(
    `var V = new(struct{ Theirs }).flag`,
    `var V = new(struct{ Theirs; Ours }).flag`,
    `type Deep struct{ Ours }; var V = new(struct{ Theirs; Deep }).flag`,
    `type Deep struct{ Theirs }; var V = new(struct{ Deep; Ours }).flag`,
    `type Deep struct{ Ours }; var V interface{ flag() } = struct{ Theirs; Deep }{}`,
    `type Both interface{ Theirs; Ours }; var V = Both.flag`,
    `var V = Theirs{flag: 1}`,
    `var V = Ours(*new(Theirs))`,
    `var V Theirs = *new(Ours)`,
  )
  code = "import \"log\"; type Theirs = log.{theirs}; type Ours {ours}; {use}"

  // The code has a line to itself, so that the columns in Go's messages are the same.
  expect read_as(each("log", "main", "unsafe"), "\n{code}") == read_as("shop", "\n{code}")
}

test "any other import is refused" {
  path = each("example.com/money", "../src/slices", "C")
  why = "it isn't in the standard library, and the package has to be self-contained"
  expect read_importing("import \"{path}\"") fails Invalid {
    messages: ["a.go:1:22: could not import {path} ({why})"],
  }
}

test "an import with no installation to read says what to pass" {
  why = `to use the standard library, pass --goroot "$(go env GOROOT)"`
  expect go(`import "fmt"; var V = fmt.Sprint()`) fails Invalid {
    messages: ["a.go:1:22: could not import fmt ({why})"],
  }

  expect go(`import "unsafe"; var V unsafe.Pointer`).declarations.size == 1
}
