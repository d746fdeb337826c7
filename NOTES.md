# Notes

## Open questions about the spec
There are none.

## Rules that must always hold
1. Every declaration lands in exactly one package, and a method stays with its type.
2. The proposed packages never import each other in a circle.
3. Every pin that isn't outranked is honored, or there's no plan. A file's pin counts for everything in
   the file, and the order of my arguments never decides which pin wins.
4. Pins are refused only if no division could honor them within these rules, and I'm shown the
   references that stop it.
5. No reference between declarations, and no name that must become public, is missed, whatever my package
   or its local names are called. No name is listed unless the division parts it from something that uses
   it or has to match it. A member that hides a method, as described below, counts as having to match it.
6. No field becomes public without my being warned.
7. If a plan parts start-up code from a variable that it leads to, I'm warned about that variable's
   package. If it has a `main` that would never run some start-up code, I'm warned about that code.
8. A shared package never imports one that isn't shared, and nothing that it needs is marked extra.
9. Once I remove the listed references, no shared pin leads to an outside pin, and no fewer would do.
10. No plan leaves code in a lower package when a free lift would take it higher.

## Other rules
README.md explains the words, and gives the rules that aren't repeated here.

### Reading the package
- Tests are left out and named, like files for other systems. Subfolders, and files that begin with `.` or
  `_`, are ignored.
- `GOOS`, `CGO_ENABLED` and the tags in `GOFLAGS` don't change which files are read.
- A file in `package documentation` stops a plan, though `go build` ignores it.
- A Go file that's a link to outside its folder is refused, though Go would follow it, and so is a link to
  nowhere. That holds even if the file would be left out.
- The standard library includes the golang.org/x packages that come inside it. Any other import, including
  cgo's, is refused, since uses could hide behind its types.
- `--goroot` can't follow a `src` that's a link to outside it, unless it leads into the system's own folders.
- Source that Go's type checker rejects is refused with Go's messages, before any pin is looked at.
- A package that's named like one that it imports gets the same plan as under another name.
- A local name that only hides a top-level one is no reference. A use before it's hidden is one, as in a
  function's `const (unit = unit << iota; double)`.

### Arguments
- Spaces around a name don't count. Repeating a pin or a shared name is harmless, and the names from
  several `--share` options add up.
- Standard error quotes a package's name that Go wouldn't accept or that can't be shared. It names a file
  that can't be pinned, or a package whose pins are all outranked.
- `init` is accepted as a package's name, though Go can only import it under another.
- A pin applies to every declaration with that name or place, so `init` means all of them.
- It's a bad argument to pin one declaration to two packages by name or place. It's bad for a file too, even
  if all of its declarations are exceptions.
- A control character in a file's name is given as it is on disk, though the plan prints U+FFFD. A file
  whose name has a comma, begins with a space or isn't UTF-8 can't be pinned whole.
- It's a bad argument to share every package, or a name that's empty, is `main` or isn't one of the pins'
  packages. A command's `func main` counts as a pin of `main`, so all of its other packages can be shared.

### Private names
- Private fields and methods count as names, even where a literal without keys uses them unnamed.
- A member of a type that's written for a list (`var a, b struct{ n int }`) is listed once, as `a.n`.
- An interface's private method is exposed together with those that satisfy it, and a field with those
  of a struct that it's converted to, or of one of the same shape that has no name or is in the same
  constraint (`A | B`).
- Types that could match are taken to, even if they never meet, since a type assertion could bring
  them together. Generic ones are matched by their members' names alone.
- A private member may hide an embedded method, as `Wall.open` hides `Door.open`. If that's all that keeps
  a type from satisfying an interface, the pair is exposed whenever it's parted, wherever the interface lands.

### Start-up code
- A conversion isn't a call. Any call that's written in a blank variable's value counts, as in
  `var _ Payer = new(Card)`, `var _ = func() { f() }` and the `_` of `var a, _ = f()`.
- To find the variables to join, calls by name are followed to any depth. A function that's only passed or
  stored isn't followed, whether it's named or written in place, and nor is a call through an interface or
  a variable. A literal that's called where it's written is followed, and `go`, `defer` and a `range` over
  a function all call it.
- The code joins each of those variables, with all that it needs, if the pins and the order of the packages
  allow it, and that exposes no other name and takes no start-up code from another variable. They don't
  meet below the variable's package, unless another variable draws them there.
- There's one warning for each piece of start-up code and each other package that holds a variable that it
  leads to. It names the first such variable, by file name and then position, and never a blank one.

### Where code goes
- Size plays no part. A package with one pin may get little else, and more pins are the way to steer it.
- The old package lives on only if something is pinned to its name.
- Where exposure is equal and start-up code has joined its variables, code stays near the private names
  that it uses, and otherwise goes to the highest package that it can. But it doesn't follow an exposed name
  that start-up code takes to a lower package.
- Where the pins and `--share` leave the order open, packages named earlier start lower.
- A *lift* moves some unpinned declarations into one package that's listed later than theirs, and the
  packages keep their order. It's *free* if all of these hold:
  - Each package still imports only those listed before it, and bound declarations stay together.
  - It exposes no name that wasn't exposed.
  - It parts no declaration from a private name that it uses, or from one that has to match that name.
    Declaring a name counts as using it.
  - It parts no start-up code from a variable that it has joined.
- Lifts come last, and only free ones are made. Code rises a package at a time, lowest first, so it stops
  where it meets a private name that it uses and that can't rise.

### What a plan prints
- It doesn't suggest new spellings, or mention the assembly or `//go:embed` files that have to move with a
  declaration.
- Each kind of warning about start-up code is in the order of its declarations, and then by the other
  package's name.
- With `--share`, the line after "Divided" names the shared packages, sorted, and counts their declarations
  and the extra ones. Its numbers are written as that line's are, as in "1,200 extra".
- After the count of private names, one line lists the fields that become public, in the order of the
  make-public lines. The next lists every blank import in the files that were read, by file name and
  then position. Each is omitted if it would list nothing.
- With `type Account struct{ token }`, the make-public line names only `token`, and the fields list
  `Account.token` at its type's place in the order.

### Refusals
- A refusal shows one conflict, or one list of references to cut. There may be other conflicts behind it.
- A *shared pin* is a declaration that's pinned to a shared package. An *outside pin* is any other that's
  pinned, including a command's `func main`. If there are references to cut between them, those are listed
  even if the pins have another conflict too.
- A reference counts once, however often one declaration names the other, and is shown at its first place.
- Of the sets of cuts that are equally small, it's the one that leaves the shared pins leading to the most
  declarations.
- Cuts are listed in the order of the referring declarations, by file name and then position, and then
  by the other's name, with capitals first.
- Each cut has a chain from a shared pin to an outside pin. It crosses that reference and no other listed
  one, and is any shortest chain that does.

### Speed
- A long chain of code is planned in seconds, whether references, private names or start-up code hold it
  together, and pinning a file of 50,000 declarations doesn't make a plan or a refusal much slower.
- No plan exposes more names, or joins less start-up code, for the sake of speed.
