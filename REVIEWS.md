# Reviews
The bugs of the first two reviews have been fixed. The owner settled the rest of both as the program behaves.

## 2027-01-07, at 6b018a4
One bug, about speed. No plan that I checked broke a rule that must always hold, and nothing panicked.

### What I tried
- About 940 runs that pin random files of 217 standard-library packages, some with `--share`.
  test/splitter accepted all 337 plans, and each pinned file stayed whole.
- 4,000 small random packages, pinned by file, name and place in two orders each. A model of my own
  agreed on the exit codes, pins, direction of imports, exposed names and start-up warnings.
- About 30 packages written by hand, with embedding, generics, aliases, blank names and start-up order.
- Odd file names, links, repeated and outranked pins, and a command's `main`.
- About 20 shapes of 50,000 to 150,000 declarations, with up to 5,000 pinned files or 15,000 exceptions.
  Each time below is from one run, with up to four running at once on four cores.

### The bug
**Pinning a file can turn a plan of seconds into one of minutes.**

    mkdir big
    awk 'BEGIN { print "package p\nvar Low int"; for (i = 1; i < 50000; i++) print "var a" i " int" }' > big/a.go
    awk 'BEGIN { print "package p\nvar s0 int\nvar Top = Low + a1"; for (i = 1; i < 50000; i++)
      printf "var s%d int\nfunc F%d() int { return s%d + s%d + a1 }\n", i, i, i - 1, i }' > big/b.go
    tmp/main big low=Low high=Top,s0
    tmp/main big low=a.go high=Top,s0

- Right answer: both take seconds. The ticket and NOTES.md say that pinning a file of 50,000
  declarations doesn't make a plan much slower.
- What it did: the first took 3.7 s, and the second **205 s**.
- It doesn't take a large pinned file. `low=a1` took 209 s. A package of 50,000 declarations in all, whose
  functions share private variables with their neighbors and call a private `log`, took 48 s with
  log's two-declaration file pinned, and 1.6 s with just its other declaration pinned. README.md says
  a few seconds for that size. On a like shape, twice the code took four times as long.

### For the owner to decide
I tried each of these. README.md or NOTES.md names all but those marked *new*.

A plan that changes what the code does, with no warning about it:
- **An `init` overtakes a variable's value.** With `var Rate = 1`, `var Default = Rate`,
  `func init() { Rate = 5 }` and a `Top` that returns Default, `low=Rate high=Top` moves the unpinned init
  to low. Carried out, that makes Default 5 and not 1. README.md's "Only variables are warned about"
  reads as if this case were covered.
- **An `init` never runs.** If a command's setup.go has only `func init() { os.Setenv(…) }`, then
  `setup=setup.go` puts it in a package that nothing imports.
- **A registration is left behind.** With `var ok = Register("x")`, `--share low` hands over the table
  that it fills, keeps `ok` outside, and marks Register extra.
- **A public spelling is taken.** In `type Invoice struct{ Base; total int }`, a public `total` hides
  `Base.Total`, so `i.Total - i.total` would compile and be 0.
- *New:* **a method satisfies an interface once it's public.** "make public: T.string" would make T a
  `fmt.Stringer`, and so change how it prints. Only fields get a warning.

Other plans and refusals:
- **A file for another system can close a circle.** The plan names fee_windows.go as left out, and no more.
- **An exception takes nothing along,** so the ticket's `billing=billing.go web=Receipt` is refused if
  Receipt is a type with a method in that file.
- **A file that the plan prints can't always be pinned:** `a,b.go`, or one whose name isn't UTF-8.
- **A link stops a plan even if its file would be left out,** such as a `w_test.go` that points outside
  the folder, or a `w_windows.go` that points nowhere.
- *New:* **`--goroot` fails if its `src` is a link to outside it,** with "could not import fmt (… permission
  denied)", though `go build` works. The sandbox follows such a link only into the system's own folders.
- *New:* **`init` is accepted as a package's name,** and the plan has others import it, which Go allows only
  under another name.

Time:
- **Interfaces that differ only in a signature** (`type I1 interface{ m() T1 }`, each with its type): 4,000
  took 14 s, where Go compiles them in 3 s. I stopped 16,666, which is 50,000 declarations, after 400 s.
- **Many packages:** 50,000 declarations in 20 packages, with one file pinned to each, took 44 s.

## 2027-01-08, at 11df5ef
Four more bugs. The first two give a plan that can't be carried out, with exit code 0. Nothing panicked.
The code hasn't changed since the last review, so its bug is still open.

### What I tried
- Go's own compiler and type-checker tests, each as a package. About 2,500 could be read, and
  test/splitter carried out about 6,600 plans for them. That found bug 2. Its seven other complaints were
  its own: it skips files that need the `cgo` tag, and gives two `_` fields the same new name.
- 9,000 random packages of up to 26 declarations in up to 5 packages, some shared. A model of my own agreed
  on joining start-up code, warnings and extras, and on the fewest names in 1,013 two-package plans.
- An import of each public standard-library package, packages that are named like one, odd options and
  paths, a full disk, and Go's environment variables.
- 17 large shapes, such as 16,000 files, a 100 MB file, 25,000 types behind one interface, and long cuts.

### The bugs
**1. A package that's named like one that it imports can get a list with a name missing.**

    mkdir wrap; cat > wrap/a.go <<'GO'
    package log
    import "log"
    type Options struct{ flag bool }
    type Config struct{ Options }
    type Logger struct{ *log.Logger; Config }
    func Describe(l *Logger) any { return &l.flag }
    GO
    tmp/main --goroot "$(go env GOROOT)" wrap low=Logger high=Describe

- Right answer: "make public: Options.flag (a.go:3), for high", and the warning about encoders, by rules 6
  and 8 in NOTES.md. That's what it prints if the first line is `package applog`.
- What it did: "0 private names must become public." Carried out, the plan fails in `go build` with
  "cannot refer to unexported field flag".
- It can also refuse valid code. If Logger embeds Options in place of Config, `go build` works, but the
  program exits with 2 and "ambiguous selector l.flag". A `package sync` with a field `state` beside an
  embedded `sync.WaitGroup` is refused in the same way.

**2. A reference in a function's `const` group can be missed, so a plan hides a circle.** It takes a local
constant that's named like the top-level one that it uses, and a next line that repeats it.

    mkdir shadow; cat > shadow/a.go <<'GO'
    package p
    const unit = 512
    func Sizes() (int, int) {
      const (unit = unit << iota; double)
      return unit, double
    }
    func Top() { Sizes() }
    GO
    tmp/main shadow low=Sizes high=Top,unit

- Right answer: a refusal, by rule 3, since Sizes refers to the top-level `unit` and Top refers to Sizes.
- What it did: printed a plan in which low imports nothing, with "0 private names must become public."
- `--share low low=Sizes high=Top` leaves `unit` in high, so what's handed over doesn't compile (rule 9).
  `low=unit high=Sizes` lists neither the import nor the name.

**3. A chain of `init` functions takes minutes.** Each one sets a variable from the one before.

    mkdir chain
    awk 'BEGIN { print "package p\nvar Top int\nvar V0 int"; for (i = 1; i < 25000; i++)
      printf "var V%d int\nfunc init() { V%d = V%d + 1 }\n", i, i, i - 1 }' > chain/a.go
    tmp/main chain low=V0 high=Top

- Right answer: a few seconds, which README.md gives for 50,000 declarations. With plain functions in
  place of the inits it takes 0.6 s, and Go compiles the package as it is in 2 s.
- What it did: took **151 s**, or 117 s with private variables. Twice the chain takes four times as long,
  so 2,000 inits take only 1 s. Unlike the last review's shape, this one needs no private name.

**4. Two names are listed that can stay private.** This is small, but it hands a field to encoders.

    mkdir hide; cat > hide/a.go <<'GO'
    package p
    type Door int
    func (Door) open() {}
    type Opener interface{ open(); shut() }
    type Wall struct{ Door; open bool }
    func (Wall) shut() {}
    GO
    tmp/main hide low=Door high=Wall,Opener

- Right answer: no names, by rule 6. NOTES.md exposes such a pair if the type "would otherwise start to
  satisfy an interface". Wall wouldn't, as low's private `open` can't match high's. test/splitter accepts
  the plan without them.
- What it did: listed `Door.open` for high and `Wall.open` for low, though neither package uses the other's.

### For the owner to decide
The last review's list still stands. These are besides it, and README.md or NOTES.md names all but those
marked *new*.
- *New:* **saved data can become unreadable, with no warning,** since a type's full name changes when it
  moves. A command saved an Invoice in an interface, after `gob.Register(Invoice{})`. Once I carried out
  `billing=Invoice`, reading that back failed with `name not registered for interface: "main.Invoice"`.
- **Files that have to move with a declaration aren't mentioned:** the assembly behind a function with no
  body, and (*new*) the files of a `//go:embed` variable.
- *New:* **"this system" ignores `GOOS`, `CGO_ENABLED` and the tags in `GOFLAGS`.** A project that's always
  built with `-tags=prod` can't have those files read. The plan does name them as left out.
- *New:* **a file in `package documentation` stops a plan,** though `go build` ignores it.
- *New:* **unnamed structs that differ only in a signature are slow,** like the interfaces that README.md
  names. 16,000 of `var V1 struct{ f func(T1) }` took 15 s, where Go compiles them in 3 s.
