# Reviews

## 2027-01-07, at 6b018a4
One bug, about speed. No plan that I checked broke a rule that must always hold, and nothing panicked.

### What I tried
- About 940 runs that pin random files of 217 standard-library packages, some with `--share`.
  test/splitter accepted all 337 plans, and each pinned file stayed whole.
- 4,000 small random packages, pinned by file, name and place in two orders each. A model of my own
  agreed on the exit codes, pins, direction of imports, exposed names and start-up warnings.
- About 30 packages written by hand, with embedding, generics, aliases, blank names and start-up order.
- Odd file names, links, repeated and outranked pins, and a command's `main`.
- About 20 shapes of 50,000 to 150,000 declarations, with up to 5,000 pinned files or 15,000 exceptions.
  Each time below is from one run, with up to four running at once on four cores.

### The bug
**Pinning a file can turn a plan of seconds into one of minutes.**

    mkdir big
    awk 'BEGIN { print "package p\nvar Low int"; for (i = 1; i < 50000; i++) print "var a" i " int" }' > big/a.go
    awk 'BEGIN { print "package p\nvar s0 int\nvar Top = Low + a1"; for (i = 1; i < 50000; i++)
      printf "var s%d int\nfunc F%d() int { return s%d + s%d + a1 }\n", i, i, i - 1, i }' > big/b.go
    tmp/main big low=Low high=Top,s0
    tmp/main big low=a.go high=Top,s0

- Right answer: both take seconds. The ticket and NOTES.md say that pinning a file of 50,000
  declarations doesn't make a plan much slower.
- What it did: the first took 3.7 s, and the second **205 s**.
- It doesn't take a large pinned file. `low=a1` took 209 s. A package of 50,000 declarations in all, whose
  functions share private variables with their neighbors and call a private `log`, took 48 s with
  log's two-declaration file pinned, and 1.6 s with just its other declaration pinned. README.md says
  a few seconds for that size. On a like shape, twice the code took four times as long.

### For the owner to decide
I tried each of these. README.md or NOTES.md names all but those marked *new*.

A plan that changes what the code does, with no warning about it:
- **An `init` overtakes a variable's value.** With `var Rate = 1`, `var Default = Rate`,
  `func init() { Rate = 5 }` and a `Top` that returns Default, `low=Rate high=Top` moves the unpinned init
  to low. Carried out, that makes Default 5 and not 1. README.md's "Only variables are warned about"
  reads as if this case were covered.
- **An `init` never runs.** If a command's setup.go has only `func init() { os.Setenv(…) }`, then
  `setup=setup.go` puts it in a package that nothing imports.
- **A registration is left behind.** With `var ok = Register("x")`, `--share low` hands over the table
  that it fills, keeps `ok` outside, and marks Register extra.
- **A public spelling is taken.** In `type Invoice struct{ Base; total int }`, a public `total` hides
  `Base.Total`, so `i.Total - i.total` would compile and be 0.
- *New:* **a method satisfies an interface once it's public.** "make public: T.string" would make T a
  `fmt.Stringer`, and so change how it prints. Only fields get a warning.

Other plans and refusals:
- **A file for another system can close a circle.** The plan names fee_windows.go as left out, and no more.
- **An exception takes nothing along,** so the ticket's `billing=billing.go web=Receipt` is refused if
  Receipt is a type with a method in that file.
- **A file that the plan prints can't always be pinned:** `a,b.go`, or one whose name isn't UTF-8.
- **A link stops a plan even if its file would be left out,** such as a `w_test.go` that points outside
  the folder, or a `w_windows.go` that points nowhere.
- *New:* **`--goroot` fails if its `src` is a link to outside it,** with "could not import fmt (… permission
  denied)", though `go build` works. The sandbox follows such a link only into the system's own folders.
- *New:* **`init` is accepted as a package's name,** and the plan has others import it, which Go allows only
  under another name.

Time:
- **Interfaces that differ only in a signature** (`type I1 interface{ m() T1 }`, each with its type): 4,000
  took 14 s, where Go compiles them in 3 s. I stopped 16,666, which is 50,000 declarations, after 400 s.
- **Many packages:** 50,000 declarations in 20 packages, with one file pinned to each, took 44 s.
