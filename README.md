# untangle

Proposes how to divide an overgrown Go package into smaller ones that don't import each other in a
circle, exposing as few private names as it can. You pin a few declarations or files to the packages
that you want, and it places the rest. It only reads your code.

## Running it
Build it with `stet build`, which needs Go 1.23 or later and a C compiler. That writes tmp/main, and
the folder tmp/main.foreign, which has to stay beside it.

    tmp/main [--goroot DIR] [--share PACKAGE,PACKAGE...] FOLDER PACKAGE=NAME,NAME... PACKAGE=NAME...

- Name at least two packages. The part that stays behind counts as one.
- A PACKAGE is a name that Go accepts after `package`, so not a keyword, `_` or a path.
- A NAME is a declaration (`Invoice`), a method (`Invoice.Add`), a place (`billing.go:15`) or a whole
  file (`billing.go`).
- The package has to be self-contained. It may import the standard library if you pass
  `--goroot "$(go env GOROOT)"`.
- Files for other systems and assembly files aren't read, and don't stop a plan. So check for yourself
  whether they close a circle or use a private name. The plan names the Go files that it left out.

```
$ tmp/main example billing=Invoice customers=Customer web=Checkout
package customers
  type Customer (customers.go:3, pinned)
  func Block (customers.go:8)
  make public: Customer.blocked (customers.go:5), for web

package billing
  imports customers
  type cents (billing.go:4)
  const taxPercent (billing.go:6)
  type Invoice (billing.go:8, pinned)
  method Invoice.Add (billing.go:13)
  func tax (billing.go:15)
  func Refund (billing.go:17)

package web
  imports billing, customers
  func Checkout (web.go:3, pinned)
  func Cancel (web.go:12)
  func page (web.go:17)

Divided the 11 declarations of shop into 3 packages.
1 private name must become public.
Once public, these fields are seen by JSON and other encoders: Customer.blocked
```

If the pins can't be honored, it shows the references that stop it.

```
$ tmp/main example billing=Invoice web=Checkout,Customer
The pins can't be honored, as they force a circle: billing -> web -> billing

billing depends on web, because
  Invoice is pinned to billing
  Invoice refers to Customer (billing.go:9)
  Customer is pinned to web

web depends on billing, because
  Checkout is pinned to web
  Checkout refers to Invoice (web.go:7)
  Invoice is pinned to billing
```

It exits with 0 for a plan, even one with warnings, 1 for pins that can't be honored, 2 for bad
arguments or source, and 3 if its output was lost.

## Pinning a whole file
A name that ends in `.go` pins each declaration in that file. Spell it as the plan prints it, with no
folder or wildcard. A pin by name or place outranks a file's, wherever it comes in the arguments, so here
Refund goes to web and the rest of its file to billing.

```
$ tmp/main example billing=billing.go,customers.go web=Checkout,Refund
package billing
  type cents (billing.go:4, pinned)
  const taxPercent (billing.go:6, pinned)
  type Invoice (billing.go:8, pinned)
  method Invoice.Add (billing.go:13, pinned)
  func tax (billing.go:15, pinned)
  type Customer (customers.go:3, pinned)
  func Block (customers.go:8, pinned)
  make public: Invoice.total (billing.go:10), for web
  make public: Customer.blocked (customers.go:5), for web

package web
  imports billing
  func Refund (billing.go:17, pinned)
  func Checkout (web.go:3, pinned)
  func Cancel (web.go:12)
  func page (web.go:17)

Divided the 11 declarations of shop into 2 packages.
2 private names must become public.
Once public, these fields are seen by JSON and other encoders: Invoice.total, Customer.blocked
```

- An exception takes nothing along. To except a type, name its methods in pinned files too, or the pins
  can't be honored.
- A command's `func main` stays in `main` when its file is pinned. Only its name or place moves it.
- It's a bad argument to pin a file to two packages, or one that isn't read or declares nothing, or to
  leave a package with all of its pins outranked.

## Sharing packages without the rest
`--share billing,money` names the packages to hand over. They import only each other, and are listed
first. They need their pins, their start-up code, and all that those lead to by references and bonds.
Whatever else they hold is marked extra.

Your own code goes to the highest package that it can, so extra code is there for a reason. It shares a
private name with code that has to stay, which hides that name or, if it's exposed anyway, keeps its
users near it. Or other extra code needs it. To keep extra code to yourself, pin it to a package that
isn't shared. That may expose more names.

```
$ tmp/main example --share billing billing=Invoice web=Checkout
package billing
  type cents (billing.go:4)
  const taxPercent (billing.go:6)
  type Invoice (billing.go:8, pinned)
  method Invoice.Add (billing.go:13)
  func tax (billing.go:15)
  func Refund (billing.go:17, extra)
  type Customer (customers.go:3)
  func Block (customers.go:8, extra)
  make public: Customer.blocked (customers.go:5), for web

package web
  imports billing
  func Checkout (web.go:3, pinned)
  func Cancel (web.go:12)
  func page (web.go:17)

Divided the 11 declarations of shop into 2 packages.
Shared in billing: 8 declarations, 2 extra.
1 private name must become public.
Once public, these fields are seen by JSON and other encoders: Customer.blocked
```

If shared code leads to something that's pinned outside, you get the fewest references to remove so
that it no longer does. Each comes with a chain that shows why.

```
$ tmp/main example --share billing billing=Invoice web=Checkout,Customer
The pins can't be honored, as shared code needs the rest: 1 reference to cut

cut Invoice -> Customer (billing.go:9), because
  Invoice is pinned to billing
  Invoice refers to Customer (billing.go:9)
  Customer is pinned to web
```

Pinning more to billing steers the cuts elsewhere. If you'd rather not cut `audit -> record`, pin
`record` to billing too, and the cuts move on to what it leads to. A bond, such as a method's to its
type, can't be cut. So if bonds alone tie the pins, you get the same refusal as without the option.

Extra code may still matter. The rest may use it, and `var ok = register()` is extra if nothing that's
needed leads to it, whatever its side effects.

## Before you carry out a plan
Code can compile after it's divided, and still do something else.

**Start-up code** is an `init`, or a `var _ = …` whose value has a call. Where it can, it joins the
variables that it names, or that are named in what it calls by name. If it ends up apart from any
variable that it leads to, called or not, its package's listing ends with a line like this:

    check start-up: init (setup.go:5) may set Rate, but billing starts without it

Billing then starts up before that code runs, and never runs it if it's used alone. To move start-up
code yourself, pin it by its place.

These rules are guesses. They can't tell reading a variable from setting it, so some moves and
warnings are needless. An `init` that reads `Rates` and also registers handlers may still take those
to billing, unless you pin it or split it in two. And the rules miss these:
- A named variable whose value has side effects, such as `var ok = register()`, isn't start-up code.
  Nor is `var _ = <-ready`, which has no call. Neither joins anything or gets a warning.
- A function or a pointer that other code stores as it runs isn't followed, and nor is the method
  behind an interface, unless a chain of references leads there too.
- An effect outside the package, such as `http.HandleFunc(…)` or `os.Setenv(…)`, sets none of its
  variables, so nothing keeps it with the code that relies on it.
- Start-up code that moves to a lower package runs before all that stays above.

**A package that `main` doesn't import,** directly or through others, is left out of the command. If the
plan has a `main`, each piece of start-up code in such a package gets a line like this, after any other
warnings. A blank import of the package is enough to make it run.

    check start-up: init (routes.go:3) never runs unless main imports routes

**A field that becomes public** is seen by JSON and other encoders, so the plan lists them all again at
its end, whatever their tags. That includes an embedded field, such as `Account.token`, which becomes
public when its type `token` does.

**A blank import,** such as `import _ "image/png"`, is given to no package. The plan lists each one as
"Not placed", for you to copy to the packages that need it.

**These get no warning,** so check for them yourself:
- An `init` that moves down can overtake `var Default = Rate` above it. If it sets Rate, that changes Default.
- A capitalized name may be taken already, hide an embedded one, or satisfy an interface, as `String` would.
- A type that moves gets a new full name, which saved data may depend on, as it does with `gob.Register`.

## How it works
Go's go/parser and go/types find what refers to what (src/gopackage). The rest is Stet. It binds
inseparable declarations into units, stacks the packages in an order that the pins allow, and puts
each unit as high as it can go. Then it makes local moves while they hide more names: gathering the
best set of units into one package, or shifting a package to another place in the stack. Shared
packages stay below the others throughout. Last, it lifts whatever a package's pins don't hold there, by
references, bonds, private names or joined start-up code. The references to cut come from a maximum flow.

It plans net/http in under 2 seconds, and 50,000 declarations in 8 packages in a few. The time
grows with the square of the number of packages. It's also slow on many thousands of interfaces or
unnamed structs that differ only in their members' signatures. Go's own type checker can take over ten
minutes on 50,000 functions that each lead to most of the others.

## What's proved, checked and tested
The proofs and checks start from the declarations, references, bonds and private names that the Go
code reports. Finding those is only tested, and that includes binding each method to its type, and
telling each declaration's file, what's start-up code, what it calls and names, and which fields go with
a name.

**Checked on every run,** by checks that are proved to be enough. The search isn't proved. If it broke
one of these rules, the program would crash and print no plan.
- In a plan, each declaration has exactly one package, and bound declarations stay together.
- Every pin that wins is honored. So everything in a pinned file is in that file's package, unless it's
  pinned by name or place, or is a command's `func main`.
- A plan's imports never form a circle, nothing imports `main`, and a shared package imports only
  shared ones.
- A refusal's references and bonds are real, and they leave no division that keeps the rules above.
- If a chain of references and bonds leads from start-up code to a named variable in another package,
  the plan has a warning about that code and that package.
- Nothing that a shared package needs is marked extra.
- Once the references to cut are removed, no shared pin leads to an outside pin, and no fewer would do.

**Proved**
- If the arguments are accepted, each declaration that they give by name or place is pinned to that
  package. Failing that, a command's `func main` is pinned to `main`, and anything else in a pinned file
  to that file's package. Nothing else is pinned, and every package has a pin.
  The shared packages are exactly those that `--share` names.
- Any two orders of the same arguments, if both are accepted, pin the same declarations to the same
  packages. Unpinned code may still land differently.
- No plan leaves a free lift. That is, no set of unpinned declarations could move to one higher package
  without doing one of these:
  - parting bound declarations, or making a package import one that isn't below it
  - parting code from a private name that it declares, uses or has to match
  - parting start-up code from a variable that it has joined
- So unpinned code is in the highest package if nothing uses it, it shares no private name, and it's
  neither bound nor start-up code. That each package is higher than all those listed before it is only
  tested.
- Each package is listed once, after those that it imports, with exactly its declarations. Its imports
  are worked out exactly. The shared ones come first, and only their declarations are marked extra.
- A private name is listed if, and only if, the plan parts the declarations that mention it or a name
  that it has to match. The packages after "for" are exactly the others that mention those names.
- Every struct field that becomes public with a listed name is in the warning about encoders.
- If a plan has a `main`, there's a warning about each piece of start-up code in another package that main
  doesn't import, directly or through others.

The proofs cover which declarations, names and warnings get a line. They don't cover a line's words, or
joining the lines to print them. Nor do they show that the other lines are there: a package's name and
imports, the totals, the blank imports and the files left out. Nothing is proved about speed.

**Only tested**
- **Reading Go.** Random packages whose references and names are known are read exactly, including those
  whose locals hide top-level names. Packages whose private members meet the library's are read the same
  under the library's name as under another. Plans for 750 other random packages, and for net/http,
  go/types and a few more, are carried out. The results have to pass Go's type checker, with every
  top-level constant unchanged, and with the same top-level types satisfying the same interfaces
  (generic ones aside). Each field that was exported has to be in the warning. The new code isn't run,
  so nothing checks the order in which variables and `init` functions start up, or what else reflection
  sees.
- **The printed text** of plans and refusals. Random packages of up to 60 declarations go from Go source
  through the command, with and without `--share`, and every line that it prints is checked.
- **That pins with no conflict get a plan,** and not a crash. This is tried on random packages of up
  to 300 declarations, with up to 12 new packages, and on one of 50,000.
- **How few names are exposed.** On random packages of up to 12 declarations, a search of every
  division finds none better for two packages. With 7 declarations, it finds a better one in at most
  1% of cases for three or four. The same goes for the divisions that `--share` allows.
- **That lifting does no harm.** It lowers nothing, keeps the packages' order, exposes no more names,
  and parts nothing that a free lift wouldn't. This is tried on every division, in one order, of random
  packages of 7 declarations.
- **The rest of sharing:** that all the code that isn't needed is marked extra, that cuts are listed
  whenever they'd help, which of the smallest sets is taken, its order, and that each chain is a shortest
  one through just its own cut. Random packages of up to 60 declarations are compared with a slow search.
- **That start-up code joins its variables where it can, and no others.** On random packages of 8
  declarations, no move that the rule in NOTES.md allows is left to make. On ones of 10 with no private
  names, a lower package gets only what its pins and the start-up code of their variables need.
- **That no warning is made up,** that one about start-up names the first variable, and their order.
- **Speed.** Twenty packages of 50,000 declarations, in random chains and hubs, are each planned or refused
  within a time limit. On small random cases, the search picks the same moves with and without its shortcuts.
- **The rest of the command:** which files are read, which arguments are refused, and the exit codes.
  Random mixes of files, names and places are compared with a slow model, and files of 50,000
  declarations are pinned within a time limit.
