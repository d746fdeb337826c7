# untangle

untangle proposes how to divide an overgrown Go package into smaller ones that don't import each other in
a circle. You *pin* a few declarations or files to the packages that you want. It places the rest, so that
as few private names as possible have to become public, and prints the plan. It only reads your code.

## Running it
Build it with `stet build`, which needs Go 1.23 or later and a C compiler. That writes tmp/main, and
the folder tmp/main.foreign, which has to stay beside it. This command divides the package in example/
in three, with one declaration pinned to each part.

```
$ tmp/main example billing=Invoice customers=Customer web=Checkout
package customers
  type Customer (customers.go:3, pinned)
  func Block (customers.go:8)
  make public: Customer.blocked (customers.go:5), for web

package billing
  imports customers
  type cents (billing.go:4)
  const taxPercent (billing.go:6)
  type Invoice (billing.go:8, pinned)
  method Invoice.Add (billing.go:13)
  func tax (billing.go:15)
  func Refund (billing.go:17)

package web
  imports billing, customers
  func Checkout (web.go:3, pinned)
  func Cancel (web.go:12)
  func page (web.go:17)

Divided the 11 declarations of shop into 3 packages.
1 private name must become public.
Once public, these fields are seen by JSON and other encoders: Customer.blocked
```

The packages are listed from the *lowest* to the *highest*, and each imports only those before it. The
whole command looks like this:

    tmp/main [--goroot DIR] [--share PACKAGE,PACKAGE...] FOLDER PACKAGE=NAME,NAME... PACKAGE=NAME...

- Name at least two packages. The part that stays behind counts as one.
- A PACKAGE is a name that Go accepts after `package`, so it can't be a keyword, `_` or a path.
- A NAME is a declaration (`Invoice`), a method (`Invoice.Add`), a place (`billing.go:15`) or a whole
  file (`billing.go`).
- A command's `func main` is pinned to `main` for you, and no package may import `main`.
- The package has to be self-contained. It may import the standard library if you pass
  `--goroot "$(go env GOROOT)"`.
- Files for other systems and assembly files aren't read, and don't stop a plan. So check for yourself
  whether they close a circle or use a private name. The plan names the Go files that it left out.

It exits with 0 for a plan, even one with warnings, 1 for pins that can't be honored, 2 for bad
arguments or source, and 3 if its output was lost.

## When the pins can't be honored
Two things limit where a declaration can go.
- It has a *reference* to each declaration that it names. Its package has to hold those, or import them.
- It has a *bond* with each declaration that has to stay in its package. A method is bound to its type,
  and the names in one list (`var a, b = …`) to each other. So is a whole `const` group, if it uses `iota`
  or repeats a line.

One declaration *leads to* another if there's a chain of references and bonds from the first to the
second. If such chains would force a circle of imports, you get those chains in place of a plan.

```
$ tmp/main example billing=Invoice web=Checkout,Customer
The pins can't be honored, as they force a circle: billing -> web -> billing

billing depends on web, because
  Invoice is pinned to billing
  Invoice refers to Customer (billing.go:9)
  Customer is pinned to web

web depends on billing, because
  Checkout is pinned to web
  Checkout refers to Invoice (web.go:7)
  Invoice is pinned to billing
```

## Pinning a whole file
A name that ends in `.go` pins each declaration in that file. Spell it as the plan prints it, with no
folder or wildcard. A pin by name or place outranks a file's, wherever it comes in the arguments, so here
Refund goes to web and the rest of its file to billing.

```
$ tmp/main example billing=billing.go,customers.go web=Checkout,Refund
package billing
  type cents (billing.go:4, pinned)
  const taxPercent (billing.go:6, pinned)
  type Invoice (billing.go:8, pinned)
  method Invoice.Add (billing.go:13, pinned)
  func tax (billing.go:15, pinned)
  type Customer (customers.go:3, pinned)
  func Block (customers.go:8, pinned)
  make public: Invoice.total (billing.go:10), for web
  make public: Customer.blocked (customers.go:5), for web

package web
  imports billing
  func Refund (billing.go:17, pinned)
  func Checkout (web.go:3, pinned)
  func Cancel (web.go:12)
  func page (web.go:17)

Divided the 11 declarations of shop into 2 packages.
2 private names must become public.
Once public, these fields are seen by JSON and other encoders: Invoice.total, Customer.blocked
```

- An exception takes nothing along. To except a type, name its methods in pinned files too, or the pins
  can't be honored.
- A command's `func main` stays in `main` when its file is pinned. Only its name or place moves it.
- It's a bad argument to pin a file to two packages, or one that isn't read or declares nothing, or to
  leave a package with all of its pins outranked.

## Sharing packages without the rest
`--share billing,money` names the packages to hand over. They import only each other, and are listed
first. They need their pins, their start-up code (such as `init` functions), and all that those lead to.
Whatever else they hold is marked *extra*.

```
$ tmp/main example --share billing billing=Invoice web=Checkout
package billing
  type cents (billing.go:4)
  const taxPercent (billing.go:6)
  type Invoice (billing.go:8, pinned)
  method Invoice.Add (billing.go:13)
  func tax (billing.go:15)
  func Refund (billing.go:17, extra)
  type Customer (customers.go:3)
  func Block (customers.go:8, extra)
  make public: Customer.blocked (customers.go:5), for web

package web
  imports billing
  func Checkout (web.go:3, pinned)
  func Cancel (web.go:12)
  func page (web.go:17)

Divided the 11 declarations of shop into 2 packages.
Shared in billing: 8 declarations, 2 extra.
1 private name must become public.
Once public, these fields are seen by JSON and other encoders: Customer.blocked
```

Your own code goes to the highest package that it can, so extra code is there for a reason. Either it
shares a private name with code that has to stay, as Refund shares `total`, or other extra code needs it.
To keep it to yourself, pin it to a package that isn't shared. That may expose more names.

Extra code may still matter. The rest may use it, and `var ok = register()` is extra if nothing that's
needed leads to it, whatever its side effects.

If a pin in a shared package leads to a pin in one that isn't shared, you get the fewest references to
remove so that it no longer does. Each comes with a chain that shows why.

```
$ tmp/main example --share billing billing=Invoice web=Checkout,Customer
The pins can't be honored, as shared code needs the rest: 1 reference to cut

cut Invoice -> Customer (billing.go:9), because
  Invoice is pinned to billing
  Invoice refers to Customer (billing.go:9)
  Customer is pinned to web
```

Pinning more to billing steers the cuts elsewhere. If it says to cut `audit -> record` and you'd rather
not, pin `record` to billing too, and the cuts move on to what it leads to. A bond can't be cut. If bonds
alone tie the pins, or there's nothing to cut, any refusal is the same as without the option.

## Before you carry out a plan
Code can compile after it's divided, and still do something else.

**Start-up code** is an `init`, or a `var _ = …` whose value has a call. Where it can, it joins the
variables that it names, or that are named in what it calls by name. If it ends up apart from any
variable that it leads to, called or not, its package's listing ends with a line like this:

    check start-up: init (setup.go:5) may set Rate, but billing starts without it

Billing then starts up before that code runs, and never runs it if it's used alone. To move start-up
code yourself, pin it by its place.

These rules are guesses. They can't tell reading a variable from setting it, so some moves and
warnings are needless. An `init` that reads `Rates` and also registers handlers may still take those
to billing, unless you pin it or split it in two. And the rules miss these:
- A named variable whose value has side effects, such as `var ok = register()`, isn't start-up code.
  Nor is `var _ = <-ready`, which has no call. Neither joins anything or gets a warning.
- A function or a pointer that other code stores as it runs isn't followed, and nor is the method
  behind an interface, unless a chain of references leads there too.
- An effect outside the package, such as `http.HandleFunc(…)` or `os.Setenv(…)`, sets none of its
  variables, so nothing keeps it with the code that relies on it.
- Start-up code that moves to a lower package runs before all that stays above.

**A package that `main` doesn't import,** directly or through others, is left out of the command. If the
plan has a `main`, each piece of start-up code in such a package gets a line like this, after any other
warnings. A blank import of the package is enough to make it run.

    check start-up: init (routes.go:3) never runs unless main imports routes

**A field that becomes public** is seen by JSON and other encoders, so the plan lists them all again at
its end, whatever their tags. That includes an embedded field, such as `Account.token`, which becomes
public when its type `token` does.

**A blank import,** such as `import _ "image/png"`, is given to no package. The plan lists each one as
"Not placed", for you to copy to the packages that need it.

**These get no warning,** so check for them yourself:
- An `init` that moves down can overtake `var Default = Rate` above it. If it sets Rate, that changes Default.
- A capitalized name may be taken already, hide an embedded one, or satisfy an interface, as `String` would.
- A type that moves gets a new full name, which saved data may depend on, as it does with `gob.Register`.
- If a plan parts a function from the `unit` in its local `const (unit = unit << iota; double)`, write out
  the repeated line first, as `double = unit << iota`. Otherwise its value may change.

## How it works
Go's go/parser and go/types find what refers to what (src/gopackage). The rest is Stet. It groups
declarations that are bound, or that refer to each other in a circle, into units. It stacks the packages in
an order that the pins allow, and puts each unit as high as it can go. Then it moves sets of units, and
reorders the packages, while that hides more names. Last, it lifts any code that has no reason to be as
low as it is. src/planner.stet has these steps in order.

It plans net/http in under 2 seconds, and 50,000 declarations in 8 packages in a few. The time grows with
the square of the number of packages, and 20 of them have taken over 40 seconds. It's also slow on many
thousands of interfaces or unnamed structs that differ only in their members' signatures. Go's own type
checker can take over ten minutes on 50,000 functions that each lead to most of the others.

## What's proved and what's only tested
`stet prove` runs the proofs, and `stet test --scripts` the tests. The proofs start from what the Go code
reports about your package, such as its references, bonds, private names, fields and start-up code.
Finding those is only tested.

**These are proved.**
- If the arguments are accepted, their pins rank as described above, whatever their order. Nothing else is
  pinned, every package has a pin, and the shared packages are those that `--share` names.
- Each package is listed once, after those that it imports, with exactly its declarations. Its imports are
  worked out exactly. The shared ones come first, and only their code is marked extra.
- A private name is listed if, and only if, the plan parts the code that mentions it or its counterparts,
  such as an interface's method and those that satisfy it. Exactly the other packages with such code are
  named after "for".
- Each field that becomes public gets a warning. If the plan has a `main`, so does all start-up code in
  the packages that it doesn't import, directly or through others.
- No unpinned code could move to a higher package without breaking a bond or the order of imports, leaving
  a private name that it shares, or parting start-up code from a variable that it has joined. That
  "higher" means listed later is only tested.

**These are checked on every run,** by checks that are proved to be enough. If the search broke one, the
program would crash and print no plan.
- Each declaration has one package, bound ones stay together, and every pin that wins is honored.
- Imports never form a circle, nothing imports `main`, and shared packages import only each other.
- A refusal's chains are real, and no division could have honored the pins.
- Start-up code gets a warning for each other package with a named variable that it leads to.
- Nothing that a shared package needs is marked extra.
- The references to cut are enough, and no fewer would do.

**The rest is only tested,** mostly on random packages and against a slow model. That includes these:
- Few names are exposed. On small packages, a search of every division never does better with two parts,
  and does better in at most 1% of cases with three or four.
- Pins with no conflict get a plan and not a crash, and packages of 50,000 declarations take seconds.
- Plans can be carried out. The tests carry out over 750, including net/http's, and Go's type checker has
  to accept the results. Those aren't run, so nothing checks the order of start-up, or what reflection sees.
- Start-up code joins its variables where it can, no warning is made up, all code that isn't needed is
  marked extra, and cuts are listed whenever they'd help.
- The printed text is right. The proofs say which declarations, names and warnings get a line, but not
  what its words are, or that the other lines are there.
- The right files are read, bad arguments are refused, and the exit codes are as above.
