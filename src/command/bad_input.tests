// Source and arguments that the command rejects, with exit code 2.
import server/scenarios { run_command }
import ../main { complaint, with_package }

test "a missing or broken package is refused" with scenarios {
  with_package([("a.go", "package broken\nvar a = b\n")], () => {
    expect run_command("nowhere") == complaint(`"nowhere": no such file or folder`)
    expect run_command("given") == complaint("a.go:2:9: undefined: b")
  })
}

test "a Go error of several lines is shown as several lines" with scenarios {
  with_package([("a.go", "package p\nfunc f(int) \{ f() }\n")], () => {
    expect run_command("given").stderr.lines() == [
      "untangle: a.go:2:17: not enough arguments in call to f",
      "untangle: have ()",
      "untangle: want (int)",
    ]
  })
}

test "broken source is reported before a bad package name" with scenarios {
  shop = """
    package shop

    func Charge() int \{ return surcharge }

    func Serve() int \{ return Charge() }
    """
  with_package([("a.go", shop)], () => {
    expect run_command("given my-billing=Charge web=Serve")
      == complaint("a.go:3:28: undefined: surcharge")
  })
}

const invoices = "package shop\ntype Invoice int\nvar Latest Invoice\n"

test "a bad pin is refused" with scenarios {
  with_package([("a.go", invoices)], () => {
    expect run_command("given billing")
      == complaint(`expected PACKAGE=NAME,NAME... but got "billing"`)
    expect run_command("given billing=Bill") == complaint(`nothing is declared as or at "Bill"`)
    expect run_command("given a=Invoice b=Invoice")
      == complaint("Invoice is pinned to both a and b")
    expect run_command("given billing=Invoice") == complaint(
      "pin declarations to at least two packages (the part that stays behind counts as one)"
    )
  })
}

test "a declaration can't be pinned to one package by name and another by place" with scenarios {
  shop = """
    package shop

    func Charge() int \{ return 1 }

    func Serve() int \{ return Charge() }
    """
  with_package([("a.go", shop)], () => {
    expect run_command("given billing=Charge web=Serve,a.go:3")
      == complaint("Charge is pinned to both billing and web")
  })
}

test "a package's name that Go wouldn't accept is refused" with scenarios {
  (pins, name) =
    each(("billing=Invoice my-web=Latest", "my-web"), ("func=Invoice web=Latest", "func"))
  with_package([("a.go", invoices)], () => {
    expect run_command("given {pins}")
      == complaint("Go doesn't accept \"{name}\" as a package's name")
  })
}

test "only some of the pins' packages can be shared, and never main" with scenarios {
  with_package([("a.go", invoices)], () => {
    expect run_command("--share biling given billing=Invoice shop=Latest")
      == complaint(`can't share "biling", as it isn't one of the pins' packages`)
    expect run_command("--share= given billing=Invoice shop=Latest")
      == complaint(`can't share "", as it isn't one of the pins' packages`)
    expect run_command("--share billing,shop given billing=Invoice shop=Latest")
      == complaint("can't share every package, as at least one has to stay behind")
  })

  with_package([("a.go", "package main\nfunc main() \{ pay() }\nfunc pay() \{}\n")], () => {
    expect run_command("--share main given billing=pay")
      == complaint(`can't share "main", as no package can import it`)
    expect run_command("--share billing given billing=pay").exit_code == 0
  })
}
