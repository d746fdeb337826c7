// These tests run the real main, with the real Go code, on a simulated machine.
import server/scenarios { CommandResult, run_command }

fn with_tool(scene: fn()) {
  files = [
    ("shop/a.go", "package shop\ntype Invoice int\n"),
    ("shop/notes.txt", "not Go"),
    ("shop/folder.go/b.go", "not in the package"),
    ("broken/a.go", "package broken\nvar a = b\n"),
  ]
  scenarios.run(main, autostart: false, files: files.map(x => (x.0, x.1.bytes)), scene)
}

fn refusal(message: Str) -> CommandResult {
  CommandResult { exit_code: 2, stderr: "untangle: {message}\n" }
}

test "the declarations are listed" with scenarios {
  with_tool(() => {
    expect run_command("shop") == CommandResult { stdout: "type Invoice (a.go:2)\n" }
  })
}

test "a missing or broken package is refused" with scenarios {
  with_tool(() => {
    expect run_command("nowhere") == refusal(`"nowhere": no such file or folder`)
    expect run_command("broken") == refusal("a.go:2:9: undefined: b")
  })
}
