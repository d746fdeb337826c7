// Ways to run the real main, with the real Go code, on a simulated machine. The tests that use them
// are in command/, with a file for each subject.
import server/scenarios { CommandResult, run_command }

// Runs the scene on a machine that has the command, and an empty disk.
pub fn with_tool(scene: fn()) { scenarios.run(main, autostart: false, scene) }

// The same, with a package of these files in the folder `given`.
pub fn with_package(files: [(Str, Str)], scene: fn()) {
  with_tool(() => {
    for (name, code) in files { scenarios.write_file("given/{name}", code) }
    scene()
  })
}

// Runs the command on a package with these files, and expects this output and no complaint.
fn expect_output(files: [(Str, Str)], arguments: Str, exit_code: u8, stdout: Str) {
  with_package(files, () => {
    expect run_command("given {arguments}") == CommandResult { exit_code, stdout }
  })
}

pub fn expect_plan(files: [(Str, Str)], arguments: Str, listing: Str) {
  expect_output(files, arguments, 0, listing)
}

pub fn expect_refusal(files: [(Str, Str)], arguments: Str, explanation: Str) {
  expect_output(files, arguments, 1, explanation)
}

// How the command ends if its arguments or its source are bad.
pub fn complaint(message: Str) -> CommandResult {
  CommandResult { exit_code: 2, stderr: "untangle: {message}\n" }
}
