// untangle [--goroot DIR] [--share PACKAGE,PACKAGE...] FOLDER PACKAGE=NAME,NAME...
//
// Proposes how to divide the Go package in a folder among the packages that the pins name.
import cli
import grants
import io
import printf
import system
import ./pins
import ./planner
import ./report
import ./requests { refuse_bad_package_names }
import ./sharing { share }
import ./source { File, GoReader, Source }

// Proposes how to divide a Go package into smaller ones that don't import each other in a circle.
data Options {
  folder: cli.File,   // the folder that holds the package's Go files
  pins: List<Text>,   // a new package and what has to be in it, as in billing=Invoice,tax.go
  goroot: cli.File?,  // where Go is installed, if the package imports its standard library
  share: List<Text>,  // packages to hand over without the others, as in billing,money
}

Options is cli.Cli {
  folder as "FOLDER", pins as "PIN", goroot as "--goroot DIR", share as "--share PACKAGES"
}

// The ways that a run can fail. Each one holds the lines to show to the user.
type Failure = bad_input(List<Text>) | output_lost(Text)

fn read_go_files(folder: Path) -> List<File> {
  var files = List<File>()
  for name in io.list_names(folder) {
    // Go ignores names such as .#a.go, which is an editor's lock and can't be read.
    if not name.ends_with(".go") or name.starts_with(".") or name.starts_with("_") { continue }
    path: Path = "{folder}/{name}"
    if io.stat(path)?.kind != :folder { files.push(File { name, contents: io.read(path) }) }
  }

  files
}

fn read_source(options: Options) -> Source {
  files = read_go_files(options.folder.path()) catch e { fail Failure.bad_input(["{e}"]) }
  {
    match options.goroot {
      some(goroot) => GoReader.read_with_library(files, grants.readable(goroot.path()))
      none => GoReader.read(files)
    }
  } catch e {
    fail Failure.bad_input(
      e.messages.flat_map(message => message.lines().map(line => copy line.trim()))
    )
  }
}

// A file's name is the package's author's to choose, so it may hold control characters.
fn to_text(lines: [Text]) -> Text {
  lines.map(line => printf.replace_control_chars(line) + "\n").join("")
}

fn print_lines(lines: [Text]) {
  io.write_stdout(to_text(lines)) catch e { fail Failure.output_lost("{e}") }
}

// Returns the exit code.
fn run(options: Options) -> u8 {
  // It prints the whole plan or refusal for the source and the pins that it read, and nothing else.
  claim if succeeds {
    any read_source(_) returned code {
      any planner.solve(problem) returned outcome {
        problem == share(pins.from_arguments(code, options.pins), options.share) and match outcome {
          :divided(plan) =>
            result == 0 and io.printed() == to_text(report.describe_plan(plan)).bytes
          :entangled(cuts) =>
            result == 1 and io.printed() == to_text(report.explain_cuts(cuts)).bytes
          :refused(conflict) =>
            result == 1 and io.printed() == to_text(report.explain_conflict(conflict)).bytes
        }
      }
    }
  }

  code = read_source(options)
  refuse_bad_package_names(options.pins) catch e { fail Failure.bad_input([e.message()]) }
  problem = share(pins.from_arguments(code, options.pins), options.share) catch e {
    fail Failure.bad_input([e.message()])
  }

  match planner.solve(problem) {
    :divided(plan) => {
      print_lines(report.describe_plan(plan))
      0
    }
    :entangled(cuts) => {
      print_lines(report.explain_cuts(cuts))
      1
    }
    :refused(conflict) => {
      print_lines(report.explain_conflict(conflict))
      1
    }
  }
}

// Prints each line on standard error, with any control characters escaped, and returns the code.
fn complain(exit_code: u8, lines: [Text]) -> u8 {
  for line in lines { io.print_error("untangle: {system.unquoted_line(line)}") }
  exit_code
}

fn main() -> u8 {
  options = cli.read<Options>("untangle") catch e { return cli.report(e) }
  run(options) catch failure {
    match failure {
      :bad_input(lines) => complain(2, lines)
      :output_lost(reason) => complain(3, ["the output is incomplete: {reason}"])
    }
  }
}
