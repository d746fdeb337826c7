// Runs the command on randomly drawn packages, and has printout.tests judge every line.
import server/scenarios { run_command }
import ../drawing
import ../main { with_tool }
import ../model
import ../printout
import ../problem { Problem }
import ../random_problems { with_sharing }

// `exposed` is none for a refusal.
data DrawnRun { problem: Problem, printed: Text, exposed: Int? }

fn write_drawn(seed: u32, size: Size) -> drawing.Drawing {
  drawn = drawing.draw(seed, size)
  for file in drawn.files {
    scenarios.write_file("drawn{seed}/{file.name}", file.contents)
  }

  drawn
}

fn run_drawn(seed: u32, size: Size, package_count: Size, shares: Bool = false) -> DrawnRun {
  (pinned, pins) = write_drawn(seed, size).pin(seed, package_count)
  run_pinned(seed, pinned, pins, shares)
}

// Runs the command on a drawn package, and checks every line that it prints.
fn run_pinned(seed: u32, pinned: Problem, pins: Str, shares: Bool) -> DrawnRun {
  problem = if shares { with_sharing(pinned, seed) } else { pinned }
  options = problem.shared.map(package => "--share {problem.packages[package]} ").join("")
  ran = run_command("{options}drawn{seed} {pins}")
  expect ran.stderr == ""
  if ran.exit_code == 0 {
    exposed = printout.check_plan(problem, ran.stdout)
    return DrawnRun { problem, printed: ran.stdout, exposed }
  }

  expect ran.exit_code == 1
  printout.check_refusal(problem, ran.stdout)
  if shares and not ran.stdout.contains("to cut\n") {
    expect ran == run_command("drawn{seed} {pins}")
  }

  DrawnRun { problem, printed: ran.stdout, exposed: none }
}

test "a drawn package is divided in two as well as it can be, or truly refused" (seed: u32)
    with scenarios {
  with_tool(() => {
    ran = run_drawn(seed, 12, 2)
    expect ran.exposed == model.least_exposure(ran.problem)
  })
}

test "a drawn package is truly divided in more, or truly refused" (seed: u32) with scenarios {
  with_tool(() => { _ = run_drawn(seed, each(12, 60), each(3, 5)) })
}

test "drawn packages reach every kind of line" with scenarios {
  with_tool(() => {
    runs = List.filled_by(400, seed => run_drawn(u32(seed), 24, 4))
    expect runs.count(ran => ran.exposed is not none) >= 200

    lines = runs.flat_map(ran => ran.printed.lines().map(line => copy line))
    expect lines.count(line => line.cut_text(", for ").1?.contains(", ") else false) >= 40
    for code in ["init", "_"] {
      warnings = lines.filter(line => line.starts_with("  check start-up: {code} "))
      expect warnings.count(line => line.contains(" may set ")) >= 10
      expect warnings.count(line => line.contains(" never runs ")) >= 10
    }

    for phrase in ["force a circle", "can import main", "its type", "one list", "const group"] {
      expect lines.any(line => line.contains(phrase))
    }
  })
}

test "one of two drawn packages is shared as well as it can be, or truly refused" (seed: u32)
    with scenarios {
  with_tool(() => {
    ran = run_drawn(seed, 12, 2, shares: true)
    expect ran.exposed == model.least_exposure(ran.problem)
  })
}

test "some of several drawn packages are truly shared, or truly refused" (seed: u32)
    with scenarios {
  with_tool(() => { _ = run_drawn(seed, each(12, 60), each(3, 5), shares: true) })
}

test "drawn packages that are shared reach every kind of answer" with scenarios {
  with_tool(() => {
    runs = List.filled_by(400, seed => run_drawn(u32(seed), 24, 4, shares: true))
    phrases = [", 0 extra.", ", extra)", "start-up", "1 reference to", "references to", "a circle"]
    for phrase in phrases { expect runs.count(ran => ran.printed.contains(phrase)) >= 10 }
  })
}

test "drawn files are pinned whole but for their exceptions, in any order" with scenarios {
  shares = each(false, true)
  with_tool(() => {
    var planned = 0, refused = 0, bad = 0
    for seed in 0..400 {
      (wanted, pins) = write_drawn(u32(seed), 12).pin_files(u32(seed))
      pinned = wanted else {
        ran = run_command("drawn{seed} {pins}")
        expect ran.exit_code == 2 and ran.stdout == ""
        bad += 1
        continue
      }

      ran = run_pinned(u32(seed), pinned, pins, shares)
      expect ran.exposed == model.least_exposure(ran.problem)
      if ran.exposed is none { refused += 1 } else { planned += 1 }
    }

    expect planned >= 40 and refused >= 40 and bad >= 40
  })
}
