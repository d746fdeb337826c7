// Helpers that the tests share.
import ./pins { from_arguments }
import ./plan { Plan }
import ./planner
import ./problem { Problem }
import ./sharing { share }
import ./source { File, GoReader, Source }

// Reads a package of one file, a.go. The code begins on line 1.
pub fn go(code: Str) -> Source {
  GoReader.read([File { name: "a.go", contents: concat(["package shop; ", code]) }])
}

// The pins are separated by spaces.
pub fn pinned_go(code: Str, pins: Str) -> Problem {
  from_arguments(go(code), pins.words().map(word => copy word))
}

// The plan for pins that can be honored. `shared` has the values of `--share`.
pub fn plan_for(code: Str, pins: Str, shared: [Text] = []) -> Plan {
  problem = share(pinned_go(code, pins), shared)
  :divided(plan) = planner.solve(problem) else panic("the pins were refused")
  plan
}
