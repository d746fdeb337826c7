import ./helpers { pinned_go }
import ./model
import ./random_problems { random_problem, with_sharing }
import ./sharing { share }

// The package x is shared. This gives each chain, with a bar where it's cut, as in "a b | c".
fn cuts_for(code: Str, pins: Str) -> List<Text> {
  problem = share(pinned_go(code, pins), ["x"])
  cuts = Cuts.find(problem, Needs.of(problem.code)) else return []
  names = problem.code.declarations.map(it => it.name)
  cuts.list.map(cut => {
    var words: List<Text> = [names[cut.chain.start.declaration]]
    for step in cut.chain.steps {
      if step.cause == :reference(cut.reference) { words.push("|") }
      words.push(names[step.to])
    }

    words.join(" ")
  })
}

test "there's nothing to cut unless a shared pin leads to an outside pin" {
  expect cuts_for("var a = c; var b = a + c; var c int", "x=a y=b") == []
}

test "one cut where the ways meet is better than one on each" {
  expect cuts_for("var a = c; var b = c; var c = d; var d = e + f; var e, f int", "x=a,b y=e,f")
    == ["a c | d e"]
}

test "of equally small sets, the one that leaves the most to share is taken" {
  expect cuts_for("var a = b; var b = c; var c = d; var d int", "x=a y=d") == ["a b c | d"]
}

test "a name that's used many times is one reference" {
  expect cuts_for("var a = b + b + b; var b = c + d; var c int; var d int", "x=a y=c,d")
    == ["a | b c"]
}

test "a bond isn't cut, even where that would be cheaper" {
  expect cuts_for(`type t int; func (t) m() { a(); b() }; func a() {}; func b() {}`, "x=t y=a,b")
    == ["t t.m | a", "t t.m | b"]
}

test "no cut helps if bonds alone tie the pins, whatever else could be cut" {
  expect cuts_for("var a, b, c = d, 0, 0; var d int", "x=b y=c,d") == []
}

test "cuts go by where the referring declaration is, and then by the other's name" {
  expect cuts_for("var z = c + b + B; var a = b; var c int; var b int; var B int", "x=a,z y=b,c,B")
    == ["z | B", "z | b", "z | c", "a | b"]
}

test "a chain goes the long way, rather than cross another cut" {
  code = `func a() { b(); c() }; func b() { a(); d(); f() }; func c() {}; `
    + `var d = e; var e = c; var f = g; var g = h; var h = c`
  expect cuts_for(code, "x=a y=c") == ["a | b d e c", "a | c"]
}

test "a list is rejected if it's too short or too long, whatever reasons come with it" {
  problem = share(pinned_go("var a = b; var b = c + d; var c int; var d int", "x=a y=c,d"), ["x"])
  needs = Needs.of(problem.code)
  pin_of = Map.of(problem.pins.keys(), pin => (pin.declaration, pin))
  to_c = chain_of([needs.list[0], needs.list[1]], pin_of)
  to_d = chain_of([needs.list[0], needs.list[2]], pin_of)
  expect Cuts.checked(
    problem,
    [Cut { reference: 0, chain: to_c }],
    [false, true, true, true],
    [to_d],
  ) is not none

  is_outside = List.filled_by(4, _ => each(false, true))
  last_two: List<Cut> = [Cut { reference: 1, chain: to_c }, Cut { reference: 2, chain: to_d }]
  expect Cuts.checked(problem, last_two[..1], is_outside, [to_c]) is none
  expect Cuts.checked(problem, last_two, is_outside, [to_c, to_d]) is none
  expect Cuts.checked(problem, last_two, is_outside, [to_c]) is none
}

test "a search of every set finds the same references to cut" {
  (size, package_count) = each((8, 2), (14, 3), (18, 5))
  var with_several = 0
  for seed in 0..1000 {
    problem = with_sharing(random_problem(u32(seed), package_count, size), u32(seed))
    list = Cuts.find(problem, Needs.of(problem.code))?.list else []
    expect list.map(cut => cut.reference).sorted() == (model.best_cuts(problem) else [])
    if list.size > 1 { with_several += 1 }
  }

  expect with_several >= 50
}
