// A function's const group that uses a top-level name before it hides that name.
import server/scenarios
import ../main { expect_plan, expect_refusal }

// The first line of its const group uses the top-level `unit`, and the second the local one.
fn sizes_file() -> (Str, Str) {
  code = """
    package shop

    const unit = 512

    func Sizes() (int, int) \{
      const (
        unit = unit << iota
        double
      )
      return unit, double
    }

    func Top() \{ Sizes() }
    """
  ("a.go", code)
}

test "a local constant doesn't hide a circle through the one that it's named like" with scenarios {
  explanation = """
    The pins can't be honored, as they force a circle: low -> high -> low

    low depends on high, because
      Sizes is pinned to low
      Sizes refers to unit (a.go:7)
      unit is pinned to high

    high depends on low, because
      Top is pinned to high
      Top refers to Sizes (a.go:13)
      Sizes is pinned to low

    """
  expect_refusal([sizes_file()], "low=Sizes high=Top,unit", explanation)
}

test "a shared package gets what a local constant uses, but not what one only hides"
    with scenarios {
  steps = """
    package shop

    const step = 9

    func Steps() (int, int) \{
      const (
        step = 1 << iota
        next = step + iota
        last
      )
      return next, last
    }
    """
  listing = """
    package low
      const unit (a.go:3)
      func Sizes (a.go:5, pinned)
      func Steps (b.go:5, pinned)

    package high
      imports low
      func Top (a.go:13, pinned)
      const step (b.go:3)

    Divided the 5 declarations of shop into 2 packages.
    Shared in low: 3 declarations, 0 extra.
    0 private names must become public.

    """
  expect_plan([sizes_file(), ("b.go", steps)], "--share low low=Sizes,Steps high=Top", listing)
}

test "what a local constant uses is imported and made public, though they share a name"
    with scenarios {
  listing = """
    package low
      const unit (a.go:3, pinned)
      make public: unit (a.go:3), for high

    package high
      imports low
      func Sizes (a.go:5, pinned)
      func Top (a.go:13)

    Divided the 3 declarations of shop into 2 packages.
    1 private name must become public.

    """
  expect_plan([sizes_file()], "low=unit high=Sizes", listing)
}
