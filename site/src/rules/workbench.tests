import json
import ./helpers { grid_of }

test "it reads back as it was saved, and so does a draft that was saved alone" (bench: Workbench) {
  expect json.try_decode<Workbench>(json.encode(bench)) == bench
  expect json.try_decode<Workbench>(json.encode(bench.shown())) == Workbench(bench.shown())
}

test "Undo passes over openings that weren't changed, and stops at those that were" {
  var steps = Steps.new(), bench = Workbench(Draft(3))
  for plan in ["c__ ___ ___", "___ ___ _c_"] { bench = bench.opened(Kitchen(grid_of(plan))) }
  bench = bench.changed_to(bench.shown(), edit steps)
  bench = bench.changed_to(Draft(4), edit steps)
  bench = bench.opened(Kitchen(grid_of("___ ___ __c")))
  for code in ["oooo-oooo-oooo-oooo", "ooo-ooo-oco", "ooo-ooo-ooo"] {
    expect bench.can_undo(steps)
    bench = bench.undone(edit steps) else panic("there's nothing to undo")
    expect bench.shown().code() == code and bench.set_aside is none
  }

  expect not bench.can_undo(steps) and bench.undone(edit steps) is none
}
