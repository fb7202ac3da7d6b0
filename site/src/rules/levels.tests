import ./model { room_of }
import ./solver
import ./spot { Turn }

test "every level can be won in its par, and in no fewer turns" {
  level = all[each(0..all.size)]
  :route(turns) = solver.solve(level.kitchen()) else panic("{level.title} can't be won")
  expect turns.size == level.par
}

test "a separate version of the game finds the same par for every level" {
  level = all[each(0..all.size)]
  expect room_of(level.kitchen().grid, :south).fewest_turns() == level.par
}

test "every level starts just as its plan is drawn, with a home for each cat and slice" {
  level = all[each(0..all.size)]
  expect plan.read(level.plan) == level.kitchen().grid
  expect count(level, 'c') == count(level, 'B') and count(level, 't') == count(level, 'P')
}

fn count(level: Level, letter: u8) -> Int { level.plan.bytes.count(other => other == letter) }

test "no two levels have the same id, and each meal's levels are together" {
  expect Set.of(all.map(level => level.id)).size == all.size
  expect all.sorted_by(level => Int(level.meal)) == all
}

test "no level has more positions than the solver will try, so there's always a hint" {
  var found: List<Kitchen> = [all[each(0..all.size)].kitchen()]
  var seen = Set.of(found), next = 0
  while next < found.size {
    for turn in Turn.all {
      kitchen = found[next].turned(turn)
      if kitchen.verdict() == :playing and seen.add(kitchen) { found.push(kitchen) }
    }

    next += 1
  }

  expect found.size <= solver.most_positions
}

test "no id that a saved score or a bookmark may name has gone" {
  published = [
    "feet-first", "butter-side-down", "perpetual-motion", "two-of-a-kind", "soft-landing",
    "stepping-stone", "table-for-two", "piggyback", "the-scenic-route", "second-helping",
    "cutlery-drawer", "copycat", "double-booking", "toast-rack", "cat-ladder", "spoon-fed",
    "mezzanine", "herding-cats", "fridge-raid", "club-sandwich", "twin-engines", "full-house",
    "zoomies", "the-paradox",
  ]

  for id in published { expect all.any(level => level.id == id) }
}
