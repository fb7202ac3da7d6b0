import random
import ./helpers { grid_of }
import ./levels
import ./model { room_of }

fn solve_plan(text: Str) -> Answer { solve(Kitchen(grid_of(text))) }

test "it finds the shortest route, and takes none that butters the floor" {
  expect solve_plan("___ ___ B_c") == :route([:left])
  expect solve_plan("__B ___ c__") == :route([:right, :right])
  expect solve_plan("__P t__ X__") == :impossible
}

test "a kitchen that's already over needs no search" {
  expect solve_plan("c__ B__ ___") == :route([])
  expect solve_plan("___ ___ t_P") == :impossible
}

test "a pair can't be won without a utensil" {
  expect solve_plan("_____ _u__X _X___ ctX__ PB___") == :route([:left, :right, :right, :left])
  expect solve_plan("_____ ____X _X___ ctX__ PB___") == :impossible
}

test "it gives up, and doesn't guess, once it has seen too many positions" {
  expect solve(Kitchen(grid_of("__B ___ c__")), limit: 2) == :too_tangled
}

test "three cats and three utensils in a small kitchen aren't too tangled" {
  start = Kitchen(grid_of("_u_uc _ccB_ _XX_u X___B _B___"))
  expect room_of(start.grid, :south).position_count(most_positions) == 1854
  :route(turns) = solve(start) else panic("there's no route")
  expect turns.size == 23 and turns[0] == :right
}

test "the limit counts each arrangement once, whichever utensil is which" {
  start = Kitchen(grid_of("u___u c___X ____u ____X _u_XB"))
  expect room_of(start.grid, :south).position_count(most_positions) == 311
  expect solve(start, limit: 311) == :impossible and solve(start, limit: 310) == :too_tangled
}

test "it gives up on a lost kitchen just when a separate count is over the limit" (seed: u64) {
  var letters = List<u8>(), dice = random.new(seed)
  letters.extend("ccttuuBBPPXXX____________")
  dice.shuffle(edit letters)
  start = Kitchen(grid_of(letters.chunks(5).map(row => row.utf8_lossy()).join(" ")))

  count = room_of(start.grid, :south).position_count(500)
  if count < 500 { expect solve(start, limit: count) != :too_tangled }
  if count > 0 { expect solve(start, limit: count - 1) != :impossible }
}

// The slow way, which tries every sequence of turns and remembers nothing.
fn can_win_within(kitchen: Kitchen, turns: Int) -> Bool {
  if kitchen.verdict() != :playing or turns == 0 { return kitchen.verdict() == :won }
  Turn.all.any(turn => can_win_within(kitchen.turned(turn), turns - 1))
}

test "its answer agrees with trying every sequence of up to six turns" (seed: u64) {
  var letters = List<u8>(), dice = random.new(seed)
  letters.extend("ctuBPXXX________")
  dice.shuffle(edit letters)
  start = Kitchen(grid_of(letters.chunks(4).map(row => row.utf8_lossy()).join(" ")))

  answer = solve(start)
  :route(turns) = answer else {
    expect answer == :impossible and not can_win_within(start, 6)
    return
  }

  expect turns.is_empty() or not can_win_within(start, min(turns.size - 1, 6))
  var kitchen = start
  for turn in turns {
    expect kitchen.verdict() == :playing
    _ = kitchen.turn(turn)
  }

  expect kitchen.verdict() == :won
}

// Few random kitchens have a long route, but a level with two squares swapped often does.
test "on altered levels it agrees with a separate search, however long the route" (seed: u64) {
  var dice = random.new(seed)
  var grid = levels.all[dice.below(levels.all.size)].kitchen().grid
  spots = grid.spots()
  (here, there) = (spots[dice.below(spots.size)], spots[dice.below(spots.size)])
  moved = copy grid.at(here)
  grid.put(here, copy grid.at(there))
  grid.put(there, moved)

  start = Kitchen(grid)
  answer = solve(start, limit: 1_000_000)
  fewest = room_of(start.grid, :south).fewest_turns()
  if answer is :route(turns) {
    expect fewest == turns.size
  } else {
    expect answer == :impossible and fewest is none
  }
}
