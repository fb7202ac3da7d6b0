import ./helpers { grid_of }

const top = Spot { x: 0, y: 0 }
const middle = Spot { x: 0, y: 1 }
const bottom = Spot { x: 0, y: 2 }

test "a piece falls one square toward the floor" {
  var grid = grid_of("u__ ___ ___")
  expect nudge(edit grid, top, :east)?.what == :fall
  expect grid == grid_of("_u_ ___ ___")
}

test "toast sticks to a cat, but a cat only stands on toast" {
  var grid = grid_of("t__ c__ X__")
  expect nudge(edit grid, middle, :north) is none
  expect nudge(edit grid, top, :south)?.what == :stick
  expect grid.at(top) == :empty and grid.at(middle) == :pair(0, 0)
}

test "a basket takes one cat, and a plate takes one slice" {
  var grid = grid_of("ct_ BP_ ct_")
  expect nudge(edit grid, top, :south)?.what == :nap
  expect nudge(edit grid, Spot { x: 1, y: 0 }, :south)?.what == :serve
  expect nudge(edit grid, bottom, :north) is none
  expect nudge(edit grid, Spot { x: 1, y: 2 }, :north) is none
}

test "anything else rests on top of a basket or a plate" {
  var grid = grid_of(each("t__ B__ ___", "u__ B__ ___", "c__ P__ ___", "u__ P__ ___"))
  expect nudge(edit grid, top, :south) is none
}

test "a falling utensil parts a pair, and the cat ends up above the toast" {
  var grid = grid_of("u__ ___ ___")
  grid.put(bottom, :pair(3, 4))
  expect nudge(edit grid, top, :south)?.what == :knock
  expect [grid.at(top), grid.at(middle), grid.at(bottom)]
    == [:loose(:utensil(0)), :loose(:cat(3)), :loose(:toast(4))]
}

test "a utensil that's already beside a pair only rests on it" {
  var grid = grid_of("u__ ___ ___")
  grid.put(middle, :pair(0, 0))
  expect nudge(edit grid, top, :south) is none
}
