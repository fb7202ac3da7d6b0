import ../rules/helpers { grid_of }

test "a kitchen is described the way up that it's shown" {
  grid = grid_of("ct_ ___ ___")
  start = "A kitchen of 3 by 3 squares."
  expect describe(grid, :south) == "{start} Row 1: cat at 1, toast at 2."
  expect describe(grid, :east) == "{start} Row 1: cat at 3. Row 2: toast at 3."
  expect describe(grid, :north) == "{start} Row 3: toast at 2, cat at 3."
  expect describe(grid, :west) == "{start} Row 2: toast at 1. Row 3: cat at 1."
}
