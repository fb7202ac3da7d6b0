import ./draft
import ./helpers { grid_of }

test "each fault in a kitchen is named" {
  expect appraise(grid_of("u__ ___ BPX")) == :no_guests
  expect appraise(grid_of("___ ___ ccB")) == :too_few_baskets
  expect appraise(grid_of("tt_ XX_ BBP")) == :too_few_plates
  expect appraise(grid_of("t__ ___ __P")) == :buttered_already
  expect appraise(grid_of("ct_ ___ BP_")) == :won_already
  expect appraise(grid_of("___ _B_ c__")) == :impossible
}

test "a good kitchen is given its par" {
  expect appraise(grid_of("__B ___ c__")) == :winnable(2)
  expect appraise(draft.example().grid()) == :winnable(2)
}
