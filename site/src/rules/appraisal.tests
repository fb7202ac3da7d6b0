import random
import ./draft
import ./helpers { grid_of }
import ./model { room_of }

test "each fault in a kitchen is named" {
  expect appraise(grid_of("u__ ___ BPX")) == :no_guests
  expect appraise(grid_of("___ ___ ccB")) == :too_few_baskets
  expect appraise(grid_of("tt_ XX_ BBP")) == :too_few_plates
  expect appraise(grid_of("t__ ___ __P")) == :buttered_already
  expect appraise(grid_of("ct_ ___ BP_")) == :won_already
  expect appraise(grid_of("___ _B_ c__")) == :impossible
}

test "a pair needs a basket and a plate, and a full one has no room for another" {
  expect appraise(grid_of("_h_ ___ Z_P")) == :too_few_baskets
  expect appraise(grid_of("_h_ ___ B_S")) == :too_few_plates
  expect appraise(grid_of("_h_ ___ B_P")) == :impossible
  expect appraise(grid_of("___ ___ Z_S")) == :won_already
  expect appraise(grid_of("S_B _Z_ c__")) == :winnable(2)
}

test "a good kitchen is given its par" {
  expect appraise(grid_of("__B ___ c__")) == :winnable(2)
  expect appraise(draft.example().grid()) == :winnable(2)
}

test "a kitchen lacks baskets or plates just when its plan does, and then it can't be won" (
  seed: u64,
) {
  letters = "ctuBBPPXX____"
  var dice = random.new(seed)
  squares = List.filled_by(16, _ => letters[dice.below(letters.size)])
  grid = grid_of(squares.chunks(4).map(row => row.utf8_lossy()).join(" "))
  lacks_baskets = squares.count(letter => letter == 'B') < squares.count(letter => letter == 'c')
  lacks_plates = squares.count(letter => letter == 'P') < squares.count(letter => letter == 't')

  appraisal = appraise(grid)
  expect (appraisal == :too_few_baskets) == lacks_baskets
  expect (appraisal == :too_few_plates) == (lacks_plates and not lacks_baskets)

  fewest = room_of(Kitchen(grid).grid, :south).fewest_turns()
  expect appraisal.par() == if fewest == 0 { none } else { fewest }
}

test "a crowd of cats with one basket is refused, and the slow version finds no way to win" {
  grid = grid_of("ccXB u__u cX_c uXuc")
  expect appraise(grid) == :too_few_baskets
  expect room_of(Kitchen(grid).grid, :south).fewest_turns() is none
}

test remark {
  :too_few_plates => "Every slice needs a plate."
  :won_already    => "Everyone would be home before the first turn."
  :winnable(1)    => "It can be won in 1 turn."
}
