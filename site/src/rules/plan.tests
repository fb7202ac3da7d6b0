test "a plan is read row by row, and each kind of piece is numbered by itself" {
  grid = read("ct_ Xuc BP_") else panic("the plan wasn't read")
  expect grid.size == 3
  expect grid.spots().map(spot => grid.at(spot)) == [
    :loose(:cat(0)), :loose(:toast(0)), :empty,
    :counter, :loose(:utensil(0)), :loose(:cat(1)),
    :basket(none), :plate(none), :empty,
  ]
  expect grid.at(Spot { x: 3, y: 0 }) == :wall and grid.at(Spot { x: 0, y: -1 }) == :wall
}

test "a piece in a pair, a basket or a plate is numbered along with the loose ones" {
  grid = read("chZ Stu hct") else panic("the plan wasn't read")
  expect grid.spots().map(spot => grid.at(spot)) == [
    :loose(:cat(0)), :pair(1, 0), :basket(2),
    :plate(1), :loose(:toast(2)), :loose(:utensil(0)),
    :pair(3, 3), :loose(:cat(4)), :loose(:toast(4)),
  ]
}

test "text that isn't a square of known letters is refused" {
  expect read(each("", "__ __", "___ ___", "___ __ ___", "___ ____ ___")) is none
  expect read(each("___ _?_ ___", "___ é_ ___")) is none
}

test "a room is at most eight squares wide" {
  expect read("________ ".repeat(8))?.size == 8
  expect read("_________ ".repeat(9)) is none
}
