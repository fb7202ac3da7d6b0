test "a link carries every tile to its own square" (size: RoomSize, strokes: List<(u8, u8, Tile)>) {
  var draft = Draft(size)
  for (x, y, tile) in strokes {
    draft.paint(Spot { x: Int(x) % size, y: Int(y) % size }, tile)
  }

  grid = grid_from_code(draft.code()) else panic("the code can't be read")
  expect grid.size == size
  tiles = grid.spots().map(spot => draft.at(spot))
  for i, spot in grid.spots() { expect grid.at(spot) == tiles[i].square(tiles[..i]) }
}

test "painting a tile twice rubs it out, and a room that shrinks and grows keeps its tiles" {
  var draft = Draft(4)
  draft.paint(Spot { x: 3, y: 0 }, :cat)
  draft.paint(Spot { x: 0, y: 1 }, :plate)
  draft.paint(Spot { x: 1, y: 1 }, :toast)
  draft.paint(Spot { x: 1, y: 1 }, :toast)
  draft.size = 3
  expect draft.code() == "ooo-Poo-ooo"
  draft.size = 4
  expect draft.code() == "oooc-Pooo-oooo-oooo"
}
