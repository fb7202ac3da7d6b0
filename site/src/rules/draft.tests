import ./appraisal { appraise }
import ./helpers { Sketch, grid_of }
import ./levels
import ./model { Room, room_of }
import ./solver
import ./spot { Turn }
import ./square { Square }

test "a link carries every tile to its own square" (size: RoomSize, strokes: List<(u8, u8, Tile)>) {
  var draft = Draft(size)
  for (x, y, tile) in strokes {
    draft.paint(Spot { x: Int(x) % size, y: Int(y) % size }, tile)
  }

  grid = grid_from_code(draft.code()) else panic("the code can't be read")
  expect grid.size == size
  tiles = grid.spots().map(spot => draft.at(spot))
  for i, spot in grid.spots() { expect grid.at(spot) == tiles[i].square(tiles[..i]) }
}

test "painting a tile twice rubs it out, and a room that shrinks and grows keeps its tiles" {
  var draft = Draft(4)
  draft.paint(Spot { x: 3, y: 0 }, :cat)
  draft.paint(Spot { x: 0, y: 1 }, :plate)
  draft.paint(Spot { x: 1, y: 1 }, :toast)
  draft.paint(Spot { x: 1, y: 1 }, :toast)
  draft.size = 3
  expect draft.code() == "ooo-Poo-ooo"
  draft.size = 4
  expect draft.code() == "oooc-Pooo-oooo-oooo"
}

test "a kitchen is taken the way up that it's seen, with its pair and whoever is home" {
  var kitchen = Kitchen(grid_of("Zh_ ___ X_S"))
  for code in ["Zho-ooo-XoS", "XoZ-ooh-Soo", "SoX-ooo-ohZ", "ooS-hoo-ZoX"] {
    expect from_kitchen(kitchen).code() == code
    kitchen = kitchen.turned(:right)
  }
}

test "a kitchen that's taken from a game has nothing beyond its walls" {
  var draft = from_kitchen(Kitchen(grid_of("XXX XXX XXX")).turned(each(Turn.left, Turn.right)))
  draft.size = 5
  expect draft.code() == "XXXoo-XXXoo-XXXoo-ooooo-ooooo"
}

fn looks_of(room: Room) -> List<List<Square>> {
  room.lanes.map(lane => lane.map(square => square.unnumbered()))
}

test "a kitchen that's taken from a game plays on as the slow version of that game does" (
  sketch: Sketch,
  made: List<Turn>,
  later: List<Turn>,
) {
  var kitchen = Kitchen(sketch.grid())
  var room = room_of(kitchen.grid, :south)
  for turn in made {
    kitchen = kitchen.turned(turn)
    room = room.turned(turn)
  }

  var taken = Kitchen(from_kitchen(kitchen).grid())
  expect looks_of(room_of(taken.grid, :south)) == looks_of(room)
  for turn in later {
    taken = taken.turned(turn)
    room = room.turned(turn)
    expect looks_of(room_of(taken.grid, taken.floor)) == looks_of(room)
  }
}

test "all along a level's best route, its kitchen is judged to need the turns that are left" {
  set_time_limit(120s)
  level = levels.all[each(0..levels.all.size)]
  var kitchen = level.kitchen()
  :route(route) = solver.solve(kitchen) else panic("the level can't be won")
  for made, turn in route {
    expect appraise(from_kitchen(kitchen).grid()) == :winnable(level.par - made)
    kitchen = kitchen.turned(turn)
  }

  expect appraise(from_kitchen(kitchen).grid()) == :won_already
}
