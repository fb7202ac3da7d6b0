// A kitchen that someone is building, and the code that carries one in a link.
import json { Json }
import ./grid { Grid }
import ./plan { Tile }
import ./spot { RoomSize, Spot, largest_size }

const capacity = largest_size * largest_size

// It keeps the tiles of the largest room, so making a room smaller by mistake loses nothing.
pub type Draft { pub size: RoomSize, tiles: List<Tile> } where tiles.size == capacity
pub Draft is Json

pub fn Draft.new(size: RoomSize) -> Draft {
  Draft { size, tiles: List.filled(capacity, Tile.empty) }
}

// A small kitchen that works, so that the workshop doesn't open on a bare room.
pub fn example() -> Draft {
  var draft = Draft(5)
  for (x, y, tile) in [
    (1, 2, Tile.cat),
    (1, 3, Tile.counter),
    (4, 2, Tile.counter),
    (3, 4, Tile.basket),
  ] {
    draft.paint(Spot { x, y }, tile)
  }

  draft
}

pub fn Draft.at(self, spot: Spot) -> Tile { @tiles[spot.y * largest_size + spot.x] }

// Painting a tile over one like it rubs it out.
pub fn Draft.paint(edit self, spot: Spot, tile: Tile) {
  require spot.is_inside(@size)

  @tiles[spot.y * largest_size + spot.x] = if @at(spot) == tile { :empty } else { tile }
}

pub fn Draft.grid(self) -> Grid {
  grid_from_code(@code()) else panic("a draft's code can't be read")
}

// It's a plan with no spaces, and with no underscores, which chat apps take for italics.
pub fn Draft.code(self) -> Text {
  rows = List.filled_by(@size, y => {
    List.filled_by(@size, x => "{@at(Spot { x, y }).letter}").join("")
  })

  rows.join("-").replace("_", "o")
}

pub fn grid_from_code(code: Str) -> Grid? { plan.read(code.replace("-", " ").replace("o", "_")) }
