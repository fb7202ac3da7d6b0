// A kitchen that someone is building, and the code that carries one in a link.
import json { Json }
import ./gravity { is_settled }
import ./grid { Grid, capacity, index_of, spot_of }
import ./kitchen { Kitchen }
import ./plan { Tile, tile_for, tile_of }
import ./spot { RoomSize, Spot, largest_size, shown_at }

part draft_proof

// It keeps the tiles of the largest room, so making a room smaller by mistake loses nothing.
pub type Draft { pub size: RoomSize, tiles: List<Tile> } where tiles.size == capacity
pub Draft is Json

pub fn Draft.new(size: RoomSize) -> Draft {
  Draft { size, tiles: List.filled(capacity, Tile.empty) }
}

// A small kitchen that works, so that the workshop doesn't open on a bare room.
pub fn example() -> Draft {
  var draft = Draft(5)
  for (x, y, tile) in [
    (1, 2, Tile.cat),
    (1, 3, Tile.counter),
    (4, 2, Tile.counter),
    (3, 4, Tile.basket),
  ] {
    draft.paint(Spot { x, y }, tile)
  }

  draft
}

// The kitchen as it stands, the same way up as the player sees it. Beyond its walls it's empty.
pub fn from_kitchen(kitchen: Kitchen) -> Draft {
  claim result.size == kitchen.grid.size
  claim every spot: Spot {
    if spot.is_inside(result.size) {
      result.at(spot.as_seen(kitchen.floor, result.size)) == tile_of(kitchen.grid.at(spot))
    }
  }

  claim every spot: Spot {
    if spot.is_inside(largest_size) and not spot.is_inside(result.size) {
      result.at(spot) == :empty
    }
  }

  size = kitchen.grid.size
  tiles = List.filled_by(capacity, index => {
    seen = spot_of(index)
    spot = shown_at(seen.x, seen.y, kitchen.floor, size)
    tile_for(kitchen.grid.at(spot)) else Tile.empty
  })

  Draft { size, tiles }
}

pub fn Draft.at(self, spot: Spot) -> Tile { @tiles[index_of(spot)] }

// Painting a tile over one like it rubs it out.
pub fn Draft.paint(edit self, spot: Spot, tile: Tile) {
  require spot.is_inside(@size)
  claim @size == old @size
  claim @at(spot) == if (old self).at(spot) == tile { :empty } else { tile }
  claim every other: Spot {
    if other != spot and other.is_inside(largest_size) { @at(other) == (old self).at(other) }
  }

  @tiles[index_of(spot)] = if @at(spot) == tile { :empty } else { tile }
}

// The grid is the draft's size, and has the draft's tile in every square.
spec fn Draft.is_built_as(self, grid: Grid) -> Bool {
  grid.size == @size and every spot: Spot {
    if spot.is_inside(@size) { tile_of(grid.at(spot)) == @at(spot) }
  }
}

pub fn Draft.grid(self) -> Grid {
  claim @is_built_as(result)

  proof link_gives_back_the_kitchen(self)
  grid_from_code(@code()) else panic("a draft's code can't be read")
}

// It's a plan with no spaces, and with no underscores, which chat apps take for italics.
pub fn Draft.code(self) -> Text {
  claim result == @letter_rows().join("-").replace("_", "o")

  rows = List.filled_by(@size, y => {
    List.filled_by(@size, x => "{@at(Spot { x, y }).letter}").join("")
  })

  prove every y in 0..@size { rows[y] == @letter_row(y) } by {
    join_letters(List.filled_by(@size, x => "{@at(Spot { x, y }).letter}"), @letter_row(y))
  }

  rows.join("-").replace("_", "o")
}

pub fn grid_from_code(code: Str) -> Grid? { plan.read(code.replace("-", " ").replace("o", "_")) }

// A link that's typed by hand can spell the same kitchen with underscores or extra dashes.
pub fn usual_spelling(code: Str) -> Text {
  code.replace("-", " ").words().list().join("-").replace("_", "o")
}

pub proof fn link_gives_back_the_kitchen(draft: Draft) {
  claim grid_from_code(draft.code()) is some(grid) and draft.is_built_as(grid)

  rows_come_back(draft.letter_rows())
}

// Whoever opens the link to a game's kitchen starts with everything where the player saw it. So
// nothing drops, sticks or is parted on the way, and no ending comes or goes.
pub proof fn link_gives_back_the_game(kitchen: Kitchen) {
  spec start = Kitchen(from_kitchen(kitchen).grid())
  claim start.floor == :south and start.grid.size == kitchen.grid.size
  claim every spot: Spot {
    if spot.is_inside(kitchen.grid.size) {
      start.grid.at(spot.as_seen(kitchen.floor, kitchen.grid.size)).is_like(kitchen.grid.at(spot))
    }
  }

  claim start.verdict() == kitchen.verdict()

  if from_kitchen(kitchen).grid() returns grid {
    upright_is_settled(grid, kitchen)
    upright_ends_alike(start, kitchen)
  }
}
