// A kitchen written as text, with a letter for each square and white space between the rows.
import json { Json }
import ./grid { Grid }
import ./spot { RoomSize, Spot, largest_size }
import ./square { Piece, Square }

// What a kitchen can start with. A pair, a full basket and a full plate have no brush, since only a
// landing makes one. They come with a kitchen that's taken from a game.
pub table Tile | letter: Char | label: Str       | has_brush: Bool {
  cat          | 'c'          | "Cat"            | true
  toast        | 't'          | "Toast"          | true
  utensil      | 'u'          | "Utensil"        | true
  basket       | 'B'          | "Basket"         | true
  plate        | 'P'          | "Plate"          | true
  counter      | 'X'          | "Counter"        | true
  empty        | '_'          | "Empty"          | false
  pair         | 'h'          | "Hovering pair"  | false
  full_basket  | 'Z'          | "Cat in basket"  | false
  full_plate   | 'S'          | "Toast on plate" | false
}

pub Tile is Json

fn cats_in(tiles: [Tile]) -> Int { tiles.count(tile => tile is :cat | :pair | :full_basket) }
fn slices_in(tiles: [Tile]) -> Int { tiles.count(tile => tile is :toast | :pair | :full_plate) }
fn utensils_in(tiles: [Tile]) -> Int { tiles.count(tile => tile == :utensil) }

// Each piece is numbered after those of its kind in the earlier tiles.
pub fn Tile.square(self, earlier: [Tile]) -> Square {
  match self {
    :cat => :loose(:cat(cats_in(earlier)))
    :toast => :loose(:toast(slices_in(earlier)))
    :utensil => :loose(:utensil(utensils_in(earlier)))
    :basket => :basket(none)
    :plate => :plate(none)
    :counter => :counter
    :empty => :empty
    :pair => :pair(cats_in(earlier), slices_in(earlier))
    :full_basket => :basket(cats_in(earlier))
    :full_plate => :plate(slices_in(earlier))
  }
}

// A wall is outside the room, and has no tile.
pub table tile_for(square: Square) -> Tile? {
  :loose(:cat(_))     => :cat
  :loose(:toast(_))   => :toast
  :loose(:utensil(_)) => :utensil
  :pair(_, _)         => :pair
  :basket(none)       => :basket
  :basket(some(_))    => :full_basket
  :plate(none)        => :plate
  :plate(some(_))     => :full_plate
  :counter            => :counter
  :empty              => :empty
  :wall               => none
}

// The tile that a square would be drawn with, if there's one.
pub spec fn tile_of(square: Square) -> Tile? {
  match square {
    :loose(:cat(_)) => :cat
    :loose(:toast(_)) => :toast
    :loose(:utensil(_)) => :utensil
    :basket(none) => :basket
    :plate(none) => :plate
    :counter => :counter
    :empty => :empty
    :pair(_, _) => :pair
    :basket(some(_)) => :full_basket
    :plate(some(_)) => :full_plate
    :wall => none
  }
}

pub spec fn is_plan(rows: [[u8]]) -> Bool {
  3 <= rows.size <= largest_size and every row in rows { is_row(row, rows.size) }
}

spec fn is_row(row: [u8], size: Int) -> Bool {
  row.size == size and every letter in row {
    any tile: Tile { tile.letter == Char(letter) }
  }
}

pub spec fn draws(rows: [[u8]], grid: Grid) -> Bool {
  grid.size == rows.size and every y, row in rows { draws_row(row, y, grid) }
}

spec fn draws_row(row: [u8], y: Int, grid: Grid) -> Bool {
  every x, letter in row { tile_of(grid.at(Spot { x, y }))?.letter == Char(letter) }
}

// Returns none unless the text is a square of known letters. The pieces of each kind are numbered
// from 0, in reading order.
pub fn read(text: Str) -> Grid? {
  claim (result is not none) == is_plan(text.word_list())
  claim if result is some(grid) { draws(text.word_list(), grid) }

  // No two pieces are given the same number.
  claim if result is some(grid) {
    every piece: Piece { grid.count(piece) <= 1 }
  }

  rows = text.words().list()
  var grid = Grid(try RoomSize.of(rows.size))
  var seen = List<Tile>()
  for y, row in rows {
    // The rows so far were all valid, and are all in the grid.
    invariant every above in 0..y {
      is_row(rows[above], grid.size) and draws_row(rows[above], above, grid)
    }

    if row.size != grid.size { return none }
    for x, letter in row.bytes {
      invariant grid.size == rows.size
        and is_numbered(grid, seen)
        and seen.size <= y * largest_size + x
      invariant every above in 0..y { draws_row(rows[above], above, grid) }
      invariant draws_row(row.bytes[..x], y, grid)

      tile = try Tile.all.first_where(tile => tile.letter == Char(letter))
      grid.put(Spot { x, y }, tile.square(seen))
      seen.push(tile)
    }
  }

  grid
}

// Each piece is there at most once, and only if its number has been given out.
spec fn is_numbered(grid: Grid, seen: [Tile]) -> Bool {
  every piece: Piece {
    is_given_out = match piece {
      :cat(cat) => cat < cats_in(seen)
      :toast(toast) => toast < slices_in(seen)
      :utensil(utensil) => utensil < utensils_in(seen)
    }

    grid.count(piece) <= Int(is_given_out)
  }
}
