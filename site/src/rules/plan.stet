// A kitchen written as text, with a letter for each square and white space between the rows.
import json { Json }
import ./grid { Grid }
import ./spot { RoomSize, Spot }
import ./square { Square }

// What a kitchen can start with. There's no pair here, since only a landing makes one.
pub table Tile | letter: Char | label: Str {
  cat          | 'c'          | "Cat"
  toast        | 't'          | "Toast"
  utensil      | 'u'          | "Utensil"
  basket       | 'B'          | "Basket"
  plate        | 'P'          | "Plate"
  counter      | 'X'          | "Counter"
  empty        | '_'          | "Empty"
}

pub Tile is Json

pub fn Tile.square(self, number: Int) -> Square {
  match self {
    :cat => :loose(:cat(number))
    :toast => :loose(:toast(number))
    :utensil => :loose(:utensil(number))
    :basket => :basket(none)
    :plate => :plate(none)
    :counter => :counter
    :empty => :empty
  }
}

// Returns none unless the text is a square of known letters. The pieces of each kind are numbered
// from 0, in reading order.
pub fn read(text: Str) -> Grid? {
  rows = text.words().list()
  var grid = Grid(try RoomSize.of(rows.size))
  var seen = List<Tile>()
  for y, row in rows {
    if row.size != grid.size { return none }
    for x, letter in row.bytes {
      tile = try Tile.all.first_where(tile => tile.letter == Char(letter))
      grid.put(Spot { x, y }, tile.square(seen.count(other => other == tile)))
      seen.push(tile)
    }
  }

  grid
}
