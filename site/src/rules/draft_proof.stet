// Why a code can be read back, and why a game's kitchen comes through it unchanged.
part of draft

spec fn Draft.letter_row(self, y: Int) -> [u8] {
  require 0 <= y < @size
  claim result.size == @size
  claim every x, letter in result { Char(letter) == @at(Spot { x, y }).letter }
  claim is_word(result)

  range_list(0, @size).map(x => byte_for(@at(Spot { x, y })))
}

spec fn Draft.letter_rows(self) -> [[u8]] {
  claim result.size == @size
  claim every y, row in result { row == @letter_row(y) }

  range_list(0, @size).map(y => @letter_row(y))
}

spec fn byte_for(tile: Tile) -> u8 {
  claim Char(result) == tile.letter and is_letter(result)

  u8.wrap(Int(tile.letter))
}

spec fn is_letter(byte: u8) -> Bool {
  byte is 'c' | 't' | 'u' | 'B' | 'P' | 'X' | '_' | 'h' | 'Z' | 'S'
}

spec fn is_word(row: [u8]) -> Bool {
  row.size > 0 and every byte in row { is_letter(byte) }
}

proof fn join_letters(letters: [[u8]], row: [u8]) {
  require letters.size == row.size and every x, letter in letters { letter == [row[x]] }
  claim letters.join("") == row

  if row.size > 1 { join_letters(letters[..row.size - 1], row[..row.size - 1]) }
}

// The two joins differ only in their separators.
proof fn joins_match(rows: [[u8]]) {
  require every row in rows { is_word(row) }
  claim rows.join("-").size == rows.join(" ").size
  claim every at, byte in rows.join("-") {
    if byte == '-' {
      rows.join(" ")[at] == ' '
    } else {
      is_letter(byte) and rows.join(" ")[at] == byte
    }
  }

  if rows.size > 1 { joins_match(rows[..rows.size - 1]) }
}

proof fn rows_come_back(rows: [[u8]]) {
  require rows.size > 0 and every row in rows { is_word(row) }
  claim rows.join("-").replace("_", "o").replace("-", " ").replace("o", "_").word_list() == rows

  joins_match(rows)
  prove rows.join("-").replace("_", "o").replace("-", " ").replace("o", "_") == rows.join(" ")
}

// The grid is the kitchen, stood on its floor.
spec fn is_upright(grid: Grid, kitchen: Kitchen) -> Bool {
  grid.size == kitchen.grid.size and every spot: Spot {
    if spot.is_inside(grid.size) {
      grid.at(spot).is_like(kitchen.grid.at(shown_at(spot.x, spot.y, kitchen.floor, grid.size)))
        and grid.at(spot.as_seen(kitchen.floor, grid.size)).is_like(kitchen.grid.at(spot))
    }
  }
}

proof fn upright_is_settled(grid: Grid, kitchen: Kitchen) {
  require is_upright(grid, kitchen)
  claim is_settled(grid, :south)
}

proof fn upright_ends_alike(start: Kitchen, kitchen: Kitchen) {
  require start.floor == :south and is_upright(start.grid, kitchen)
  claim start.verdict() == kitchen.verdict()
}
