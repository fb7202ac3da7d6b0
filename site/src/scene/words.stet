// A kitchen in words, for someone who can't see it.
import ../rules/grid { Grid }
import ../rules/spot { Side, shown_at }
import ../rules/square { Square }

pub table name_of(square: Square) -> Str {
  :empty              => "empty"
  :wall               => "wall"
  :counter            => "counter"
  :loose(:cat(_))     => "cat"
  :loose(:toast(_))   => "toast"
  :loose(:utensil(_)) => "utensil"
  :pair(_, _)         => "hovering pair"
  :basket(none)       => "basket"
  :basket(some(_))    => "cat in basket"
  :plate(none)        => "plate"
  :plate(some(_))     => "toast on plate"
}

// Rows and columns are counted as the room now stands, from the top left.
pub fn describe(grid: Grid, floor: Side) -> Text {
  var text = "A kitchen of {grid.size} by {grid.size} squares."
  for row in 0..grid.size {
    things = List
      .filled_by(grid.size, column => {
        (column, grid.at(shown_at(column, row, floor, grid.size)))
      })
      .filter(((_, square)) => square != :empty)
    if things.is_empty() { continue }
    names = things.map(((column, square)) => "{name_of(square)} at {column + 1}")
    text.add(" Row {row + 1}: {names.join(", ")}.")
  }

  text
}
