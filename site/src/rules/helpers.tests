import random
import ./grid { Grid }
import ./plan
import ./spot { RoomSize, Spot }
import ./square { Square }

pub fn grid_of(text: Str) -> Grid { plan.read(text) else panic("that isn't a plan") }

// The grid in a plan's letters.
pub fn picture(grid: Grid) -> Text {
  rows = List.filled_by(grid.size, y => {
    List.filled_by(grid.size, x => letter(grid.at(Spot { x, y }))).join("")
  })

  rows.join(" ")
}

table letter(square: Square) -> Text {
  :loose(:cat(_))     => "c"
  :loose(:toast(_))   => "t"
  :loose(:utensil(_)) => "u"
  :pair(_, _)         => "h"
  :basket(none)       => "B"
  :basket(some(_))    => "Z"
  :plate(none)        => "P"
  :plate(some(_))     => "S"
  :counter or :wall   => "X"
  :empty              => "_"
}

// A kitchen for a test to generate. It's drawn from a seed so that it's always busy enough for
// pairs to form and part.
pub data Sketch { size: RoomSize, seed: u64 }

pub fn Sketch.text(self) -> Text {
  letters = "cccttttuuBPXX_______________"
  var dice = random.new(@seed), text = ""
  for _ in 0..@size {
    for _ in 0..@size { text.push(letters[dice.below(letters.size)]) }
    text.add(" ")
  }

  text
}

pub fn Sketch.grid(self) -> Grid { grid_of(@text()) }
