import ./helpers { Sketch, grid_of, picture }
import ./model { drop_lane, lane_of }
import ./square { Square }

fn settled(text: Str, floor: Side) -> Text {
  var grid = grid_of(text)
  _ = settle(edit grid, floor)
  picture(grid)
}

test "things fall toward whichever wall is the floor" {
  expect settled("___ _c_ ___", :south) == "___ ___ _c_"
  expect settled("___ _c_ ___", :east) == "___ __c ___"
  expect settled("___ _c_ ___", :north) == "_c_ ___ ___"
  expect settled("___ _c_ ___", :west) == "___ c__ ___"
}

test "toast that falls with a cat sticks only once the cat has landed" {
  expect settled("t___ c___ ____ ____", :south) == "____ ____ ____ h___"
}

test "a pair hovers where it formed, and holds up what lands on it" {
  var grid = grid_of("_t__ _c_c _X_X ____")
  _ = settle(edit grid, :south)
  _ = settle(edit grid, :west)
  expect picture(grid) == "____ _hc_ _X_X ____"
}

test "a utensil that rides down on toast parts the pair as soon as it forms" {
  expect settled("u___ t___ c___ X___", :south) == "u___ c___ t___ X___"
}

test "a stack falls together, a square at each beat" {
  var grid = grid_of("u___ c___ ____ ____")
  pictures = settle(edit grid, :south).map(beat => picture(beat.after))
  expect pictures == ["____ u___ c___ ____", "____ ____ u___ c___"]
}

test "falling together ends the same as dropping one piece at a time" (
  sketch: Sketch,
  floors: List<Side>,
) {
  var grid = sketch.grid()
  for floor in floors + Side.all {
    expected = List.filled_by(grid.size, lane => drop_lane(lane_of(grid, lane, floor)))
    _ = settle(edit grid, floor)
    expect List.filled_by(grid.size, lane => lane_of(grid, lane, floor)) == expected
  }
}

// The number's digits in base 8 say what's in each square, from the floor up.
fn lane_numbered(number: Int, size: Int) -> List<Square> {
  List.filled_by(size, up => {
    kinds: List<Square> = [
      :empty, :counter, :basket(none), :plate(none), :pair(up, up),
      :loose(:cat(up)), :loose(:toast(up)), :loose(:utensil(up)),
    ]

    kinds[number / 8.pow(up) % 8]
  })
}

test "every lane that the largest room can have ends as the slow model says" {
  set_time_limit(120s)
  size = largest_size
  for first in 0..8.pow(size) by size {
    lanes = List.filled_by(size, x => lane_numbered(first + x, size))
    var grid = Grid(size)
    for spot in grid.spots() { grid.put(spot, lanes[spot.x][size - 1 - spot.y]) }
    _ = settle(edit grid, :south)
    for x, lane in lanes { expect lane_of(grid, x, :south) == drop_lane(lane) }
  }
}
