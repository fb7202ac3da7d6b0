import ./helpers { Sketch, grid_of, picture }
import ./square { Square }

fn settled(text: Str, floor: Side) -> Text {
  var grid = grid_of(text)
  _ = settle(edit grid, floor)
  picture(grid)
}

test "things fall toward whichever wall is the floor" {
  expect settled("___ _c_ ___", :south) == "___ ___ _c_"
  expect settled("___ _c_ ___", :east) == "___ __c ___"
  expect settled("___ _c_ ___", :north) == "_c_ ___ ___"
  expect settled("___ _c_ ___", :west) == "___ c__ ___"
}

test "toast that falls with a cat sticks only once the cat has landed" {
  expect settled("t___ c___ ____ ____", :south) == "____ ____ ____ &___"
}

test "a pair hovers where it formed, and holds up what lands on it" {
  var grid = grid_of("_t__ _c_c _X_X ____")
  _ = settle(edit grid, :south)
  _ = settle(edit grid, :west)
  expect picture(grid) == "____ _&c_ _X_X ____"
}

test "a utensil that rides down on toast parts the pair as soon as it forms" {
  expect settled("u___ t___ c___ X___", :south) == "u___ c___ t___ X___"
}

test "a stack falls together, a square at each beat" {
  var grid = grid_of("u___ c___ ____ ____")
  pictures = settle(edit grid, :south).map(beat => picture(beat.after))
  expect pictures == ["____ u___ c___ ____", "____ ____ u___ c___"]
}

// A slow model of one lane, listed from the floor up. It has no beats: each piece is dropped all
// the way before the one above it starts.
fn drop_lane(take lane: List<Square>) -> List<Square> {
  var from = 0
  while from < lane.size {
    :loose(piece) = copy lane[from] else {
      from += 1
      continue
    }

    var to = from
    while to > 0 and lane[to - 1] == :empty { to -= 1 }
    lane[from] = :empty
    match (piece, if to == 0 { Square.wall } else { copy lane[to - 1] }) {
      (:cat(cat), :basket(none)) => lane[to - 1] = :basket(cat)
      (:toast(toast), :plate(none)) => lane[to - 1] = :plate(toast)
      (:toast(toast), :loose(:cat(cat))) => lane[to - 1] = :pair(cat, toast)
      (:utensil(_), :pair(cat, toast)) if to < from => {
        lane[to - 1] = :loose(:toast(toast))
        lane[to] = :loose(:cat(cat))
        lane[to + 1] = :loose(piece)
        from = -1
      }
      else => lane[to] = :loose(piece)
    }

    from += 1
  }

  lane
}

fn lane_of(grid: Grid, lane: Int, floor: Side) -> List<Square> {
  last = grid.size - 1
  List.filled_by(grid.size, up => {
    grid.at(match floor {
      :south => Spot { x: lane, y: last - up }
      :north => Spot { x: lane, y: up }
      :east => Spot { x: last - up, y: lane }
      :west => Spot { x: up, y: lane }
    })
  })
}

test "falling together ends the same as dropping one piece at a time" (
  sketch: Sketch,
  floors: List<Side>,
) {
  var grid = sketch.grid()
  for floor in floors + Side.all {
    expected = List.filled_by(grid.size, lane => drop_lane(lane_of(grid, lane, floor)))
    _ = settle(edit grid, floor)
    expect List.filled_by(grid.size, lane => lane_of(grid, lane, floor)) == expected
  }
}
