// Why a fall doesn't depend on which cat, slice or utensil is which. Each of gravity's loops is
// written again as a recursion, which a lemma can follow on two grids at once.
part of gravity

// The grid once its lane has been swept from this height up.
spec fn lane_swept(grid: Grid, lane: Int, height: Int, floor: Side) -> Grid {
  require 0 <= lane < largest_size and 0 <= height
  decreases largest_size - height
  claim result.size == grid.size

  if height >= grid.size { return grid }
  (after, event) = nudged(grid, in_lane(lane, height, floor, grid.size), floor)
  if event is some(last) and last.what != :fall { return after }
  lane_swept(after, lane, height + 1, floor)
}

// The grid once this many of its lanes have been swept.
spec fn swept(grid: Grid, lanes: Int, floor: Side) -> Grid {
  require 0 <= lanes <= largest_size

  if lanes == 0 {
    grid
  } else {
    lane_swept(swept(grid, lanes - 1, floor), lanes - 1, 0, floor)
  }
}

// The grid once it has come to rest, or has had this many beats.
pub spec fn fallen(grid: Grid, beats: Int, floor: Side) -> Grid {
  decreases beats

  if beats <= 0 or is_settled(grid, floor) { return grid }
  fallen(swept(grid, grid.size, floor), beats - 1, floor)
}

proof fn lanes_are_alike(one: Grid, other: Grid, lane: Int, height: Int, floor: Side) {
  require one.is_like(other) and 0 <= lane < largest_size and 0 <= height
  decreases largest_size - height
  claim lane_swept(one, lane, height, floor).is_like(lane_swept(other, lane, height, floor))

  if height < one.size {
    spot = in_lane(lane, height, floor, one.size)
    nudges_are_alike(one, other, spot, floor)
    lanes_are_alike(
      nudged(one, spot, floor).0,
      nudged(other, spot, floor).0,
      lane,
      height + 1,
      floor,
    )
  }
}

proof fn sweeps_are_alike(one: Grid, other: Grid, lanes: Int, floor: Side) {
  require one.is_like(other) and 0 <= lanes <= largest_size
  claim swept(one, lanes, floor).is_like(swept(other, lanes, floor))

  if lanes > 0 {
    sweeps_are_alike(one, other, lanes - 1, floor)
    lanes_are_alike(
      swept(one, lanes - 1, floor),
      swept(other, lanes - 1, floor),
      lanes - 1,
      0,
      floor,
    )
  }
}

pub proof fn falls_are_alike(one: Grid, other: Grid, beats: Int, floor: Side) {
  require one.is_like(other)
  decreases beats
  claim fallen(one, beats, floor).is_like(fallen(other, beats, floor))

  if beats > 0 {
    prove every spot: Spot {
      is_at_rest(one, spot, floor) == is_at_rest(other, spot, floor)
    }

    sweeps_are_alike(one, other, one.size, floor)
    falls_are_alike(swept(one, one.size, floor), swept(other, one.size, floor), beats - 1, floor)
  }
}
