// What a fall may do to a grid, from one step up to a whole turn. These are only for claims.
import ./grid { Grid }
import ./spot { Side, Spot, in_lane }
import ./square { Piece }

pub spec fn has_same_pieces(before: Grid, after: Grid) -> Bool {
  after.size == before.size
    and after.cat_count() == before.cat_count()
    and after.slice_count() == before.slice_count()
    and every piece: Piece { after.count(piece) == before.count(piece) }
}

// Counters, baskets and plates stay put, and a cat or a slice that's home stays there.
pub spec fn keeps_fixtures(before: Grid, after: Grid) -> Bool {
  every spot: Spot { before.at(spot).may_become(after.at(spot)) }
}

// Each lane ends with the pieces that it began with.
pub spec fn keeps_lanes(before: Grid, after: Grid, floor: Side) -> Bool {
  every lane: Int { has_same_below(before, after, lane, before.size, floor) }
}

// No piece gets past a counter, a basket or a plate, whichever way it's going.
pub spec fn passes_no_fixture(before: Grid, after: Grid, floor: Side) -> Bool {
  every lane in 0..before.size {
    every height in 0..before.size {
      if before.at(in_lane(lane, height, floor, before.size)).is_fixed() {
        has_same_below(before, after, lane, height, floor)
      }
    }
  }
}

// A pair is a platform. Nothing gets past one, unless there's a utensil above it to part it.
pub spec fn passes_no_pair(before: Grid, after: Grid, floor: Side) -> Bool {
  every spot: Spot {
    if before.at(spot) is :pair(_, _) and not has_utensil_from(before, spot, floor) {
      has_same_below(before, after, spot.lane(floor), spot.height(floor, before.size), floor)
    }
  }
}

spec fn has_same_below(before: Grid, after: Grid, lane: Int, height: Int, floor: Side) -> Bool {
  every piece: Piece {
    after.count_below(piece, lane, height, floor) == before.count_below(piece, lane, height, floor)
  }
}

// A pair keeps its square unless there's a utensil somewhere above it.
pub spec fn spares_pairs(before: Grid, after: Grid, floor: Side) -> Bool {
  every spot: Spot {
    if before.at(spot) is :pair(_, _) and after.at(spot) != before.at(spot) {
      has_utensil_from(before, spot, floor)
    }
  }
}

// No utensil ends up higher than it began, so none can get above a pair that had none.
spec fn lifts_no_utensil(before: Grid, after: Grid, floor: Side) -> Bool {
  every spot: Spot {
    if after.at(spot) is :loose(:utensil(_)) { has_utensil_from(before, spot, floor) }
  }
}

// Whether there's a utensil at the spot, or higher up its lane.
spec fn has_utensil_from(grid: Grid, spot: Spot, floor: Side) -> Bool {
  any other: Spot {
    grid.at(other) is :loose(:utensil(_))
      and other.lane(floor) == spot.lane(floor)
      and other.height(floor, grid.size) >= spot.height(floor, grid.size)
  }
}

// All of those together. Two lawful falls in a row make a third.
pub spec fn is_lawful(before: Grid, after: Grid, floor: Side) -> Bool {
  has_same_pieces(before, after)
    and keeps_fixtures(before, after)
    and keeps_lanes(before, after, floor)
    and passes_no_fixture(before, after, floor)
    and spares_pairs(before, after, floor)
    and passes_no_pair(before, after, floor)
    and lifts_no_utensil(before, after, floor)
}
