// The smallest thing that gravity does, which is to move one piece one step. Nothing else moves a
// piece, and only this file can make an Event.
import ./grid { Grid }
import ./laws { is_lawful, passes_no_fixture, passes_no_pair }
import ./spot { Side, Spot }
import ./square { Piece, Square }

pub type Happening = fall | stick | knock | nap | serve

// The piece at `from` did something to the square at `to`.
pub type Event { pub readonly what: Happening, pub readonly from: Spot, pub readonly to: Spot }

// Whether the piece is lying on something that will go on holding it up.
pub spec fn is_held_up(piece: Piece, below: Square) -> Bool {
  match below {
    :empty => false
    :loose(:cat(_)) | :plate(none) => piece is not :toast(_)
    :basket(none) => piece is not :cat(_)
    else => true
  }
}

pub spec fn is_at_rest(grid: Grid, spot: Spot, floor: Side) -> Bool {
  :loose(piece) = grid.at(spot) else return true
  is_held_up(piece, grid.at(spot.toward(floor)))
}

// Moves the piece at the spot, if there's a loose one and it has somewhere to go.
pub fn nudge(edit grid: Grid, spot: Spot, floor: Side) -> Event? {
  spec before = old grid
  claim (result is none) == is_at_rest(before, spot, floor)
  claim if result is none { identical(grid, before) }
  claim if result is not none { grid.energy(floor) < before.energy(floor) }
  claim is_lawful(before, grid, floor)

  // A pair forms only when its toast comes down on its cat, from the very next square.
  claim every other: Spot {
    if grid.at(other) is :pair(cat, toast) and before.at(other) != grid.at(other) {
      result == Event { what: :stick, from: spot, to: other }
        and other == spot.toward(floor)
        and before.at(spot) == :loose(:toast(toast))
        and before.at(other) == :loose(:cat(cat))
    }
  }

  // A pair keeps its square unless a utensil falls on it through an empty one.
  claim every other: Spot {
    if before.at(other) is :pair(_, _) and grid.at(other) != before.at(other) {
      result == Event { what: :knock, from: spot, to: other }
        and other == spot.toward(floor).toward(floor)
        and before.at(spot) is :loose(:utensil(_))
        and before.at(spot.toward(floor)) == :empty
    }
  }

  // Both of those happen whenever they can, and are reported only when they do.
  spec own = before.at(spot)
  spec under = before.at(spot.toward(floor))
  claim (result?.what == :stick) == (own is :loose(:toast(_)) and under is :loose(:cat(_)))
  claim (result?.what == :knock)
    == (own is :loose(:utensil(_))
      and under == :empty
      and before.at(spot.toward(floor).toward(floor)) is :pair(_, _))
  claim if result is some(event) {
    (grid.at(event.to) is :pair(_, _)) == (event.what == :stick)
      and (before.at(event.to) is :pair(_, _)) == (event.what == :knock)
  }

  // Nothing jumps. In any step but a knock, one piece goes to the very next square down.
  claim if result is some(event) and event.what != :knock {
    event.from == spot
      and event.to == spot.toward(floor)
      and grid.at(spot) == :empty
      and every other: Spot {
        other == spot or other == event.to or grid.at(other) == before.at(other)
      }
  }

  :loose(piece) = grid.at(spot) else return none
  below = spot.toward(floor)
  beyond = below.toward(floor)

  // The utensil bounces back, which leaves a square for the cat to leap into. So there's always
  // room for both halves, and the cat ends up on top, where the toast can't stick to it again.
  if (piece, grid.at(below), grid.at(beyond)) is (:utensil(_), :empty, :pair(cat, toast)) {
    grid.put(below, :loose(:cat(cat)))
    grid.put(beyond, :loose(:toast(toast)))
    prove passes_no_fixture(before, grid, floor)
    prove passes_no_pair(before, grid, floor)
    return Event { what: :knock, from: spot, to: beyond }
  }

  (what, joined) = try arrival(piece, grid.at(below))
  grid.put(spot, :empty)
  grid.put(below, joined)
  prove passes_no_fixture(before, grid, floor)
  prove passes_no_pair(before, grid, floor)
  Event { what, from: spot, to: below }
}

pub spec fn nudged(grid: Grid, spot: Spot, floor: Side) -> (Grid, Event?) {
  var after = grid
  event = nudge(edit after, spot, floor)
  (after, event)
}

// A step doesn't depend on which cat, slice or utensil is which.
pub proof fn nudges_are_alike(one: Grid, other: Grid, spot: Spot, floor: Side) {
  require one.is_like(other)
  claim nudged(one, spot, floor).0.is_like(nudged(other, spot, floor).0)
  claim nudged(one, spot, floor).1 == nudged(other, spot, floor).1

  unfold nudge
}

// What a square becomes when a piece drops into it, or none if the piece stays on top.
table arrival(piece: Piece, square: Square) -> (Happening, Square)? {
  _             | :empty            => (:fall, :loose(piece))
  :toast(toast) | :loose(:cat(cat)) => (:stick, :pair(cat, toast))
  :cat(cat)     | :basket(none)     => (:nap, :basket(cat))
  :toast(toast) | :plate(none)      => (:serve, :plate(toast))
  _             | _                 => none
}
