// Lets everything fall until nothing more can.
import ./grid { Grid, most_energy }
import ./laws { is_lawful }
import ./spot { Side, Spot, in_lane, largest_size }
import ./step { Event, Happening, is_at_rest, nudge, nudged, nudges_are_alike }

part gravity_proof

// What happens at one moment of a fall, and how it leaves the kitchen.
pub data Beat { events: List<Event>, after: Grid }

pub spec fn is_settled(grid: Grid, floor: Side) -> Bool {
  every spot: Spot { is_at_rest(grid, spot, floor) }
}

// Any pair that has gone from its square was knocked there, and any new one was stuck there.
pub spec fn explains_pairs(events: [Event], before: Grid, after: Grid) -> Bool {
  every spot: Spot {
    if before.at(spot) != after.at(spot) {
      (if before.at(spot) is :pair(_, _) { has_event(events, :knock, spot) })
        and (if after.at(spot) is :pair(_, _) { has_event(events, :stick, spot) })
    }
  }
}

spec fn has_event(events: [Event], what: Happening, spot: Spot) -> Bool {
  events.any(event => event.what == what and event.to == spot)
}

spec fn is_progress(events: [Event], before: Grid, after: Grid, floor: Side) -> Bool {
  if events.is_empty() {
    identical(after, before)
  } else {
    after.energy(floor) < before.energy(floor)
  }
}

pub spec fn events_of(beats: [Beat]) -> [Event] { beats.flat_map(beat => beat.events) }

pub fn settle(edit grid: Grid, floor: Side) -> List<Beat> {
  claim terminates
  claim never panics
  claim is_settled(grid, floor)
  claim if is_settled(old grid, floor) { identical(grid, old grid) }
  claim is_lawful(old grid, grid, floor)
  claim explains_pairs(events_of(result), old grid, grid)
  claim identical(grid, result.last()?.after else old grid)
  claim every beat in result { is_lawful(old grid, beat.after, floor) }
  claim grid == fallen(old grid, most_energy + 1, floor)

  var beats = List<Beat>()

  // Every beat uses up some energy, so this never runs out. It has a bound so that the proofs about
  // whole games can rely on every turn returning.
  for done in 0..most_energy + 1 {
    invariant beats.size == done and done + grid.energy(floor) <= most_energy
    invariant fallen(grid, most_energy + 1 - done, floor)
      == fallen(old grid, most_energy + 1, floor)

    events = sweep(edit grid, floor)
    if events.is_empty() { break }
    beats.push(Beat { events, after: grid })
  }

  beats
}

// Gives every piece one step.
fn sweep(edit grid: Grid, floor: Side) -> List<Event> {
  claim if result.is_empty() { is_settled(grid, floor) }
  claim if is_settled(old grid, floor) { result.is_empty() }
  claim is_progress(result, old grid, grid, floor)
  claim is_lawful(old grid, grid, floor)
  claim explains_pairs(result, old grid, grid)
  claim grid == swept(old grid, grid.size, floor)

  var events = List<Event>()
  for lane in 0..grid.size {
    invariant grid == swept(old grid, lane, floor)
    invariant if events.is_empty() {
      every spot: Spot { spot.lane(floor) >= lane or is_at_rest(grid, spot, floor) }
    }

    events.append(sweep_lane(edit grid, lane, floor))
  }

  events
}

// The lowest piece goes first, so that a stack falls together. After a collision the rest of the
// lane waits a beat, so toast never catches a cat that has only paused on its way down.
fn sweep_lane(edit grid: Grid, lane: Int, floor: Side) -> List<Event> {
  proved require 0 <= lane < grid.size
  claim result.size <= largest_size
  claim if is_settled(old grid, floor) { result.is_empty() }
  claim if result.is_empty() {
    every spot: Spot { spot.lane(floor) != lane or is_at_rest(grid, spot, floor) }
  }

  claim is_progress(result, old grid, grid, floor)
  claim is_lawful(old grid, grid, floor)
  claim explains_pairs(result, old grid, grid)
  claim grid == lane_swept(old grid, lane, 0, floor)

  var events = List<Event>()
  for height in 0..grid.size {
    invariant lane_swept(grid, lane, height, floor) == lane_swept(old grid, lane, 0, floor)

    // Either something has moved and lost energy, or everything so far was found to be at rest.
    invariant is_progress(events, old grid, grid, floor)
    invariant if events.is_empty() {
      every lower in 0..height {
        is_at_rest(grid, in_lane(lane, lower, floor, grid.size), floor)
      }
    }

    event = nudge(edit grid, in_lane(lane, height, floor, grid.size), floor) else continue
    events.push(event)
    if event.what != :fall { break }
  }

  // Every spot in the lane is one of those that were tried.
  prove every spot: Spot {
    if spot.is_inside(grid.size) {
      spot == in_lane(spot.lane(floor), spot.height(floor, grid.size), floor, grid.size)
    }
  }

  events
}
