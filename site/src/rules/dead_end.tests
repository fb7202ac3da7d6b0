import random
import ./helpers { grid_of }
import ./levels
import ./model { room_of }

fn trail_of(start: Kitchen, turns: [Turn]) -> Trail {
  Trail.of(start, turns) else panic("the game ends too soon")
}

fn first_cross(start: Kitchen, turns: [Turn]) -> Int? {
  find(start, turns)?.first_crossed(trail_of(start, turns))
}

fn is_lost(kitchen: Kitchen) -> Bool { room_of(kitchen.grid, kitchen.floor).fewest_turns() is none }

test "the crosses begin at the turn that lost the game" {
  start = levels.all[0].kitchen()
  expect first_cross(start, []) is none and first_cross(start, [:right]) is none
  expect first_cross(start, [:left]) == 1 and first_cross(start, [:right, :right, :left]) == 2
  expect first_cross(start, [:right, :left, :right]) is none
}

test "a dead end crosses out only a trail that goes through it" {
  start = levels.all[0].kitchen()
  found = find(start, [:right, :right, :left]) else panic("there's no dead end")
  expect found.first_crossed(trail_of(start, [:right, :right, :right, :left])) == 2
  expect found.first_crossed(trail_of(start, [:right])) is none
  expect found.first_crossed(trail_of(start, [:right, :left, :left])) is none
  expect found.first_crossed(trail_of(levels.all[1].kitchen(), [:right, :right])) is none
}

test "a kitchen that never could be won has no crosses, even for butter" {
  start = Kitchen(grid_of("__P t__ X__"))
  expect trail_of(start, [:right]).kitchen().verdict() == :buttered
  expect first_cross(start, [:right]) is none
}

test "in all 24 kitchens, each turn from each position is crossed out just if it's lost" {
  set_time_limit(120s)
  start = levels.all[each(0..levels.all.size)].kitchen()
  var trails: List<Trail> = [trail_of(start, [])]
  var seen = Set.of([start.position()]), next = 0
  while next < trails.size {
    for turn in Turn.all {
      trail = trail_of(start, trails[next].turns + [turn])
      expect (first_cross(start, trail.turns) is not none) == is_lost(trail.kitchen())
      if trail.kitchen().verdict() == :playing and seen.add(trail.kitchen().position()) {
        trails.push(trail)
      }
    }

    next += 1
  }
}

test "in a game of random turns, the first cross is where a separate search first fails" (
  seed: u64,
) {
  var dice = random.new(seed)
  start = levels.all[dice.below(levels.all.size)].kitchen()
  var turns = List<Turn>(), kitchen = copy start
  var first_lost: Int? = none
  while turns.size < 20 and kitchen.verdict() == :playing {
    turn = Turn.all[dice.below(2)]
    turns.push(turn)
    kitchen = kitchen.turned(turn)
    if first_lost is none and is_lost(kitchen) { first_lost = turns.size }
  }

  expect first_cross(start, turns) == first_lost
}
