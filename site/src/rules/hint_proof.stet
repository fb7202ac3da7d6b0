// How the wins from one kitchen are related to the wins from the next.
part of hint

// Making a turn and then some more is the same as making them all.
proof fn first_then_rest(kitchen: Kitchen, first: Turn, rest: [Turn]) {
  claim identical(kitchen.after([first] + rest), kitchen.turned(first).after(rest))
  claim kitchen.allows([first] + rest)
    == (kitchen.verdict() == :playing and kitchen.turned(first).allows(rest))

  if not rest.is_empty() { first_then_rest(kitchen, first, rest[..rest.size - 1]) }
}

proof fn first_turn_gets_nearer(kitchen: Kitchen, turns: [Turn]) {
  require kitchen.is_won_by(turns) and kitchen.takes_at_least(turns.size)
  claim if turns.first() is some(first) { kitchen.turned(first).has_par(turns.size - 1) }

  if turns.first() is some(first) {
    first_then_rest(kitchen, first, turns[1..])
    prove every rest: Route {
      if kitchen.turned(first).is_won_by(rest.turns) { rest.turns.size >= turns.size - 1 }
    } by {
      first_then_rest(kitchen, first, rest.turns)
      spec whole = Route { turns: [first] + rest.turns }
      prove kitchen.is_won_by(whole.turns)
    }
  }
}

pub proof fn lost_is_for_good(trail: Trail, from: Int, to: Int) {
  require 0 <= from <= to <= trail.turns.size and not trail.at(from).can_be_won()
  claim every later in from..=to { not trail.at(later).can_be_won() }

  if from < to {
    lost_is_for_good(trail, from, to - 1)
    prove identical(trail.at(to), trail.at(to - 1).turned(trail.turns[to - 1]))
    prove identical(trail.kitchens[to - 1], trail.at(to - 1))
    prove every rest: Route { not trail.at(to).is_won_by(rest.turns) } by {
      first_then_rest(trail.at(to - 1), trail.turns[to - 1], rest.turns)
    }
  }
}
