// Why the solver misses nothing: whatever a player could reach in so many turns, it has listed.
part of solver

spec fn lists_once(attempts: [Attempt], seen: Set<Position>) -> Bool {
  every later in 0..attempts.size {
    every earlier in 0..later {
      attempts[earlier].kitchen.position() != attempts[later].kitchen.position()
    }
  }
    and every attempt in attempts { seen.has(attempt.kitchen.position()) }
    and every position in seen {
      any attempt in attempts { attempt.kitchen.position() == position }
    }
}

proof fn listed_are_different(attempts: [Attempt], seen: Set<Position>) {
  require lists_once(attempts, seen)
  claim every later in 0..attempts.size {
    every earlier in 0..later {
      not attempts[earlier].kitchen.is_like(attempts[later].kitchen)
    }
  } by {
    positions_ignore_only_numbers(attempts[earlier].kitchen, attempts[later].kitchen)
  }
}

// The attempts are real, they're in order of length, and both turns have been tried from each one
// before `next`.
spec fn is_search(start: Kitchen, attempts: [Attempt], next: Int) -> Bool {
  0 <= next <= attempts.size
    and start.verdict() == :playing
    and has_reached(attempts, start, 0)
    and every attempt in attempts { is_real(start, attempt) }
    and every later in 0..attempts.size {
      every earlier in 0..later { attempts[earlier].turns.size <= attempts[later].turns.size }
    }
    and (next == attempts.size
      or every attempt in attempts { attempt.turns.size <= attempts[next].turns.size + 1 })
    and every index in 0..next {
      every turn: Turn { is_followed(attempts, attempts[index], turn) }
    }
}

spec fn has_reached(attempts: [Attempt], kitchen: Kitchen, within: Int) -> Bool {
  any attempt in attempts {
    attempt.kitchen.position() == kitchen.position() and attempt.turns.size <= within
  }
}

// The turn doesn't win, and if it leaves anything to play for, that's on the list.
spec fn is_followed(attempts: [Attempt], from: Attempt, turn: Turn) -> Bool {
  kitchen = from.kitchen.turned(turn)
  match kitchen.verdict() {
    :won => false
    :buttered => true
    :playing => has_reached(attempts, kitchen, from.turns.size + 1)
  }
}

proof fn none_is_won_within(start: Kitchen, attempts: [Attempt], next: Int, depth: Int) {
  require is_search(start, attempts, next)
  require next == attempts.size or depth <= attempts[next].turns.size
  claim every route: Route {
    if start.is_won_by(route.turns) { route.turns.size > depth }
  } by {
    if route.turns.size <= depth { is_covered(start, attempts, next, route.turns) }
  }
}

// Any turns that are no longer than the search has got lead to a kitchen on the list, or to butter.
proof fn is_covered(start: Kitchen, attempts: [Attempt], next: Int, turns: [Turn]) {
  require is_search(start, attempts, next) and start.allows(turns)
  require next == attempts.size or turns.size <= attempts[next].turns.size
  claim start.after(turns).verdict() != :won
  claim start.after(turns).verdict() == :buttered
    or has_reached(attempts, start.after(turns), turns.size)

  if turns.last() is some(turn) {
    earlier = turns[..turns.size - 1]
    before = start.after(earlier)
    is_covered(start, attempts, next, earlier)
    if attempts.find_where(
      attempt => attempt.kitchen.position() == before.position()
        and attempt.turns.size <= earlier.size
    ) is some(index) {
      positions_play_alike(attempts[index].kitchen, before, turn)
      positions_end_alike(attempts[index].kitchen.turned(turn), before.turned(turn))
    }
  }
}
