// Finds the shortest way to win a kitchen, for hints and for the workshop.
import ./kitchen {
  Kitchen, Position, Route, positions_end_alike, positions_ignore_only_numbers,
  positions_play_alike,
}
import ./spot { Turn }

part solver_proof

// A kitchen that someone has built can have more positions than a page has time to try.
pub const most_positions = 4000

pub type Answer = route(List<Turn>) | impossible | too_tangled

type Attempt { kitchen: Kitchen, turns: List<Turn> }

// It tries shorter routes before longer ones, so the first one that wins is the shortest.
pub fn solve(start: Kitchen, limit: Int = most_positions) -> Answer {
  claim if result is :route(turns) { start.is_won_by(turns) and start.takes_at_least(turns.size) }
  claim if result == :impossible { not start.can_be_won() }
  claim if result == :too_tangled { has_more_positions_than(start, limit) }
  claim if start.verdict() == :won { result == :route([]) }
  claim terminates

  match start.verdict() {
    :won => return :route([])
    :buttered => return :impossible
    :playing => {}
  }

  var seen = Set<Position>(), next = 0
  var attempts: List<Attempt> = [Attempt { kitchen: start, turns: [] }]
  seen.add(start.position())
  while next < attempts.size {
    invariant is_search(start, attempts, next)
    invariant lists_once(attempts, seen)
    decreases limit - next + 1

    if attempts.size > limit {
      proof listed_are_different(attempts, seen)
      return :too_tangled
    }

    spec depth = attempts[next].turns.size
    spec known = attempts
    proof none_is_won_within(start, attempts, next, depth)
    for tried, turn in Turn.all {
      invariant is_search(start, attempts, next) and known.is_prefix_of(attempts)
      invariant lists_once(attempts, seen)
      invariant every earlier in Turn.all[..tried] {
        is_followed(attempts, attempts[next], earlier)
      }

      attempt = Attempt {
        kitchen: attempts[next].kitchen.turned(turn),
        turns: attempts[next].turns + [turn],
      }

      spec reached = attempt.kitchen
      match attempt.kitchen.verdict() {
        :won => return :route(attempt.turns)
        :playing if seen.add(attempt.kitchen.position()) => attempts.push(attempt)
        else => {}
      }

      prove if reached.verdict() == :playing { has_reached(attempts, reached, depth + 1) }
    }

    next += 1
  }

  prove every route: Route { not start.is_won_by(route.turns) } by {
    none_is_won_within(start, attempts, next, route.turns.size)
  }

  :impossible
}

pub spec fn is_tangled(kitchen: Kitchen) -> Bool {
  has_more_positions_than(kitchen, most_positions)
}

// Whether play can lead to more than this many unfinished kitchens, any two of which differ in more
// than which piece is which.
spec fn has_more_positions_than(start: Kitchen, limit: Int) -> Bool {
  any attempts: List<Attempt> {
    attempts.size > limit
      and are_different(attempts)
      and every attempt in attempts { is_real(start, attempt) }
  }
}

spec fn is_real(start: Kitchen, attempt: Attempt) -> Bool {
  identical(attempt.kitchen, start.after(attempt.turns))
    and start.allows(attempt.turns)
    and attempt.kitchen.verdict() == :playing
}

spec fn are_different(attempts: [Attempt]) -> Bool {
  every later in 0..attempts.size {
    every earlier in 0..later {
      not attempts[earlier].kitchen.is_like(attempts[later].kitchen)
    }
  }
}
