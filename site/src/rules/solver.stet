// Finds the shortest way to win a kitchen, for hints and for the workshop.
import ./kitchen { Kitchen }
import ./spot { Turn }

// A kitchen that someone has built can have more positions than a page has time to try.
pub const most_positions = 4000

pub type Answer = route(List<Turn>) | impossible | too_tangled

type Attempt { kitchen: Kitchen, turns: List<Turn> }

// It tries shorter routes before longer ones, so the first one that wins is the shortest.
pub fn solve(start: Kitchen, limit: Int = most_positions) -> Answer {
  claim if result is :route(turns) { start.after(turns).verdict() == :won }

  match start.verdict() {
    :won => return :route([])
    :buttered => return :impossible
    :playing => {}
  }

  var seen = Set<Kitchen>(), next = 0
  var attempts: List<Attempt> = [Attempt { kitchen: start, turns: [] }]
  seen.add(start)
  while next < attempts.size {
    invariant every attempt in attempts { identical(attempt.kitchen, start.after(attempt.turns)) }

    if attempts.size > limit { return :too_tangled }
    for turn in Turn.all {
      attempt = Attempt {
        kitchen: attempts[next].kitchen.turned(turn),
        turns: attempts[next].turns + [turn],
      }

      match attempt.kitchen.verdict() {
        :won => return :route(attempt.turns)
        :playing if seen.add(attempt.kitchen) => attempts.push(attempt)
        else => {}
      }
    }

    next += 1
  }

  :impossible
}
