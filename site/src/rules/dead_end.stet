// Where a trail went wrong.
import ./game { Trail }
import ./hint { hint_for, lost_is_for_good }
import ./kitchen { Kitchen }
import ./solver { is_tangled }
import ./spot { Turn }

// Turns after which a kitchen can't be won. It says which they are, so that it can't be wrongly
// applied to a trail that has changed since it was found.
pub type DeadEnd { start: Kitchen, turns: List<Turn> }
  claim not @start.after(@turns).can_be_won()

// The fewest of these turns after which the solver is sure that the game is lost. That's no turns
// at all if it never could be won.
pub fn find(start: Kitchen, turns: [Turn]) -> DeadEnd? {
  trail = try Trail.of(start, turns)
  match try hint_for(trail) {
    :undo(back) | :undo_at_least(back) => DeadEnd { start, turns: turns[..turns.size - back + 1] }
    :hopeless => DeadEnd { start, turns: [] }
    :turn(_, _) | :unsure => none
  }
}

pub fn DeadEnd.is_on(self, trail: Trail) -> Bool {
  @start == trail.start and @turns.size <= trail.turns.size and @turns == trail.turns[..@turns.size]
}

// This mark is crossed out, and so is every later one. A player isn't blamed for a kitchen that
// never could be won.
pub fn DeadEnd.first_crossed(self, trail: Trail) -> Int? {
  claim if result is some(first) { 1 <= first <= trail.turns.size }

  // No mark is crossed out where the game can still be won.
  claim if result is some(first) {
    every mark in first..=trail.turns.size { not trail.at(mark).can_be_won() }
  }

  if @turns.is_empty() or not @is_on(trail) { return none }
  proof lost_is_for_good(trail, @turns.size, trail.turns.size)
  @turns.size
}

// How many turns back the latest mark that isn't crossed out is, if the present one is. It's only
// where there's a way back that the player is warned.
pub fn DeadEnd.way_back(self, trail: Trail) -> Int? {
  spec first = @first_crossed(trail)
  claim (result is some(_)) == (first is some(crossed) and crossed <= trail.mark)
  claim if result is some(turns) { 1 <= turns <= trail.mark and first == trail.mark - turns + 1 }

  // Nobody is warned who can still win.
  claim if trail.kitchen().can_be_won() { result is none }

  crossed = try @first_crossed(trail)
  if crossed <= trail.mark { trail.mark - crossed + 1 } else { none }
}

// These two are never called. Their claims say that wherever the solver doesn't give up, every dead
// end is crossed out, unless the kitchen never could be won, and then none is.
pub fn misses_no_dead_end(trail: Trail, mark: Int) -> ProofOnly<Bool> {
  require 0 <= mark <= trail.turns.size
  claim if trail.start.can_be_won() and not trail.at(mark).can_be_won() {
    result or any later in mark..=trail.turns.size { is_tangled(trail.at(later)) }
  }

  first = find(trail.start, trail.turns)?.first_crossed(trail) else return proof_only(false)
  proof_only(first <= mark)
}

pub fn spares_a_hopeless_kitchen(trail: Trail) -> ProofOnly<Bool> {
  claim if not trail.start.can_be_won() {
    result or any mark in 0..=trail.turns.size { is_tangled(trail.at(mark)) }
  }

  proof_only(find(trail.start, trail.turns)?.first_crossed(trail) is none)
}
