// Where a trail went wrong.
import ./game { Trail }
import ./hint { hint_for, lost_is_for_good }
import ./kitchen { Kitchen, Route }
import ./solver { is_tangled }
import ./spot { Turn }

part dead_end_proof

// Turns after which a kitchen can't be won. It says which they are, so that it can't be wrongly
// applied to a trail that has changed since it was found.
pub type DeadEnd { start: Kitchen, turns: List<Turn> }
  claim not @start.after(@turns).can_be_won()

// The fewest of these turns after which the solver is sure that the game is lost. That's no turns
// at all if it never could be won.
pub fn find(start: Kitchen, turns: [Turn]) -> DeadEnd? {
  claim if result is none and start.allows(turns) { has_hope(start.after(turns)) }
  claim if result is some(found) {
    identical(found.start, start)
      and found.turns.is_prefix_of(turns)
      and (found.turns.is_empty() or has_hope(start.after(turns[..found.turns.size - 1])))
  }

  trail = try Trail.of(start, turns)
  prove if trail.kitchen().verdict() == :won {
    trail.kitchen().is_won_by(Route { turns: [] }.turns)
  }

  first_lost = match try hint_for(trail) {
    :undo(back) | :undo_at_least(back) => turns.size - back + 1
    :hopeless => 0
    :turn(_, _) | :unsure => return none
  }

  prove not trail.at(first_lost).can_be_won()
  DeadEnd { start, turns: turns[..first_lost] }
}

// It can be won, or the solver can't tell.
spec fn has_hope(kitchen: Kitchen) -> Bool { kitchen.can_be_won() or is_tangled(kitchen) }

pub fn DeadEnd.is_on(self, trail: Trail) -> Bool {
  @start == trail.start and @turns.size <= trail.turns.size and @turns == trail.turns[..@turns.size]
}

// This mark is crossed out, and so is every later one. A player isn't blamed for a kitchen that
// never could be won.
pub fn DeadEnd.first_crossed(self, trail: Trail) -> Int? {
  claim if result is some(first) { 1 <= first <= trail.turns.size }

  // No mark is crossed out where the game can still be won.
  claim if result is some(first) {
    every mark in first..=trail.turns.size { not trail.at(mark).can_be_won() }
  }

  if @turns.is_empty() or not @is_on(trail) { return none }
  proof lost_is_for_good(trail, @turns.size, trail.turns.size)
  @turns.size
}

// How many turns back the latest mark that isn't crossed out is, if the present one is. It's only
// where there's a way back that the player is warned.
pub fn DeadEnd.turns_back(self, trail: Trail) -> Int? {
  spec first = @first_crossed(trail)
  claim (result is not none) == (first is some(crossed) and crossed <= trail.mark)
  claim if result is some(turns) { 1 <= turns <= trail.mark and first == trail.mark - turns + 1 }

  // Nobody is warned who can still win.
  claim if trail.kitchen().can_be_won() { result is none }

  crossed = try @first_crossed(trail)
  prove identical(trail.kitchen(), trail.at(trail.mark))
  if crossed <= trail.mark { trail.mark - crossed + 1 } else { none }
}
