// Which marks are crossed out, wherever the solver doesn't give up. These functions are never
// called, and are here for their claims.
part of dead_end

// If the kitchen can be won, every dead end is.
pub fn misses_no_dead_end(trail: Trail, mark: Int) -> ProofOnly<Bool> {
  require 0 <= mark <= trail.turns.size
  claim if trail.start.can_be_won() and not trail.at(mark).can_be_won() {
    result or any later in mark..=trail.turns.size { is_tangled(trail.at(later)) }
  }

  proof if not trail.at(mark).can_be_won() { lost_is_for_good(trail, mark, trail.turns.size) }
  prove identical(trail.at(trail.turns.size), trail.start.after(trail.turns))
  found = find(trail.start, trail.turns) else return proof_only(false)
  prove if found.turns.size > 0 { has_hope(trail.at(found.turns.size - 1)) }
  first = found.first_crossed(trail) else return proof_only(false)
  proof_only(first <= mark)
}

// If it never could be won, none is.
pub fn spares_a_hopeless_kitchen(trail: Trail) -> ProofOnly<Bool> {
  claim if not trail.start.can_be_won() {
    result or any mark in 0..=trail.turns.size { is_tangled(trail.at(mark)) }
  }

  proof if not trail.start.can_be_won() { lost_is_for_good(trail, 0, trail.turns.size) }
  found = find(trail.start, trail.turns) else return proof_only(true)
  prove if found.turns.size > 0 { has_hope(trail.at(found.turns.size - 1)) }
  first = found.first_crossed(trail)
  proof_only(first is none)
}
