// What Undo puts back. These functions are never called, and are here for their claims.
part of game

// After a turn, it's the trail up to the present mark, where the turn now comes next.
pub fn undoes_a_turn(game: Game, turn: Turn) -> ProofOnly<Bool> {
  claim result

  var later = copy game
  if not later.turn(turn) { return proof_only(identical(later, game)) }
  _ = later.undo()
  proof_only(
    later.trail.made() == game.trail.made()
      and identical(later.trail.kitchen(), game.trail.kitchen())
      and later.trail.next_turn() == turn
  )
}

// After a restart, it's the whole game.
pub fn undoes_a_restart(game: Game) -> ProofOnly<Bool> {
  claim result

  var later = copy game
  _ = later.restart()
  if game.trail.mark > 0 { _ = later.undo() }
  proof_only(identical(later, game))
}
