// Why keeping a game loses nothing. This function is never called, and is here for its claim.
part of kept

// A game that's kept as text and read again has the same trail, at the same mark and with the same
// kitchen at every mark, unless it was left at a win.
pub fn comes_back(was: Kept, move: Move, place: Place, game: Game) -> ProofOnly<Bool> {
  claim if game.trail.kitchen().verdict() != :won { result }

  kept = was.after(move, place, game.trail) else return proof_only(true)
  read = json.try_decode<Kept>(json.encode(kept)) else return proof_only(false)
  reopened = read.reopen(place, game.trail.start)
  proof_only(identical(reopened.trail, game.trail))
}
