// A game in progress, as it's kept between visits.
import json { Json }
import ./game { Game, Move, Run }
import ./kitchen { Kitchen }
import ./spot { Turn }

// Which kitchen a game is in.
pub type Place = level(id: Text) | homemade(code: Text)
pub Place is Json

// Each level's game is saved by itself, so that saving it can't lose another's. All the homemade
// kitchens share one key.
pub fn Place.storage_key(self) -> Text {
  match self {
    :level(id) => "game/{id}"
    :homemade(_) => "homemade-game"
  }
}

pub proof fn no_level_shares_its_key(id: Text, other: Place) {
  claim other == :level(id) or other.storage_key() != Place.level(id).storage_key()
}

pub type Kept { place: Place, turns: List<Turn> }
pub Kept is Json

pub fn Kept.new(take place: Place) -> Kept { Kept { place, turns: [] } }

// What's kept once a move has left this run, or none if that's to stay as it is. Only a turn takes
// the place of another kitchen's game.
pub fn Kept.after(self, move: Move, place: Place, run: Run) -> Kept? {
  claim (result is none) == (place != @place and move != :turn)
  claim if result is some(kept) { kept.place == place and kept.turns == run.turns }

  if move == :turn or place == @place { Kept { place, turns: run.turns } } else { none }
}

pub fn Kept.reopen(self, place: Place, start: Kitchen) -> Game {
  claim identical(result.run.start, start)

  // One kitchen's turns are never played in another.
  claim if place != @place { result.run.turns == [] }

  if place == @place { Game.resume(start, @turns) } else { Game(start) }
}

// This is never called. Its claim says that a game that's kept as text and read again is the same
// game, unless it was won.
pub fn comes_back(was: Kept, move: Move, place: Place, game: Game) -> ProofOnly<Bool> {
  claim if game.run.kitchen.verdict() != :won { result }

  kept = was.after(move, place, game.run) else return proof_only(true)
  read = json.try_decode<Kept>(json.encode(kept)) else return proof_only(false)
  reopened = read.reopen(place, game.run.start)
  proof_only(identical(reopened.run, game.run))
}
