// A game in progress, as it's kept between visits.
import json { Json }
import ./game { Game, Move, Trail }
import ./kitchen { Kitchen }
import ./spot { Turn }

part kept_proof

// Which kitchen a game is in.
pub type Place = level(id: Text) | homemade(code: Text)
pub Place is Json

// Each level's game is saved by itself, so that saving it can't lose another's. All the homemade
// kitchens share one key.
pub fn Place.storage_key(self) -> Text {
  match self {
    :level(id) => "game/{id}"
    :homemade(_) => "homemade-game"
  }
}

pub proof fn no_level_shares_its_key(id: Text, other: Place) {
  claim other == :level(id) or other.storage_key() != Place.level(id).storage_key()
}

// `turns` lead to the present mark. A game that was kept before there were trails has none ahead.
pub type Kept { place: Place, turns: List<Turn>, ahead: List<Turn> = [] }
pub Kept is Json

pub fn Kept.new(take place: Place) -> Kept { Kept { place, turns: [], ahead: [] } }

// What's kept once a move has left this trail, or none if that's to stay as it is. Only a turn
// takes the place of another kitchen's game.
pub fn Kept.after(self, move: Move, place: Place, trail: Trail) -> Kept? {
  claim (result is none) == (place != @place and move != :turn)
  claim if result is some(kept) {
    kept.place == place and kept.turns + kept.ahead == trail.turns and kept.turns.size == trail.mark
  }

  if move != :turn and place != @place { return none }
  Kept { place, turns: trail.made(), ahead: trail.ahead() }
}

pub fn Kept.reopen(self, place: Place, start: Kitchen) -> Game {
  claim identical(result.trail.start, start)

  // One kitchen's turns are never played in another.
  claim if place != @place { result.trail.turns == [] }

  if place == @place { Game.resume(start, @turns, @ahead) } else { Game(start) }
}
