// What each key should do to a game. The random runs compare the page with this, so it shares none
// of the page's code.
import ../rules/game { Game }

pub fn apply_key(edit game: Game, key: Str) {
  match key {
    "left" => _ = game.turn(:left)
    "right" => _ = game.turn(:right)
    "z" => _ = game.undo()
    "y" => if game.trail.next_turn() is some(turn) { _ = game.turn(turn) }
    "r" => _ = game.restart()
    "h" => {}
    else => panic("{key} isn't one of the game's keys")
  }
}
