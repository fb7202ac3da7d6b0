// The scores, games and switches that the browser keeps. The workshop's kitchen is in
// building.stet.
import ./keeper { keeper }
import ./rules/game { Game, Move, Trail }
import ./rules/kept { Kept, Place }
import ./rules/kitchen { Kitchen }
import ./rules/progress { Progress }
import ./storage_keys

live scores = keeper(storage_keys.scores, Progress())

// Scores don't give way to another tab's later ones, but are added to them.
var wins_to_add = Progress()

pub live progress = @scores.value.merged(@wins_to_add)

pub fn record_win(id: Str, turns: Int) {
  @wins_to_add.record(id, turns)
  save_scores()
}

pub fn save_scores() {
  if @wins_to_add == Progress() { return }
  @scores.change(latest => latest.merged(@wins_to_add))
  if not @scores.is_refused { @wins_to_add = Progress() }
}

pub helper kept_game(place: Place) {
  live game = keeper(place.storage_key(), Kept(place))

  pub fn reopen(start: Kitchen) -> Game { @game.value.reopen(place, start) }

  pub fn keep(move: Move, trail: Trail) { @game.change(latest => latest.after(move, place, trail)) }
}

live muted = keeper(storage_keys.muted, false)

pub live is_muted = @muted.value

pub fn toggle_sound() { @muted.set(not @is_muted) }

live warnings = keeper(storage_keys.warns, true)

pub live warns = @warnings.value

pub fn set_warnings(is_on: Bool) { @warnings.set(is_on) }
