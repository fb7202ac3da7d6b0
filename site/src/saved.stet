// What the browser remembers between visits. It's held here and not in the screens, so that a value
// that couldn't be saved still lasts until the page is closed.
import extra/undo
import ./keeper { keeper }
import ./rules/draft { Draft }
import ./rules/game { Game, Move, Trail }
import ./rules/kept { Kept, Place }
import ./rules/kitchen { Kitchen }
import ./rules/progress { Progress }
import ./rules/workbench { Workbench }
import ./storage_keys

live scores = keeper(storage_keys.scores, Progress())

// Scores don't give way to another tab's later ones, but are added to them.
var wins_to_add = Progress()

pub live progress = @scores.value.merged(@wins_to_add)

pub fn record_win(id: Str, turns: Int) {
  @wins_to_add.record(id, turns)
  save_scores()
}

pub fn save_scores() {
  if @wins_to_add == Progress() { return }
  @scores.change(latest => latest.merged(@wins_to_add))
  if not @scores.is_refused { @wins_to_add = Progress() }
}

pub helper kept_game(place: Place) {
  live game = keeper(place.storage_key(), Kept(place))

  pub fn reopen(start: Kitchen) -> Game { @game.value.reopen(place, start) }

  pub fn keep(move: Move, trail: Trail) { @game.change(latest => latest.after(move, place, trail)) }
}

live muted = keeper(storage_keys.muted, false)

pub live is_muted = @muted.value

pub fn toggle_sound() { @muted.set(not @is_muted) }

live warnings = keeper(storage_keys.warns, true)

pub live warns = @warnings.value

pub fn set_warnings(is_on: Bool) { @warnings.set(is_on) }

// This tab's changes. Opening a game's kitchen joins them only once that kitchen is changed.
var draft_history = undo.History<Draft>.new()

live bench = keeper(
  storage_keys.workbench,
  Workbench(draft.example()),
  on.outside_change: @draft_history.clear(),
)

pub live built = @bench.value.shown()
pub live is_fresh_from_game = @bench.value.set_aside is not none
pub live can_undo_building = @is_fresh_from_game or @draft_history.can_undo()

pub fn build(make_change: fn(edit Draft)) {
  @bench.change(latest => {
    var changed = copy latest.shown()
    make_change(edit changed)
    if changed == latest.shown() { return latest }
    if latest.set_aside is some(own) { @draft_history.record(own) }
    @draft_history.record(latest.shown())
    Workbench(changed)
  })
}

pub fn build_from_game(kitchen: Kitchen) { @bench.change(latest => latest.opened(kitchen)) }

pub fn undo_building() {
  @bench.change(latest => {
    var earlier = latest.own()
    if latest.set_aside is not none or @draft_history.undo(edit earlier) {
      Workbench(earlier)
    } else {
      none
    }
  })
}
