// What the browser remembers between visits. It's held here and not in the screens, so that a value
// that couldn't be saved still lasts until the page is closed.
import storage
import extra/undo
import ./keeper { keeper }
import ./rules/draft { Draft }
import ./rules/game { Game, Move, Trail }
import ./rules/kept { Kept, Place }
import ./rules/kitchen { Kitchen }
import ./rules/progress { Progress }
import ./rules/workbench { Workbench }

live progress_slot = storage.slot("progress", Progress(), shows_notice: false)
live scores = keeper("progress", Progress())

// Scores don't give way to another tab's later ones, but are added to them.
var unsaved_scores = Progress()

pub live progress = @scores.value.merged(@unsaved_scores)

pub fn record_win(id: Str, turns: Int) {
  @unsaved_scores.record(id, turns)
  save_scores()
}

pub fn save_scores() {
  if @unsaved_scores == Progress() { return }
  @scores.catch_up()
  @scores.save(@progress_slot, @progress)
  if not @progress_slot.has_failed { @unsaved_scores = Progress() }
}

pub helper kept_game(place: Place) {
  live key = place.storage_key()
  live slot = storage.slot(@key, Kept(place), shows_notice: false)
  live game = keeper(@key, Kept(place))

  pub fn reopen(start: Kitchen) -> Game { @game.value.reopen(place, start) }

  pub fn keep(move: Move, trail: Trail) {
    @game.catch_up()
    if @game.value.after(move, place, trail) is some(kept) { @game.save(@slot, kept) }
  }
}

live muted_slot = storage.slot("muted", false, shows_notice: false)
live muted = keeper("muted", false)

pub live is_muted = @muted.value

pub fn toggle_sound() { @muted.save(@muted_slot, not @is_muted) }

live warns_slot = storage.slot("warns", true, shows_notice: false)
live warnings = keeper("warns", true)

pub live warns = @warnings.value

pub fn set_warnings(is_on: Bool) { @warnings.save(@warns_slot, is_on) }

// This tab's changes. Opening a game's kitchen joins them only once that kitchen is changed.
var draft_history = undo.History<Draft>.new()

live draft_slot = storage.slot("draft", Workbench(draft.example()), shows_notice: false)
live bench = keeper("draft", Workbench(draft.example()), on.outside_change: @draft_history.clear())

pub live built = @bench.value.shown()
pub live is_fresh_from_game = @bench.value.set_aside is not none
pub live can_undo_building = @is_fresh_from_game or @draft_history.can_undo()

// These three first catch up with any save of another tab's, which they would otherwise write over.
pub fn build(make_change: fn(edit Draft)) {
  @bench.catch_up()
  var changed = copy @built
  make_change(edit changed)
  var next = copy @bench.value
  if changed != @built {
    if next.set_aside is some(own) { @draft_history.record(own) }
    @draft_history.record(@built)
    next = Workbench(changed)
  }

  @bench.save(@draft_slot, next)
}

pub fn build_from_game(kitchen: Kitchen) {
  @bench.catch_up()
  @bench.save(@draft_slot, @bench.value.opened(kitchen))
}

pub fn undo_building() {
  @bench.catch_up()
  var earlier = @bench.value.own()
  if @is_fresh_from_game or @draft_history.undo(edit earlier) {
    @bench.save(@draft_slot, Workbench(earlier))
  }
}
