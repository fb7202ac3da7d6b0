// What the browser remembers between visits. It's held here and not in the screens, so that a value
// that couldn't be saved still lasts until the page is closed.
import storage
import extra/undo
import ./keeper { keeper }
import ./rules/draft { Draft }
import ./rules/game { Game, Move, Trail }
import ./rules/kept { Kept, Place }
import ./rules/kitchen { Kitchen }
import ./rules/progress { Progress }

live progress_slot = storage.slot("progress", Progress(), shows_notice: false)
live scores = keeper("progress", Progress())

// Scores don't give way to another tab's later ones, but are added to them.
var unsaved_scores = Progress()

pub live progress = @scores.value.merged(@unsaved_scores)

pub fn record_win(id: Str, turns: Int) {
  @unsaved_scores.record(id, turns)
  save_scores()
}

pub fn save_scores() {
  if @unsaved_scores == Progress() { return }
  @scores.catch_up()
  @scores.save(@progress_slot, @progress)
  if not @progress_slot.has_failed { @unsaved_scores = Progress() }
}

pub helper kept_game(place: Place) {
  live key = place.storage_key()
  live slot = storage.slot(@key, Kept(place), shows_notice: false)
  live game = keeper(@key, Kept(place))

  pub fn reopen(start: Kitchen) -> Game { @game.value.reopen(place, start) }

  pub fn keep(move: Move, trail: Trail) {
    @game.catch_up()
    if @game.value.after(move, place, trail) is some(kept) { @game.save(@slot, kept) }
  }
}

live muted_slot = storage.slot("muted", false, shows_notice: false)
live muted = keeper("muted", false)

pub live is_muted = @muted.value

pub fn toggle_sound() { @muted.save(@muted_slot, not @is_muted) }

live warns_slot = storage.slot("warns", true, shows_notice: false)
live warnings = keeper("warns", true)

pub live warns = @warnings.value

pub fn set_warnings(is_on: Bool) { @warnings.save(@warns_slot, is_on) }

var draft_history = undo.History<Draft>.new()

// Whether the latest change put a game's kitchen there, so that one Undo would take it away.
pub var is_fresh_from_game = false

live draft_slot = storage.slot("draft", draft.example(), shows_notice: false)
live workshop = keeper("draft", draft.example(), on.outside_change: forget_building())

pub live built = @workshop.value
pub live can_undo_building = @draft_history.can_undo()

fn forget_building() {
  @draft_history.clear()
  @is_fresh_from_game = false
}

// These three first catch up with any save of another tab's, which they would otherwise write over.
pub fn build(make_change: fn(edit Draft)) {
  @workshop.catch_up()
  var changed = copy @built
  @draft_history.change(edit changed, make_change)
  @workshop.save(@draft_slot, changed)
  @is_fresh_from_game = false
}

// It's a step even if the workshop has this very kitchen, or Undo would take back an earlier one.
pub fn build_from_game(kitchen: Kitchen) {
  @workshop.catch_up()
  @draft_history.record(@built)
  @workshop.save(@draft_slot, draft.from_kitchen(kitchen))
  @is_fresh_from_game = true
}

pub fn undo_building() {
  @workshop.catch_up()
  var earlier = copy @built
  if @draft_history.undo(edit earlier) { @workshop.save(@draft_slot, earlier) }
  @is_fresh_from_game = false
}
