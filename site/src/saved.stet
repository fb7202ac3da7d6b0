// What the browser remembers between visits. It's held here and not in the screens, so that a value
// that couldn't be saved still lasts until the page is closed.
import storage
import extra/undo
import ./rules/draft { Draft }
import ./rules/game { Game, Move, Trail }
import ./rules/kept { Kept, Place }
import ./rules/kitchen { Kitchen }
import ./rules/progress { Progress }

live progress_slot = storage.slot("progress", Progress())

pub live progress = @progress_slot.value

pub fn record_win(id: Str, turns: Int) { @progress_slot.change(it => it.record(id, turns)) }

// A game's slot goes with its screen, so a game that the browser refused to save is held here, by
// its key. `stored` is the text that it would have replaced.
data Unsaved { kept: Kept, stored: Text? }

var unsaved_games = Map<Text, Unsaved>()

live other_tabs = storage.watch("", on.outside_change: @unsaved_games.retain(is_latest))

// Whether no other tab has saved a move there since.
fn is_latest(key: Text, unsaved: Unsaved) -> Bool { Storage.get(:local, key) == unsaved.stored }

pub helper kept_game(place: Place) {
  live key = place.storage_key()
  live slot = storage.slot(@key, Kept(place))

  fn latest() -> Kept {
    if @unsaved_games.get(@key) is some(unsaved) and is_latest(@key, unsaved) {
      return unsaved.kept
    }

    @slot.value
  }

  pub fn reopen(start: Kitchen) -> Game { latest().reopen(place, start) }

  pub fn keep(move: Move, trail: Trail) {
    @slot.read_again()
    kept = latest().after(move, place, trail) else return
    @slot.set(kept)
    if @slot.has_failed {
      @unsaved_games[@key] = Unsaved { kept, stored: Storage.get(:local, @key) }
    } else {
      _ = @unsaved_games.swap_remove(@key)
    }
  }
}

live muted_slot = storage.slot("muted", false)

pub live is_muted = @muted_slot.value

pub fn toggle_sound() { @muted_slot.set(not @is_muted) }

live warns_slot = storage.slot("warns", true)

pub live warns = @warns_slot.value

pub fn set_warnings(is_on: Bool) { @warns_slot.set(is_on) }

var draft_history = undo.History<Draft>.new()

// Whether the latest change put a game's kitchen there, so that one Undo would take it away.
pub var is_fresh_from_game = false

live draft_slot = storage.slot("draft", draft.example(), on.outside_change: forget_building())

pub live built = @draft_slot.value
pub live can_undo_building = @draft_history.can_undo()

fn forget_building() {
  @draft_history.clear()
  @is_fresh_from_game = false
}

// These three first catch up with any save of another tab's, which they would otherwise write over.
pub fn build(make_change: fn(edit Draft)) {
  @draft_slot.read_again()
  var changed = copy @built
  @draft_history.change(edit changed, make_change)
  @draft_slot.set(changed)
  @is_fresh_from_game = false
}

// It's a step even if the workshop has this very kitchen, or Undo would take back an earlier one.
pub fn build_from_game(kitchen: Kitchen) {
  @draft_slot.read_again()
  @draft_history.record(@built)
  @draft_slot.set(draft.from_kitchen(kitchen))
  @is_fresh_from_game = true
}

pub fn undo_building() {
  @draft_slot.read_again()
  var earlier = copy @built
  if @draft_history.undo(edit earlier) { @draft_slot.set(earlier) }
  @is_fresh_from_game = false
}
