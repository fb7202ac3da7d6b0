// The names under which the browser keeps things. A game's is worked out in rules/kept.stet.
import storage

pub const scores = "progress"
pub const muted = "muted"
pub const warns = "warns"
pub const workbench = "draft"

// Stet checks that old saves still open. It sees a keeper's type, but it records a key only where
// `storage.slot` itself is given a constant. So this list, which the page never runs, is what makes
// it an error to rename or drop one. Add a line for each new key.
pub helper recorded_keys() {
  live scores_slot = storage.slot(scores, "")
  live muted_slot = storage.slot(muted, "")
  live warns_slot = storage.slot(warns, "")
  live workbench_slot = storage.slot(workbench, "")
}
