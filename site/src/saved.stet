// What the browser remembers between visits.
import storage
import ./rules/progress { Progress }

live progress_slot = storage.slot("progress", Progress())

pub live progress = @progress_slot.value

pub fn record_win(id: Str, turns: Int) { @progress_slot.change(it => it.record(id, turns)) }

live muted_slot = storage.slot("muted", false)

pub live is_muted = @muted_slot.value

pub fn toggle_sound() { @muted_slot.set(not @is_muted) }
