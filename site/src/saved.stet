// What the browser remembers between visits.
import storage
import ./rules/progress { Progress }

live progress_slot = storage.slot("progress", Progress())

pub live progress = @progress_slot.value

pub fn record_win(id: Str, turns: Int) { @progress_slot.change(it => it.record(id, turns)) }
