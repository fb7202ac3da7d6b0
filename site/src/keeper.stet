// Saving in a browser that may refuse, and that other tabs save in too. A slot alone won't do:
// once its save has failed, it stops taking other tabs' values, and its notice isn't shown again.
import json { Json }
import storage

// `text` is what the browser wouldn't save, and `stored` is what that would have replaced.
data Unsaved { text: Text, stored: Text? }

// These are held here, by their keys, since a game's keeper goes with its screen.
var unsaved = Map<Text, Unsaved>()

live other_tabs = storage.watch("", on.outside_change: @unsaved.retain(is_latest))

// The keys whose saves have been refused since the complaint was last dismissed.
var refused_keys = Set<Text>()

pub live has_complaint = not @refused_keys.is_empty()

pub fn dismiss_complaint() { @refused_keys.clear() }

// Whether no other tab has saved there since.
fn is_latest(key: Text, held: Unsaved) -> Bool { Storage.get(:local, key) == held.stored }

// Returns none if there's nothing under `key` that can be read.
fn latest<T: Json + Owned>(key: Text) -> T? {
  if @unsaved.get(key) is some(held) and is_latest(key, held) {
    return json.try_decode<T>(held.text)
  }

  json.try_decode<T>(try Storage.get(:local, key))
}

fn write<T: Json + Copy + Owned>(key: Text, slot: storage.slot<T>, value: T) {
  slot.set(value)
  if slot.has_failed {
    @unsaved[key] = Unsaved { text: json.encode(value), stored: Storage.get(:local, key) }
    @refused_keys.add(key)
  } else {
    _ = @unsaved.swap_remove(key)
    _ = @refused_keys.swap_remove(key)
  }
}

// Has the latest value under `key`. One that the browser refused stands in this tab, until the page
// is closed or another tab saves a later one.
pub helper keeper<T: Json + Copy + Owned>(key: Text, default: T, on.outside_change) {
  pub var value: T = latest<T>(key) else default
  var stored = Storage.get(:local, key)

  live watcher = storage.watch(key, on.outside_change: catch_up())

  // A tab can miss another's save, so call this before saving anything that's made from `value`.
  pub fn catch_up() {
    if Storage.get(:local, key) == @stored { return }
    @stored = Storage.get(:local, key)
    @value = latest<T>(key) else default
    on.outside_change()
  }

  // `slot` is the one for `key`. It's the caller's, since Stet only checks that old saves still
  // open where a slot's key and type are written out.
  pub fn save(slot: storage.slot<T>, value: T) {
    write(key, slot, value)
    @value = value
    @stored = Storage.get(:local, key)
  }
}
