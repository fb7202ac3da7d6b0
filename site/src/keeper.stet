// Saving in a browser that may refuse, and that other tabs save in too. A slot alone won't do:
// once its save has failed, it stops taking other tabs' values, and its notice isn't shown again.
import json { Json }
import storage

// `stored` is what the refused save would have replaced. `text` is what this tab holds in its
// place, which is none once it has given way to another tab's save.
data Refusal { text: Text?, stored: Text?, is_dismissed: Bool = false }

// The keys whose latest save in this tab was refused. They're held here, since a game's keeper goes
// with its screen.
var refusals = Map<Text, Refusal>()

live other_tabs = storage.watch("", on.outside_change: give_way())

pub live has_notice = @refusals.any((_, refusal) => not refusal.is_dismissed)

pub fn dismiss_notice() {
  for _, edit refusal in @refusals { refusal.is_dismissed = true }
}

fn give_way() {
  for key, edit refusal in @refusals {
    if Storage.get(:local, key) != refusal.stored { refusal.text = none }
  }
}

// Returns none if there's nothing under `key` that can be read.
fn latest<T: Json + Owned>(key: Text) -> T? {
  stored = Storage.get(:local, key)
  if @refusals.get(key) is some(refusal)
      and refusal.stored == stored
      and refusal.text is some(text) {
    return json.try_decode<T>(text)
  }

  json.try_decode<T>(try stored)
}

fn write<T: Json + Copy + Owned>(key: Text, slot: storage.slot<T>, value: T) {
  slot.set(value)
  if slot.has_failed {
    @refusals[key] = Refusal { text: json.encode(value), stored: Storage.get(:local, key) }
  } else {
    _ = @refusals.swap_remove(key)
  }
}

// Has the latest value under `key`. One that the browser refused stands in this tab, until the page
// is closed or another tab saves a later one.
pub helper keeper<T: Json + Copy + Owned>(key: Text, default: T, on.outside_change) {
  pub var value: T = latest<T>(key) else default
  var stored = Storage.get(:local, key)

  live slot = storage.slot(key, default, shows_notice: false)
  live watcher = storage.watch(key, on.outside_change: catch_up())

  pub live is_refused = @refusals.has(key)

  fn catch_up() {
    if Storage.get(:local, key) == @stored { return }
    @stored = Storage.get(:local, key)
    @value = latest<T>(key) else default
    on.outside_change()
  }

  // Saves this in place of whatever is there, which suits a switch.
  pub fn set(value: T) {
    write(key, @slot, value)
    @value = value
    @stored = Storage.get(:local, key)
  }

  // Saves what `next` makes of the latest value, unless that's none. It's the latest even if this
  // tab hasn't yet heard of another's save.
  pub fn change(next: fn(T) -> T?) {
    catch_up()
    if next(@value) is some(value) { set(value) }
  }
}
