// A model of one thing that's kept by a browser with two tabs. A tab's refused value stands in that
// tab, until it's reloaded or any tab saves another.
pub data Shelf<T> { stored: T, refused: List<T?> = [none, none], is_full: Bool = false }

pub fn Shelf.seen_by<T: Copy>(self, tab: Int) -> T { @refused[tab] else @stored }

// Even a full browser takes what it has already.
pub fn Shelf.save<T: Copy + Equal + Owned>(edit self, tab: Int, value: T) {
  if value == @stored {
    @refused[tab] = none
  } else if @is_full {
    @refused[tab] = value
  } else {
    @stored = value
    @refused = [none, none]
  }
}
