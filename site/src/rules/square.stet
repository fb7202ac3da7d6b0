// What one square of a kitchen can hold.

// Every piece has a number of its own, by which it can be followed from square to square.
pub type Piece = cat(Int) | toast(Int) | utensil(Int)

// A wall is anything outside the room, and the floor is whichever wall is at the bottom. Counters,
// baskets and plates are screwed in place.
pub type Square =
  | empty
  | wall
  | counter
  | loose(Piece)
  | pair(cat: Int, toast: Int)
  | basket(cat: Int?)
  | plate(toast: Int?)

// Whether they differ at most in which cat, slice or utensil they hold.
pub spec fn Square.is_like(self, other: Square) -> Bool {
  match self {
    :loose(:cat(_)) => other is :loose(:cat(_))
    :loose(:toast(_)) => other is :loose(:toast(_))
    :loose(:utensil(_)) => other is :loose(:utensil(_))
    :pair(_, _) => other is :pair(_, _)
    :basket(some(_)) => other is :basket(some(_))
    :plate(some(_)) => other is :plate(some(_))
    else => other == self
  }
}

// The square with every piece's number rubbed out.
pub fn Square.unnumbered(self) -> Square {
  match self {
    :loose(:cat(_)) => :loose(:cat(0))
    :loose(:toast(_)) => :loose(:toast(0))
    :loose(:utensil(_)) => :loose(:utensil(0))
    :pair(_, _) => :pair(0, 0)
    :basket(some(_)) => :basket(0)
    :plate(some(_)) => :plate(0)
    :empty | :wall | :counter | :basket(none) | :plate(none) => self
  }
}

pub spec fn Square.holds(self, piece: Piece) -> Bool {
  match self {
    :loose(own) => piece == own
    :pair(cat, toast) => piece == :cat(cat) or piece == :toast(toast)
    :basket(some(cat)) => piece == :cat(cat)
    :plate(some(toast)) => piece == :toast(toast)
    else => false
  }
}

pub spec fn Square.has_cat(self) -> Bool {
  claim result == any number: Int { @holds(:cat(number)) }

  self is :loose(:cat(_)) | :pair(_, _) | :basket(some(_))
}

pub spec fn Square.has_toast(self) -> Bool {
  claim result == any number: Int { @holds(:toast(number)) }

  self is :loose(:toast(_)) | :pair(_, _) | :plate(some(_))
}

// Whether it's a wall, or something that's screwed in place.
pub spec fn Square.is_fixed(self) -> Bool { self is :wall | :counter | :basket(_) | :plate(_) }

// No fixture comes, goes or changes, except that an empty basket or plate may be filled.
pub spec fn Square.may_become(self, later: Square) -> Bool {
  match self {
    :basket(none) => later is :basket(_)
    :plate(none) => later is :plate(_)
    :wall | :counter | :basket(some(_)) | :plate(some(_)) => later == self
    :empty | :loose(_) | :pair(_, _) => not later.is_fixed()
  }
}

// A score that every step of a fall lowers, which is why a fall always ends. A knock lifts the cat
// by a square, so a pair counts for a little more than its halves, and toast for enough to pay
// that.
pub spec fn Square.energy(self, height: Int) -> Int {
  match self {
    :loose(:toast(_)) => 3 * height
    :loose(_) => height
    :pair(_, _) => 4 * height + 2
    else => 0
  }
}
