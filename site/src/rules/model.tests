// A slow, plain version of the whole game, which shares none of its logic. It really turns the
// room, where the game only changes which wall is down.
import ./grid { Grid }
import ./spot { Side, Spot, Turn }
import ./square { Square }

// The lanes from left to right as the player sees them, each listed from the floor up.
pub data Room { lanes: List<List<Square>> }

pub fn room_of(grid: Grid, floor: Side) -> Room {
  lanes = List.filled_by(grid.size, lane => lane_of(grid, lane, floor))
  Room { lanes: if floor is :north | :east { lanes.reversed() } else { lanes } }
}

pub fn lane_of(grid: Grid, lane: Int, floor: Side) -> List<Square> {
  last = grid.size - 1
  List.filled_by(grid.size, up => {
    grid.at(match floor {
      :south => Spot { x: lane, y: last - up }
      :north => Spot { x: lane, y: up }
      :east => Spot { x: last - up, y: lane }
      :west => Spot { x: up, y: lane }
    })
  })
}

// A slow model of one lane, listed from the floor up. It has no beats: each piece is dropped all
// the way before the one above it starts.
pub fn drop_lane(take lane: List<Square>) -> List<Square> {
  var from = 0
  while from < lane.size {
    :loose(piece) = copy lane[from] else {
      from += 1
      continue
    }

    var to = from
    while to > 0 and lane[to - 1] == :empty { to -= 1 }
    lane[from] = :empty
    match (piece, if to == 0 { Square.wall } else { copy lane[to - 1] }) {
      (:cat(cat), :basket(none)) => lane[to - 1] = :basket(cat)
      (:toast(toast), :plate(none)) => lane[to - 1] = :plate(toast)
      (:toast(toast), :loose(:cat(cat))) => lane[to - 1] = :pair(cat, toast)
      (:utensil(_), :pair(cat, toast)) if to < from => {
        lane[to - 1] = :loose(:toast(toast))
        lane[to] = :loose(:cat(cat))
        lane[to + 1] = :loose(piece)
        from = -1
      }
      else => lane[to] = :loose(piece)
    }

    from += 1
  }

  lane
}

pub fn Room.turned(self, turn: Turn) -> Room {
  size = @lanes.size
  lanes = List.filled_by(size, across => {
    List.filled_by(size, up => {
      match turn {
        :right => @lanes[size - 1 - up][across]
        :left => @lanes[up][size - 1 - across]
      }
    })
  })

  Room { lanes: lanes.map(lane => drop_lane(lane)) }
}

pub fn Room.is_buttered(self) -> Bool { @lanes.any(lane => lane[0] is :loose(:toast(_))) }

pub fn Room.is_won(self) -> Bool {
  @lanes.all(lane => lane.all(square => square is not :loose(:cat(_) | :toast(_)) | :pair(_, _)))
}

// Any cat is as good as another, and likewise for the rest. A search that told them apart could
// take minutes, trying every order that they can be put in.
table unnumbered(square: Square) -> Square {
  :loose(:cat(_))     => :loose(:cat(0))
  :loose(:toast(_))   => :loose(:toast(0))
  :loose(:utensil(_)) => :loose(:utensil(0))
  :pair(_, _)         => :pair(0, 0)
  :basket(some(_))    => :basket(0)
  :plate(some(_))     => :plate(0)
  else                => square
}

// Spreads out a turn at a time, with no limit, until a room is won or there are no new ones.
pub fn Room.fewest_turns(self) -> Int? {
  var rooms: List<Room> = [Room { lanes: @lanes.map(lane => lane.map(unnumbered)) }]
  var seen = Set.of(rooms), turns = 0
  while not rooms.is_empty() {
    if rooms.any(room => room.is_won()) { return turns }
    clean = rooms.filter(room => not room.is_buttered())
    rooms = []
    for room in clean {
      for next in [room.turned(:left), room.turned(:right)] {
        if seen.add(next) { rooms.push(next) }
      }
    }

    turns += 1
  }

  none
}

// How many unfinished positions play can lead to, not counting any beyond `most`. A room that looks
// the same when it's turned still has a different wall for its floor.
pub fn Room.position_count(self, most: Int) -> Int {
  var waiting: List<(Room, Int)> = [(self, 0)]
  var seen = Set<(Room, Int)>()
  while seen.size < most and waiting.pop() is some((room, quarters)) {
    if room.is_won() or room.is_buttered() { continue }
    if not seen.add((Room { lanes: room.lanes.map(lane => lane.map(unnumbered)) }, quarters)) {
      continue
    }

    waiting.push((room.turned(:left), (quarters + 3) % 4))
    waiting.push((room.turned(:right), (quarters + 1) % 4))
  }

  seen.size
}
