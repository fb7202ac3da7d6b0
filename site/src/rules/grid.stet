// The squares of a kitchen. A grid knows nothing about falling.
import ./spot { RoomSize, Side, Spot, largest_size }
import ./square { Piece, Square }

pub const capacity = largest_size * largest_size

pub const most_energy = capacity * 4 * largest_size

// Every grid is stored at the largest size, and the part that's outside the room is wall. So
// there's nowhere for a piece to be but in the room.
pub type Grid { pub readonly size: RoomSize, squares: List<Square> }
  claim @squares.size == capacity
  claim every index, square in @squares { (square == :wall) != spot_of(index).is_inside(@size) }

// A draft's tiles are saved in this order too, so it mustn't change.
pub fn spot_of(index: Int) -> Spot { Spot { x: index % largest_size, y: index / largest_size } }

pub fn index_of(spot: Spot) -> Int { spot.y * largest_size + spot.x }

pub fn Grid.new(size: RoomSize) -> Grid {
  claim result.size == size
  claim every spot: Spot {
    if spot.is_inside(size) { result.at(spot) == :empty }
  }

  claim every piece: Piece { result.count(piece) == 0 }

  squares = List.filled_by(capacity, index => {
    if spot_of(index).is_inside(size) { Square.empty } else { Square.wall }
  })

  Grid { size, squares }
}

pub fn Grid.at(self, spot: Spot) -> Square {
  claim (result == :wall) != spot.is_inside(@size)

  if spot.is_inside(@size) { @squares[index_of(spot)] } else { :wall }
}

// In how many squares the piece is.
pub spec fn Grid.count(self, piece: Piece) -> Int { @squares.count(square => square.holds(piece)) }

pub spec fn Grid.cat_count(self) -> Int { @squares.count(square => square.has_cat()) }

pub spec fn Grid.slice_count(self) -> Int { @squares.count(square => square.has_toast()) }

// In how many of a lane's squares the piece is, counting only those below the height.
pub spec fn Grid.count_below(self, piece: Piece, lane: Int, height: Int, floor: Side) -> Int {
  range_list(0, capacity).sum(index => {
    spot = spot_of(index)
    Int(
      @squares[index].holds(piece)
        and spot.lane(floor) == lane
        and spot.height(floor, @size) < height
    )
  })
}

pub spec fn Grid.energy(self, floor: Side) -> Int {
  claim 0 <= result <= most_energy

  range_list(0, capacity).sum(index => @squares[index].energy(spot_of(index).height(floor, @size)))
}

pub fn Grid.put(edit self, spot: Spot, square: Square) {
  require spot.is_inside(@size) and square != :wall
  claim @size == old @size
  claim every other: Spot {
    @at(other) == if other == spot { square } else { (old self).at(other) }
  }

  claim every piece: Piece {
    @count(piece) - (old self).count(piece)
      == Int(square.holds(piece)) - Int((old self).at(spot).holds(piece))
  }

  spec was = (old self).at(spot)
  claim @cat_count() - (old self).cat_count() == Int(square.has_cat()) - Int(was.has_cat())
  claim @slice_count() - (old self).slice_count() == Int(square.has_toast()) - Int(was.has_toast())

  claim every piece: Piece, lane: Int, height: Int, floor: Side {
    is_counted = spot.lane(floor) == lane and spot.height(floor, @size) < height
    @count_below(piece, lane, height, floor) - (old self).count_below(piece, lane, height, floor)
      == if is_counted {
        Int(square.holds(piece)) - Int((old self).at(spot).holds(piece))
      } else {
        0
      }
  }

  claim every floor: Side {
    height = spot.height(floor, @size)
    @energy(floor) - (old self).energy(floor)
      == square.energy(height) - (old self).at(spot).energy(height)
  }

  @squares[index_of(spot)] = square
}

pub spec fn Grid.is_like(self, other: Grid) -> Bool {
  @size == other.size and every spot: Spot { @at(spot).is_like(other.at(spot)) }
}

pub fn Grid.unnumbered(self) -> Grid {
  Grid { size: @size, squares: @squares.map(square => square.unnumbered()) }
}

pub proof fn only_numbers_are_rubbed_out(one: Grid, other: Grid) {
  claim (one.unnumbered() == other.unnumbered()) == one.is_like(other)

  prove every index in 0..capacity {
    one.at(spot_of(index)) == one.squares[index]
      and other.at(spot_of(index)) == other.squares[index]
  }
}

// Every spot in the room, in reading order.
pub fn Grid.spots(self) -> List<Spot> {
  claim every spot: Spot { result.has(spot) == spot.is_inside(@size) }

  everywhere = List.filled_by(capacity, spot_of)
  prove every spot: Spot {
    if spot.is_inside(@size) { everywhere[index_of(spot)] == spot }
  }

  everywhere.filter(spot => spot.is_inside(@size))
}

pub fn Grid.baskets(self) -> Int { @squares.count(square => square is :basket(_)) }

pub fn Grid.plates(self) -> Int { @squares.count(square => square is :plate(_)) }

// However things fall, no more can get home than there are baskets and plates for.
pub proof fn homes_are_limited(before: Grid, after: Grid) {
  require every spot: Spot { before.at(spot).may_become(after.at(spot)) }
  claim after.cats().home <= before.baskets() and after.slices().home <= before.plates()

  prove every index in 0..capacity {
    before.at(spot_of(index)) == before.squares[index]
      and after.at(spot_of(index)) == after.squares[index]
  }
}

pub data Tally { home: Int, total: Int }

pub fn Grid.cats(self) -> Tally {
  claim result.total == @cat_count()
  claim result.home == @squares.count(square => square.has_cat() and square.is_fixed())
  claim (result.home == result.total)
    == every spot: Spot { @at(spot) is not :loose(:cat(_)) | :pair(_, _) }

  prove every index, square in @squares { @at(spot_of(index)) == square }
  home = @squares.count(square => square is :basket(some(_)))
  Tally { home, total: home + @squares.count(square => square is :loose(:cat(_)) | :pair(_, _)) }
}

pub fn Grid.slices(self) -> Tally {
  claim result.total == @slice_count()
  claim result.home == @squares.count(square => square.has_toast() and square.is_fixed())
  claim (result.home == result.total)
    == every spot: Spot { @at(spot) is not :loose(:toast(_)) | :pair(_, _) }

  prove every index, square in @squares { @at(spot_of(index)) == square }
  home = @squares.count(square => square is :plate(some(_)))
  Tally { home, total: home + @squares.count(square => square is :loose(:toast(_)) | :pair(_, _)) }
}
