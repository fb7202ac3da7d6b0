// Places and directions. They belong to the kitchen and turn with it, so a turn moves nothing: it
// only changes which wall is down.
import json { Json }

pub const largest_size = 8

pub type RoomSize = Int where 3 <= it <= largest_size

// Before any turn, x counts from the left wall and y from the ceiling.
pub data Spot { x: Int, y: Int }

pub type Side = south | east | north | west

// A turn to the right is clockwise.
pub type Turn = left | right
pub Turn is Json

pub table floor_after(floor: Side, turn: Turn) -> Side {
  :south | :right => :east
  :east  | :right => :north
  :north | :right => :west
  :west  | :right => :south
  :south | :left  => :west
  :west  | :left  => :north
  :north | :left  => :east
  :east  | :left  => :south
}

pub fn Spot.toward(self, side: Side) -> Spot {
  match side {
    :south => Spot { x: @x, y: @y + 1 }
    :east => Spot { x: @x + 1, y: @y }
    :north => Spot { x: @x, y: @y - 1 }
    :west => Spot { x: @x - 1, y: @y }
  }
}

// Falling, lanes and heights each have their own arithmetic, and this is what ties them together.
pub proof fn down_is_along_the_lane(spot: Spot, floor: Side, size: RoomSize) {
  require spot.is_inside(size)
  claim spot.toward(floor).lane(floor) == spot.lane(floor)
  claim spot.toward(floor).height(floor, size) == spot.height(floor, size) - 1
  claim spot.toward(floor).is_inside(size) == (spot.height(floor, size) > 0)
}

// A turn to the right makes the wall on the player's right the floor, and one to the left undoes
// it.
pub proof fn turns_are_quarter_turns(floor: Side) {
  spec down = Spot { x: 0, y: 0 }.toward(floor)
  claim Spot { x: 0, y: 0 }.toward(floor_after(floor, :right)) == Spot { x: down.y, y: -down.x }
  claim floor_after(floor_after(floor, :right), :left) == floor
}

pub fn Spot.is_inside(self, size: RoomSize) -> Bool { 0 <= @x < size and 0 <= @y < size }

// A lane is a line of squares from the floor to the ceiling, which things fall along.
pub fn Spot.lane(self, floor: Side) -> Int {
  if floor is :south | :north { @x } else { @y }
}

// How many squares lie between the spot and the floor.
pub fn Spot.height(self, floor: Side, size: RoomSize) -> Int {
  match floor {
    :south => size - 1 - @y
    :east => size - 1 - @x
    :north => @y
    :west => @x
  }
}

pub fn in_lane(lane: Int, height: Int, floor: Side, size: RoomSize) -> Spot {
  claim result.lane(floor) == lane and result.height(floor, size) == height

  match floor {
    :south => Spot { x: lane, y: size - 1 - height }
    :east => Spot { x: size - 1 - height, y: lane }
    :north => Spot { x: lane, y: height }
    :west => Spot { x: height, y: lane }
  }
}

// Where the player sees a spot. Its row goes by how far it is from the floor, and its column by how
// far it is from the wall that a turn to the right would make the floor.
pub spec fn Spot.as_seen(self, floor: Side, size: RoomSize) -> Spot {
  Spot {
    x: size - 1 - @height(floor_after(floor, :right), size),
    y: size - 1 - @height(floor, size),
  }
}

// The spot that's seen at a column and a row, counted from the top left as the room now stands.
pub fn shown_at(column: Int, row: Int, floor: Side, size: RoomSize) -> Spot {
  last = size - 1
  lane = if floor is :south | :west { column } else { last - column }
  in_lane(lane, last - row, floor, size)
}
