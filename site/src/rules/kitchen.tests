import ./helpers { Sketch, grid_of, picture }
import ./model { room_of }

fn after(text: Str, turns: [Turn]) -> Kitchen {
  var kitchen = Kitchen(grid_of(text))
  for turn in turns { _ = kitchen.turn(turn) }
  kitchen
}

test "a turn to the right makes the right wall the floor" {
  expect picture(after("___ ___ _c_", [:right]).grid) == "___ ___ __c"
  expect picture(after("___ ___ _c_", [:left]).grid) == "___ ___ c__"
  expect picture(after("___ ___ _c_", [:right, :right]).grid) == "__c ___ ___"
  expect picture(after("___ ___ _c_", [:left, :left, :left]).grid) == "__c ___ ___"
}

test "toast may land on a counter, a utensil or a basket, but not on the floor" {
  expect after(each("t__ ___ X__", "t__ ___ u__", "t__ ___ B__"), []).verdict() == :playing
  expect after("t__ ___ X__", [:right]).verdict() == :buttered
}

test "a wall that becomes the floor is buttered by toast that was leaning on it" {
  expect after("t__ ___ X__", [:left]).verdict() == :buttered
}

test "the kitchen is won when the last cat and the last slice are home" {
  expect after("t_P X__ c_B", []).verdict() == :playing
  expect after("t_P X__ c_B", [:right]).verdict() == :won
  expect after("t_P X__ B_c", [:right]).verdict() == :playing
  expect after("t__ c__ P_B", []).verdict() == :playing
}

test "a pair holds its square through a whole revolution" (turn: Turn) {
  var kitchen = after("_t__ _c__ _X__ ____", [])
  for _ in 0..4 {
    _ = kitchen.turn(turn)
    expect picture(kitchen.grid) == "____ _h__ _X__ ____"
  }
}

test "turns and verdicts agree with a room that's really turned" (
  sketch: Sketch,
  turns: List<Turn>,
) {
  var kitchen = Kitchen(sketch.grid())
  var room = room_of(kitchen.grid, :south)
  for turn in turns {
    _ = kitchen.turn(turn)
    room = room.turned(turn)
    expect room_of(kitchen.grid, kitchen.floor) == room
    expect (kitchen.verdict() == :won) == room.is_won()
    expect (kitchen.verdict() == :buttered) == room.is_buttered()
  }
}
