import ./helpers { Sketch, grid_of, picture }

fn game_of(text: Str) -> Game { Game(Kitchen(grid_of(text))) }

test "a buttered floor ends the game, until the turn is undone" {
  var game = game_of("t__ X__ __P")
  expect game.turn(:right)
  expect not game.turn(:left) and game.run.turns == [:right]
  game.undo()
  expect game.run.kitchen.verdict() == :playing and not game.can_undo()
  expect picture(game.run.kitchen.grid) == "t__ X__ __P"
}

test "a restart is one step to undo, however often it's pressed" {
  var game = game_of("__B ___ _c_")
  _ = game.turn(:left)
  _ = game.turn(:left)
  game.restart()
  game.restart()
  expect game.run.turns == [] and picture(game.run.kitchen.grid) == "__B ___ _c_"
  game.undo()
  expect game.run.turns == [:left, :left] and picture(game.run.kitchen.grid) == "c_B ___ ___"
}

test "every turn can be undone, however long the game has been" {
  var game = game_of("___ _B_ c__")
  for _ in 0..1100 { _ = game.turn(:left) }
  for left in reverse 0..1100 {
    game.undo()
    expect game.run.turns.size == left
  }
}

test "a game resumes where its turns lead, even to butter, and all of them can be undone" {
  var game = Game.resume(Kitchen(grid_of("t__ X__ __P")), [:right])
  expect game.run.turns == [:right] and game.run.kitchen.verdict() == :buttered
  game.undo()
  expect picture(game.run.kitchen.grid) == "t__ X__ __P" and not game.can_undo()
}

test "turns that win, or that go on past the end, resume at the start" {
  winnable = Kitchen(grid_of("__B ___ c__"))
  expect Game.resume(winnable, [:right]).run.turns == [:right]
  expect Game.resume(winnable, [:right, :right]) == Game(winnable)
  expect Game.resume(winnable, [:right, :right, :left]) == Game(winnable)

  slippery = Kitchen(grid_of("t__ X__ __P"))
  expect Game.resume(slippery, [:right, :left]) == Game(slippery)
}

type Press = turn(Turn) | undo | restart

// The model keeps the turns as they stood before each press that did something, and nothing else.
test "a game agrees with a plain list of what has been pressed" (
  sketch: Sketch,
  presses: List<Press>,
) {
  start = Kitchen(sketch.grid())
  var game = Game(start), turns = List<Turn>(), past = List<List<Turn>>()
  for press in presses {
    match press {
      :turn(turn) => if game.turn(turn) {
        past.push(turns)
        turns.push(turn)
      }
      :undo => {
        game.undo()
        turns = past.pop() else []
      }
      :restart => {
        game.restart()
        if not turns.is_empty() { past.push(turns) }
        turns = []
      }
    }

    var kitchen = copy start
    for turn in turns { _ = kitchen.turn(turn) }
    expect game.run.turns == turns and game.run.kitchen == kitchen
    expect game.can_undo() == not past.is_empty()
  }
}
