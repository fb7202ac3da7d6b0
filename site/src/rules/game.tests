import ./helpers { grid_of, picture }

fn game_of(text: Str) -> Game { Game(Kitchen(grid_of(text))) }

test "a buttered floor ends the game, until the turn is undone" {
  var game = game_of("t__ X__ __P")
  expect game.turn(:right)
  expect not game.turn(:left) and game.run.turns == [:right]
  game.undo()
  expect game.run.kitchen.verdict() == :playing and not game.can_undo()
  expect picture(game.run.kitchen.grid) == "t__ X__ __P"
}

test "a restart is one step to undo, however often it's pressed" {
  var game = game_of("__B ___ _c_")
  _ = game.turn(:left)
  _ = game.turn(:left)
  game.restart()
  game.restart()
  expect game.run.turns == [] and picture(game.run.kitchen.grid) == "__B ___ _c_"
  game.undo()
  expect game.run.turns == [:left, :left] and picture(game.run.kitchen.grid) == "c_B ___ ___"
}
