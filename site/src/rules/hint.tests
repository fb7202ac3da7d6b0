import ./game { Game }
import ./helpers { grid_of }
import ./kitchen { Kitchen }
import ./levels

test "a kitchen that never could be won isn't blamed on the player" {
  var game = Game(Kitchen(grid_of("___ ___ c__")))
  _ = game.turn(:left)
  expect hint_for(game.run) == :hopeless
}

test "following the hints wins, however badly the game began" (choice: u8, blunders: List<Turn>) {
  var game = Game(levels.all[Int(choice) % 12].kitchen())
  for turn in blunders { _ = game.turn(turn) }

  if hint_for(game.run) is some(:undo(turns)) {
    for _ in 1..turns { game.undo() }
    expect hint_for(game.run) == :undo(1)
    game.undo()
  }

  while hint_for(game.run) is some(hint) {
    :turn(turn, to_go) = hint else panic("the hint is {hint.advice()}")
    expect game.turn(turn)
    expect (to_go == 1) == (game.run.kitchen.verdict() == :won)
  }
}
