import ./game { Game }
import ./helpers { grid_of }
import ./levels

test "a kitchen that never could be won isn't blamed on the player" {
  var game = Game(Kitchen(grid_of("___ ___ c__")))
  _ = game.turn(:left)
  expect hint_for(game.trail) == :hopeless
}

test "following the hints wins, however badly the game began" (choice: u8, blunders: List<Turn>) {
  var game = Game(levels.all[Int(choice) % 12].kitchen())
  for turn in blunders { _ = game.turn(turn) }

  if hint_for(game.trail) is some(:undo(turns)) {
    for _ in 1..turns { expect game.undo() }
    expect hint_for(game.trail) == :undo(1)
    expect game.undo()
  }

  while hint_for(game.trail) is some(hint) {
    :turn(turn, to_go) = hint else panic("the hint is {hint.advice()}")
    expect game.turn(turn)
    expect (to_go == 1) == (game.trail.kitchen().verdict() == :won)
  }
}

test "each hint is put into the right words" {
  expect Hint.turn(:left, 2).advice() == "Turn left. You're 2 turns from done."
  expect Hint.turn(:left, 1).advice() == "Turn left, and you're done."
  expect Hint.undo(1).advice() == "It can't be won from here. Undo 1 turn."
  expect Hint.undo_at_least(3).advice() == "It can't be won from here. Undo at least 3 turns."
  expect Hint.hopeless.advice() == "This kitchen can't be won at all. Blame whoever built it."
  expect Hint.unsure.advice() == "This kitchen is too tangled for hints just now."
}
