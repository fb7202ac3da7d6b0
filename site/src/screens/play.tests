import test_tabs { css, open_tab, role, wait }
import ../rules/game { Game }
import ../rules/levels
import ./helpers {
  narration, open, open_quietly, picture_of, place_of, play, room_transform, scores,
}
import ./key_model { apply_key }
import ./keys { Command }

with test_tabs

test "the buttons turn the kitchen, and the cat is drawn where it lands" {
  tab = open_quietly("/kitchens/feet-first")
  expect place_of(tab, "cat") == "translate(-50.0 50.0)"
  tab.click("Turn right")
  wait(2s)
  expect place_of(tab, "cat") == "translate(50.0 50.0)"
  expect room_transform(tab) == "rotate(90.0)"
  tab.click("Turn left")
  wait(2s)
  expect place_of(tab, "cat") == "translate(50.0 150.0)"
  expect scores(tab) == ["2 par 3", "0 of 1"]
}

test "a win gives the score, takes no more turns, and leads on to the next kitchen" {
  tab = open_quietly("/kitchens/feet-first")
  play(tab, "RLRL")
  expect tab.is_visible("Done in 3 turns. Nobody could do it in fewer.")
  expect scores(tab) == ["3 par 3", "1 of 1"] and tab.is_disabled("Turn left")
  tab.press("enter")
  expect tab.texts(css("h1")) == ["Butter Side Down"] and scores(tab) == ["0 par 3", "0 of 1"]
  expect tab.is_disabled("Undo")
}

test "a finished game can be started again" {
  tab = open_quietly("/kitchens/feet-first")
  play(tab, "RLR")
  tab.click(each("Play again", "Restart"))
  expect scores(tab) == ["0 par 3", "0 of 1"] and tab.is_enabled("Turn left")
}

test "each count on the scoreboard is under its own name" {
  tab = open_quietly("/kitchens/club-sandwich")
  expect tab.texts(css(".scoreboard dt")) == ["Turns", "Cats", "Toast"]
  expect scores(tab) == ["0 par 15", "0 of 1", "0 of 3"]
}

test "a slower win says how few turns it takes" {
  tab = open_quietly("/kitchens/feet-first")
  play(tab, "RLLRR")
  expect tab.is_visible("Done in 5 turns. It can be done in 3.")
}

test "buttering the floor leaves a splat, and can be taken back" {
  tab = open_quietly("/kitchens/butter-side-down")
  play(tab, "LR")
  expect tab.is_visible("Butter on the floor!") and tab.count(css(".splat")) == 1
  expect scores(tab) == ["1 par 3", "0 of 1"]
  tab.click("Take it back")
  wait(2s)
  expect tab.count(role(:alert)) == 0 and tab.count(css(".splat")) == 0
  play(tab, "RLR")
  expect tab.is_visible("Spotless!")
}

test "a pair is drawn in one square until the fork parts it, and its halves still count" {
  tab = open_quietly("/kitchens/perpetual-motion")
  for turn in ["L", "R", "R"] {
    play(tab, turn)
    expect place_of(tab, "hovering pair") == "translate(-100.0 0.0)"
    expect scores(tab)[1..] == ["0 of 1", "0 of 1"]
  }

  play(tab, "RL")
  expect scores(tab) == ["5 par 5", "1 of 1", "1 of 1"]
}

test "R restarts, and Z undoes even that" {
  tab = open_quietly("/kitchens/feet-first")
  play(tab, "RL")
  tab.press("r")
  expect scores(tab)[0] == "0 par 3" and place_of(tab, "cat") == "translate(-50.0 50.0)"
  tab.press("z")
  expect scores(tab)[0] == "2 par 3" and place_of(tab, "cat") == "translate(50.0 150.0)"
}

test "Redo goes forward one turn, with its fall, until there are none ahead" {
  tab = open_quietly("/kitchens/feet-first")
  expect tab.is_disabled("Redo")
  play(tab, "RL")
  for _ in 0..2 { tab.click("Undo") }
  wait(2s)
  tab.click("Redo")
  expect scores(tab)[0] == "1 par 3" and place_of(tab, "cat") == "translate(-50.0 50.0)"
  wait(2s)
  expect place_of(tab, "cat") == "translate(50.0 50.0)"
  for _ in 0..2 { tab.press("y") }
  expect scores(tab)[0] == "2 par 3" and tab.is_disabled("Redo")
}

test "a key that's held down makes one turn" {
  tab = open_quietly("/kitchens/feet-first")
  tab.key_down("left")
  tab.key_repeat("left")
  expect scores(tab)[0] == "1 par 3"
}

test "the ending and the count wait for the fall to be seen" {
  tab = open_quietly("/kitchens/feet-first")
  play(tab, "RL")
  tab.press("right")
  wait(200ms)
  expect scores(tab) == ["3 par 3", "0 of 1"] and not tab.is_visible("Spotless!")
  wait(1s)
  expect scores(tab) == ["3 par 3", "1 of 1"] and tab.is_visible("Spotless!")
}

test "turns and undos that are made during a fall all count, in order" {
  tab = open_quietly("/kitchens/feet-first")
  for key in ["right", "right", "z", "left"] {
    tab.press(key)
    wait(50ms)
  }

  wait(2s)
  expect scores(tab)[0] == "2 par 3" and place_of(tab, "cat") == "translate(50.0 150.0)"
  expect room_transform(tab) == "rotate(0.0)"
}

test "a restart during a fall cuts it short" {
  tab = open_quietly("/kitchens/feet-first")
  tab.press("right")
  wait(500ms)
  tab.press("r")
  always(() => place_of(tab, "cat") == "translate(-50.0 50.0)", () => wait(2s))
}

test "someone who asks for less motion sees each move's result at once" {
  tab = open_quietly("/kitchens/feet-first")
  tab.set_reduced_motion(true)
  tab.press("right")
  expect place_of(tab, "cat") == "translate(50.0 50.0)" and room_transform(tab) == "rotate(90.0)"
}

test "keys do nothing while the help is open, and work again once it has closed" {
  tab = open_quietly("/kitchens/feet-first")
  tab.click("How to play")
  tab.press("right")
  expect tab.is_visible("Toast on a cat hovers.")
  tab.press("escape")
  expect scores(tab)[0] == "0 par 3" and tab.is_focused("How to play")
  tab.press("right")
  expect scores(tab)[0] == "1 par 3"
}

test "a hint names the next turn, and goes at a turn or a restart" {
  tab = open_quietly("/kitchens/feet-first")
  tab.click("Hint")
  expect tab.texts(css(".advice")) == ["Turn right. You're 3 turns from done."]
  expect tab.texts(css(".advised")) == ["Turn right"]
  play(tab, "RL")
  expect tab.count(css(".advice")) == 0 and tab.count(css(".advised")) == 0
  tab.press("h")
  expect tab.texts(css(".advice")) == ["Turn right, and you're done."]
  tab.click("Restart")
  expect tab.count(css(".advice")) == 0
}

test "at mark 0, R still puts a hint away and cuts a rewinding short" {
  tab = open_quietly("/kitchens/feet-first")
  play(tab, "R")
  for key in ["h", "z"] { tab.press(key) }
  expect tab.count(css(".advice")) == 1 and room_transform(tab) == "rotate(90.0)"
  tab.press("r")
  expect tab.count(css(".advice")) == 0 and room_transform(tab) == "rotate(0.0)"
}

test "in a dead end, the hint counts down the turns to undo" {
  tab = open_quietly("/kitchens/table-for-two")

  // The second turn makes a pair, and there's no utensil to part it.
  play(tab, "LLRR")
  tab.click("Hint")
  expect tab.texts(css(".advice")) == ["It can't be won from here. Undo 3 turns."]
  expect tab.texts(css(".advised")) == ["Undo"]
  tab.click("Undo")
  expect tab.texts(css(".advice")) == ["It can't be won from here. Undo 2 turns."]
  tab.click("Undo")
  tab.click("Undo")
  expect tab.texts(css(".advice")) == ["Turn right. You're 7 turns from done."]
}

test "a screen reader is told where everything is after each turn" {
  tab = open_quietly("/kitchens/feet-first")
  play(tab, "R")
  expect narration(tab)
    == "A kitchen of 4 by 4 squares. Row 2: counter at 1. Row 3: cat at 2. "
      + "Row 4: basket at 1, counter at 2."
}

test "keys still work after a click on a button that then can't be pressed" {
  // The sound is left on, which moves the test to a real browser, with its own rules for focus.
  tab = open_tab("/kitchens/feet-first")
  tab.press("right")
  tab.click("Restart")
  wait(100ms)
  tab.press("left")
  expect scores(tab)[0] == "1 par 3"
}

test "the last kitchen can be won by its hints, and leads back to the list" {
  tab = open("/kitchens/the-paradox")
  for _ in 0..22 {
    tab.click("Hint")
    tab.click(css(".advised"))
  }

  wait(20s)
  expect scores(tab) == ["22 par 22", "2 of 2", "2 of 2"]
  tab.click("See your stars")
  expect tab.texts(css(".total")) == ["3 of 72 stars"] and tab.is_visible("Next up: Feet First")
}

test "every kitchen has its own number, tip and par" {
  tab = open_quietly("/kitchens/feet-first")
  for index, level in levels.all {
    tab.visit("/kitchens/{level.id}")
    expect tab.texts(css("h1")) == [level.title] and scores(tab)[0] == "0 par {level.par}"
    expect tab.texts(css(".heading p"))
      == ["{level.meal.title} · Kitchen {index + 1} of 24", level.tip]
  }
}

test "a win that's one turn over par isn't called the best" {
  tab = open_quietly("/homemade/ooB-ooo-coo")
  play(tab, "LLL")
  expect tab.is_visible("Done in 3 turns. It can be done in 2.")
}

test "a count is marked as done only when its last one is home" {
  tab = open_quietly("/homemade/ooB-ooo-ccB")
  play(tab, "R")
  expect scores(tab)[1] == "1 of 2" and tab.count(css(".scoreboard .done")) == 0
  play(tab, "RL")
  expect scores(tab)[1] == "2 of 2" and tab.count(css(".scoreboard .done")) == 1
}

test "a key that's pressed after the end doesn't swing the kitchen" {
  tab = open_quietly("/kitchens/butter-side-down")
  play(tab, "L")
  tab.press("right")
  always(() => room_transform(tab) == "rotate(270.0)", () => wait(1s))
}

test "the Undo button takes back a restart at once, even if that cut a rewinding short" {
  tab = open_quietly("/kitchens/feet-first")
  play(tab, "RLL")
  tab.click("Undo")
  tab.click("Restart")
  tab.click("Undo")
  expect scores(tab)[0] == "2 par 3" and place_of(tab, "cat") == "translate(50.0 150.0)"
}

type Presses = List<Command> where it.size <= 8

test "however fast the keys are pressed, the picture ends up showing the game" (presses: Presses) {
  set_time_limit(120s)
  tab = open("/kitchens/perpetual-motion")
  var game = Game(levels.all[2].kitchen())
  for press in presses {
    key = match press {
      :turn(turn) => turn.name
      :undo => "z"
      :redo => "y"
      :restart => "r"
      :hint => "h"
    }

    apply_key(edit game, key)
    tab.press(key)
    wait(100ms)
  }

  wait(6s)
  kitchen = game.trail.kitchen()
  expect picture_of(tab) == words.describe(kitchen.grid, kitchen.floor)
  expect scores(tab)[0] == "{game.trail.mark} par 5"
  expect tab.is_visible("Butter on the floor!") == (kitchen.verdict() == :buttered)
}
