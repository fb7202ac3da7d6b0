// A game is picked up where it was left.
import test_tabs { css }
import ../screens/helpers { go_to, narration, open, play, room_transform, trail_of, turns_of }
import ./kitchens { feet_first, homemade, other_homemade, stepping_stone }

with test_tabs

test "a game is picked up after a reload, and starts again once it has been won" {
  tab = open(stepping_stone)
  play(tab, "LRR")
  (told, room) = (narration(tab), room_transform(tab))
  tab.reload()
  expect turns_of(tab) == 3 and narration(tab) == told and room_transform(tab) == room
  expect told.contains("Row 2: hovering pair at 2.")
  expect told.contains("Row 5: counter at 1, utensil at 3,")

  play(tab, "LLRL")
  expect tab.is_visible("Done in 7 turns. Nobody could do it in fewer.")
  expect tab.attribute(css(".verdict .stars"), "aria-label") == "3 of 3 stars"
  tab.reload()
  expect turns_of(tab) == 0 and tab.is_disabled("Undo")
  tab.visit("/")
  expect tab.texts(css(".total")) == ["3 of 72 stars"]
}

test "each kitchen keeps its own game, and Undo goes back through all of it" {
  set_time_limit(120s)
  tab = open(stepping_stone)
  start = narration(tab)
  play(tab, "LRR")
  tab.click("Workshop")
  go_to(tab, feet_first)
  play(tab, "R")
  go_to(tab, stepping_stone)
  expect turns_of(tab) == 3
  for _ in 0..3 { tab.click("Undo") }
  expect turns_of(tab) == 0 and narration(tab) == start and tab.is_disabled("Undo")
  go_to(tab, feet_first)
  expect turns_of(tab) == 1
}

test "a buttered game reopens buttered, and can be taken back" {
  tab = open("/kitchens/butter-side-down")
  play(tab, "RR")
  tab.reload()
  expect tab.is_visible("Butter on the floor!")
  tab.click("Take it back")
  expect turns_of(tab) == 1
  play(tab, "LR")
  expect tab.is_visible("Done in 3 turns. Nobody could do it in fewer.")
}

test "the last move is kept as soon as it's made, whatever it was" {
  (keys, turns) = each(
    ("right left", 2),
    ("right left z", 1),
    ("right left z z y", 1),
    ("right left r", 0),
    ("right left r z", 2),
    ("right left right", 0),
    ("right left right z", 2),
  )

  tab = open(feet_first)
  for key in keys.words() { tab.press(key) }
  tab.reload()
  expect turns_of(tab) == turns
}

test "what a restart threw away isn't kept" {
  tab = open(feet_first)
  play(tab, "RL")
  tab.click("Restart")
  expect tab.is_enabled("Undo")
  tab.reload()
  expect trail_of(tab) == "[0]" and tab.is_disabled("Undo") and tab.is_disabled("Redo")
}

test "the next kitchen's game is kept as its own" {
  tab = open(feet_first)
  play(tab, "RLR")
  tab.click("Next kitchen")
  play(tab, "R")
  tab.back()
  expect turns_of(tab) == 0
  tab.forward()
  expect turns_of(tab) == 1
}

test "a homemade game is kept until a turn is made in another homemade kitchen" {
  tab = open(homemade)
  play(tab, "LL")
  tab.visit(feet_first)
  play(tab, "R")
  tab.visit(other_homemade)
  expect turns_of(tab) == 0
  tab.visit(homemade)
  expect turns_of(tab) == 2

  tab.visit(other_homemade)
  play(tab, "R")
  for (address, turns) in [(homemade, 0), (other_homemade, 1), (feet_first, 1)] {
    tab.visit(address)
    expect turns_of(tab) == turns
  }
}

test "a homemade kitchen has one game, however its address is spelled" {
  tab = open(homemade)
  play(tab, "LL")
  tab.visit(each("/homemade/__B-___-c__", "/homemade/ooB--ooo-coo-", "/homemade/ooB%20ooo%20coo"))
  expect turns_of(tab) == 2
}

// A test can't see a style's animation, so this looks for the class that cuts them short.
test "a reopened game has no entrance until its next move, and a new one still has" {
  tab = open(stepping_stone)
  expect tab.count(css(".as-left")) == 0
  play(tab, "LR")
  tab.reload()
  expect tab.count(css(".as-left")) == 1
  tab.press(each("left", "z", "r"))
  expect tab.count(css(".as-left")) == 0
}
