import test_tabs { css }
import ./helpers { narration, open_quietly, play, scores, trail_of }

with test_tabs

test "a kitchen in a link is played against its own par, and earns no saved stars" {
  tab = open_quietly("/homemade/ooB-ooo-coo")
  play(tab, "RR")
  expect scores(tab) == ["2 par 2", "1 of 1"] and tab.is_visible("Spotless!")
  tab.click("More kitchens")
  expect tab.is_visible("Play") and tab.count(css(".total")) == 0
}

test "a link can start with a pair, a cat in its basket and a slice on its plate" {
  tab = open_quietly("/homemade/oooo-ohoo-Zooo-SoBP")
  expect scores(tab) == ["0", "1 of 2", "1 of 2"]
  expect narration(tab)
    == "A kitchen of 4 by 4 squares. Row 2: hovering pair at 2. Row 3: cat in basket at 1. "
      + "Row 4: toast on plate at 1, basket at 3, plate at 4."
}

test "a kitchen that can't be won says so, and has no par" {
  tab = open_quietly("/homemade/ooo-oBo-coo")
  expect tab.has_text(css(".tip"), "There's no way to win this kitchen.")
  expect scores(tab) == ["0", "0 of 1"]
}

test "in a kitchen that can't be won, a hint blames its builder and advises nothing" {
  tab = open_quietly("/homemade/ooo-oBo-coo")
  play(tab, "LL")
  tab.click("Hint")
  expect tab.texts(css("main [role=status]"))
    == ["This kitchen can't be won at all. Blame whoever built it."]
  expect tab.count(css(".advised")) == 0 and trail_of(tab) == "0 L [L]"
  expect not tab.has_text(css("main"), "Go back")
}

test "a link that's cut short, or whose kitchen is over before it starts, is explained" {
  tab = open_quietly("/homemade/ooB-ooo-co")
  expect tab.has_text(css("main"), "The link may have been cut short.")
  tab.visit("/homemade/too-ooo-ooP")
  expect tab.has_text(css("main"), "The toast would butter the floor before the first turn.")
}

test "a hint makes no promise about a kitchen that the solver gave up on" {
  // It can't be won, but it takes more positions than the solver tries to find that out.
  set_time_limit(120s)
  tab = open_quietly(
    "/homemade/ooXoXooo-oooutooX-oXoooooX-XXcooooo-ooooooXP-oooooXXo-uooXoooo-ouXcBuBo"
  )

  expect tab.has_text(css(".tip"), "This kitchen is too tangled to tell whether it can be won.")
  play(tab, "R")
  tab.press("h")
  expect tab.texts(css(".advice")) == ["It can't be won from here. Undo at least 1 turn."]
  expect tab.texts(css(".advised")) == ["Undo"]
  tab.click("Undo")
  expect tab.texts(css(".advice")) == ["This kitchen is too tangled for hints just now."]
}

test "a small kitchen with three cats and three utensils has a par and hints, and is kept" {
  set_time_limit(120s)
  tab = open_quietly("/homemade/ououc-occBo-oXXou-XoooB-oBooo")
  expect tab.has_text(css(".tip"), "It can be won in 23 turns.")
  tab.click("Hint")
  expect tab.texts(css(".advice")) == ["Turn right. You're 23 turns from done."]
  tab.click("Turn right")
  tab.reload()
  expect scores(tab)[0] == "1 par 23"
}
