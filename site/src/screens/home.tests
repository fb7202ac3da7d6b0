import test_tabs { BrowserTab, css, open_tab }
import ../scene/words
import ./helpers { open, open_quietly, picture_of, play }

with test_tabs

fn stars_of(tab: BrowserTab, id: Str) -> Text? {
  tab.attribute(css("li a[href='/kitchens/{id}'] .stars"), "aria-label")
}

test "a newcomer is sent to the first kitchen" {
  tab = open_tab("/")
  expect tab.count(css("li")) == levels.all.size and stars_of(tab, "feet-first") == "0 of 3 stars"
  tab.click("Play")
  expect tab.address() == "/kitchens/feet-first"
}

test "each card has its own kitchen's number, title and picture" {
  tab = open_tab("/")
  for index, level in levels.all {
    card = "li a[href='/kitchens/{level.id}']"
    expect tab.texts(css("{card} strong")) == ["{index + 1}. {level.title}"]
    expect picture_of(tab, within: card) == words.describe(level.kitchen().grid, :south)
  }
}

test "a win that's six turns over par earns one star, and one that's four over earns two" {
  (turns, stars) = each(("RLLRLRLRR", 1), ("RLLRLRR", 2))
  tab = open("/kitchens/feet-first")
  play(tab, turns)
  expect tab.is_visible("Done in {turns.size} turns. It can be done in 3.")
  expect tab.attribute(css(".verdict .stars"), "aria-label") == "{stars} of 3 stars"
  tab.click("All kitchens")
  expect tab.texts(css("li small"))[0] == "Best {turns.size}, par 3"
  expect tab.texts(css(".total")) == ["{stars} of 72 stars"]
}

test "the best win is kept after a reload, and a slower one doesn't replace it" {
  tab = open_quietly("/kitchens/feet-first")
  play(tab, "RLLRR")
  expect tab.attribute(css(".verdict .stars"), "aria-label") == "2 of 3 stars"
  expect tab.count(css(".verdict .earned")) == 2
  tab.visit("/")
  expect tab.texts(css("li small"))[..2] == ["Best 5, par 3", "Par 3"]

  tab.visit("/kitchens/feet-first")
  play(tab, "RLR")
  tab.click("Play again")
  play(tab, "RLLRR")
  tab.visit("/")
  tab.reload()
  expect tab.texts(css("li small"))[0] == "Best 3, par 3"
  expect stars_of(tab, "feet-first") == "3 of 3 stars"
  expect tab.is_visible("Next up: Butter Side Down")
}

test "a win counts even if its player leaves before the fall is over, and a loss doesn't" {
  tab = open_quietly("/kitchens/feet-first")
  play(tab, "RL")
  tab.press("right")
  tab.visit("/kitchens/butter-side-down")
  play(tab, "L")
  tab.visit("/")
  expect tab.texts(css(".total")) == ["3 of {levels.all.size * 3} stars"]
}

test "wins in two tabs add up" {
  first = open_quietly("/kitchens/feet-first")
  second = open_quietly("/kitchens/butter-side-down")
  play(first, "RLLRR")
  play(second, "RLR")
  first.visit("/")
  expect first.texts(css(".total")) == ["5 of {levels.all.size * 3} stars"]
}

test "saved scores that can't be read don't stop the game" {
  tab = open_tab("/")
  tab.store(:local, "progress", "crumbs")
  tab.reload()
  expect tab.is_visible("Play")
}

test "someone who has won every kitchen is told so" {
  tab = open_tab("/")
  wins = levels.all.map(level => "\"{level.id}\":{level.par + 5}")
  tab.store(:local, "progress", "\{\"best\":\{{wins.join(",")}}}")
  expect tab.is_visible("Every kitchen is spotless!") and tab.is_visible("24 of 72 stars")
}
