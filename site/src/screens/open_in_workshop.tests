// Taking a game's kitchen to the workshop.
import json
import test_tabs { BrowserTab, css, wait }
import ../rules/draft { Draft }
import ../rules/spot { Spot }
import ./helpers {
  built, go_to, mark, notice, open, picture_of, play, remark_of, reminder, scores, trail_of,
}

with test_tabs

const feet_first = "/kitchens/feet-first"
const example = "ooooo-ooooo-ocooX-oXooo-oooBo"
const mine = "Xoooo-ooooo-ocooX-oXooo-oooBo"
const opened = "oooo-oooo-ocoX-oXoB"

fn build_mine_and_open_feet_first() -> BrowserTab {
  tab = open("/workshop")
  tab.click("Row 1, column 1: empty")
  go_to(tab, feet_first)
  tab.click("Open in workshop")
  tab
}

test "a game's first kitchen opens in the workshop, and can be tried" {
  tab = open(feet_first)
  tab.click("Open in workshop")
  expect tab.address() == "/workshop" and tab.is_visible(reminder)
  expect built(tab) == "oooo-oooo-ocoX-oXoB" and remark_of(tab) == "It can be won in 3 turns."
  tab.click("Try it")
  expect tab.address() == "/homemade/oooo-oooo-ocoX-oXoB"
}

test "a turned kitchen opens the way up that it's seen, and winning that earns no stars" {
  tab = open(feet_first)
  play(tab, "R")
  tab.click("Open in workshop")
  expect built(tab) == "oooo-Xooo-ocoo-BXoo" and remark_of(tab) == "It can be won in 2 turns."
  tab.click("Try it")
  play(tab, "LR")
  expect tab.is_visible("Spotless!")
  tab.click("All kitchens")
  expect tab.is_visible("Play") and tab.count(css(".total")) == 0
  go_to(tab, feet_first)
  expect scores(tab)[0] == "1 par 3"
}

test "while a turn is being shown, it's the kitchen that the turn leaves, and that's saved" {
  tab = open(feet_first)
  tab.press("left")
  wait(100ms)
  tab.click("Open in workshop")
  expect built(tab) == "ooXB-oooo-oooX-ooco"
  expect remark_of(tab) == "There's no way to win this kitchen."
  tab.reload()
  expect built(tab) == "ooXB-oooo-oooX-ooco" and tab.is_visible(reminder)
}

test "it's the kitchen at the present mark, and Back reopens the game with its marks ahead" {
  tab = open("/kitchens/soft-landing")
  play(tab, "LL")
  tab.click(mark(1))
  trail = trail_of(tab)
  tab.click("Open in workshop")
  expect built(tab) == "oPoXo-XoooX-ooooo-ooXtX-ouoXo"
  expect remark_of(tab) == "It can be won in 4 turns."
  tab.back()
  wait(1s)
  expect scores(tab)[0] == "1 par 5" and trail_of(tab) == trail and trail.starts_with("0 [L] L")
}

test "a buttered kitchen opens, and can't be tried or shared" {
  tab = open("/kitchens/butter-side-down")
  play(tab, "RR")
  tab.click("Open in workshop")
  expect built(tab) == "oooo-oXoo-PooX-Xtoo"
  expect remark_of(tab) == "The toast would butter the floor before the first turn."
  expect tab.is_disabled("Try it") and tab.is_disabled("Copy link")
}

test "it's one change, which leaves nothing beyond the walls, and Undo brings back even that" {
  set_time_limit(120s)
  tab = open("/workshop")
  tab.type("Size", "8 × 8")
  tab.click("Row 8, column 8: empty")
  tab.type("Size", "5 × 5")
  go_to(tab, feet_first)
  tab.click("Open in workshop")
  tab.type("Size", "8 × 8")
  expect built(tab) == "oooooooo-oooooooo-ocoXoooo-oXoBoooo-oooooooo-oooooooo-oooooooo-oooooooo"
  tab.click("Undo")
  expect built(tab) == "oooo-oooo-ocoX-oXoB"
  tab.click("Undo")
  expect built(tab) == example
  tab.type("Size", "8 × 8")
  expect tab.is_visible("Row 8, column 8: counter")
}

test "a homemade kitchen opens as it stands once everything has dropped" {
  tab = open("/homemade/coo-ooo-ooB")
  tab.click("Open in workshop")
  expect built(tab) == "ooo-ooo-coB" and remark_of(tab) == "It can be won in 1 turn."
}

test "a hovering pair stays a pair, in the workshop and for a friend who's sent the link" {
  tab = open("/kitchens/stepping-stone")
  play(tab, "LRR")
  seen = picture_of(tab)
  tab.click("Open in workshop")
  expect built(tab) == "BPXoo-ohooo-Xoooo-ooooo-XouXo"
  expect remark_of(tab) == "It can be won in 4 turns."
  tab.click("Copy link")
  expect tab.copied()?.ends_with("/homemade/BPXoo-ohooo-Xoooo-ooooo-XouXo") == true
  tab.click("Try it")
  tab.reload()
  expect picture_of(tab) == seen
  play(tab, "LLRL")
  expect tab.is_visible("Done in 4 turns. Nobody could do it in fewer.")
}

test "a won kitchen opens with everyone home, and keeps its stars" {
  tab = open("/kitchens/stepping-stone")
  play(tab, "LRRLLRL")
  seen = picture_of(tab)
  tab.click("Open in workshop")
  tab.reload()
  expect built(tab) == "oXooX-ooooo-ooooX-ooouo-ooXSZ" and picture_of(tab) == seen
  expect remark_of(tab) == "Everyone would be home before the first turn."
  tab.back()
  expect scores(tab)[0] == "0 par 7"
  tab.click("All kitchens")
  expect tab.texts(css(".total")) == ["3 of 72 stars"]
}

test "painting over a pair, a full basket or a full plate replaces all of it" {
  tab = open("/homemade/hoo-ZoB-SoP")
  tab.click("Open in workshop")
  tab.click("Row 3, column 1: toast on plate")
  tab.click("Basket")
  tab.click("Row 2, column 1: cat in basket")
  tab.click("Cat")
  tab.click("Row 1, column 1: hovering pair")
  expect built(tab) == "coo-BoB-XoP"
}

test "Workshop in the top bar only goes there" {
  tab = open(feet_first)
  tab.click("Workshop")
  expect built(tab) == example and tab.is_disabled("Undo") and not tab.is_visible(reminder)
}

test "one Undo brings back my own kitchen even if it's the very one that was opened" {
  tab = open("/workshop")
  tab.click("Row 1, column 1: empty")
  wait(1s)
  tab.click("Try it")
  tab.click("Open in workshop")
  expect built(tab) == mine and tab.is_visible(reminder)
  tab.click("Undo")
  expect built(tab) == mine
  tab.click("Undo")
  expect built(tab) == example and tab.is_disabled("Undo")
}

test "one Undo brings back exactly what another tab saved, whether or not this one heard" {
  var theirs = Draft(8)
  theirs.paint(Spot { x: 7, y: 7 }, :pair)
  theirs.size = 3
  tab = open("/workshop")
  tab.click("Clear")
  go_to(tab, feet_first)
  tab.store(:local, "draft", json.encode(theirs), is_heard: each(true, false))
  tab.click("Open in workshop")
  wait(1s)
  expect tab.is_visible(reminder)
  tab.click("Undo")
  expect tab.stored(:local, "draft") == json.encode(theirs) and tab.is_disabled("Undo")
}

test "a browser that won't save still opens the kitchen, and gives back mine and the game" {
  tab = open("/workshop")
  tab.set_storage_full(true)
  tab.click("Row 1, column 1: empty")
  go_to(tab, feet_first)
  play(tab, "R")
  tab.click("Open in workshop")
  expect built(tab) == "oooo-Xooo-ocoo-BXoo"
  tab.click("Undo")
  expect built(tab) == mine
  tab.back()
  expect scores(tab)[0] == "1 par 3"
}

test "the reminder stays for as long as it's true, and no longer" {
  tab = open(feet_first)
  tab.click("Open in workshop")
  tab.click("Cat")
  tab.back()
  tab.click("Workshop")
  wait(1m)
  expect tab.is_visible(reminder)
  match each("Undo", "Clear", "Row 1, column 1: empty", "another tab") {
    "another tab" => open("/workshop").click("Clear")
    target => tab.click(target)
  }

  expect not tab.is_visible(reminder)
}

test "my own kitchen is still one Undo away after a reload" {
  tab = build_mine_and_open_feet_first()
  tab.reload()
  expect built(tab) == opened and tab.is_visible(reminder)
  tab.click("Undo")
  expect built(tab) == mine and not tab.is_visible(reminder)
  tab.reload()
  expect built(tab) == mine and not tab.is_visible(reminder) and tab.is_disabled("Undo")
}

test "it's one Undo away in another tab too, with what was beyond its walls" {
  first = open("/workshop")
  first.type("Size", "8 × 8")
  first.click("Row 8, column 8: empty")
  first.type("Size", "5 × 5")
  second = open("/homemade/{opened}")
  second.click("Open in workshop")
  second.close()
  expect built(first) == opened and first.is_visible(reminder)
  first.click("Undo")
  expect built(first) == example
  first.type("Size", "8 × 8")
  expect first.is_visible("Row 8, column 8: counter")
}

test "one Undo brings back my own kitchen after a second opening too" {
  (reloads, turns, kitchen) = each(
    (false, "R", "oooo-Xooo-ocoo-BXoo"),
    (true, "R", "oooo-Xooo-ocoo-BXoo"),
    (false, "", opened),
  )

  tab = build_mine_and_open_feet_first()
  tab.back()
  if reloads { tab.reload() }
  play(tab, turns)
  tab.click("Open in workshop")
  expect built(tab) == kitchen and tab.is_visible(reminder)
  tab.click("Undo")
  expect built(tab) == mine and not tab.is_visible(reminder)
}

test "after a change the opened kitchen is mine, and the one before lasts only until a reload" {
  tab = build_mine_and_open_feet_first()
  tab.click("Row 1, column 1: empty")
  expect not tab.is_visible(reminder)
  if each(true, false) {
    for kitchen in [opened, mine] {
      tab.click("Undo")
      expect built(tab) == kitchen and not tab.is_visible(reminder)
    }
  } else {
    tab.reload()
    expect built(tab) == "Xooo-oooo-ocoX-oXoB" and tab.is_disabled("Undo")
  }
}

test "Undo leads back through every opened kitchen that was changed" {
  set_time_limit(120s)
  tab = build_mine_and_open_feet_first()
  tab.click("Row 1, column 1: empty")
  go_to(tab, "/kitchens/soft-landing")
  tab.click("Open in workshop")
  expect built(tab) == "oooXo-ouooP-oXooo-XootX-oXoXo"
  for kitchen in ["Xooo-oooo-ocoX-oXoB", opened, mine, example] {
    tab.click("Undo")
    expect built(tab) == kitchen
  }

  expect tab.is_disabled("Undo")
}

test "clearing an opened kitchen is a change like any other" {
  tab = build_mine_and_open_feet_first()
  tab.click("Clear")
  expect built(tab) == "oooo-oooo-oooo-oooo" and not tab.is_visible(reminder)
  for kitchen in [opened, mine] {
    tab.click("Undo")
    expect built(tab) == kitchen and not tab.is_visible(reminder)
  }
}

test "an Undo that the browser refused can be made again after a reload" {
  tab = build_mine_and_open_feet_first()
  tab.set_storage_full(true)
  tab.click("Undo")
  expect built(tab) == mine and tab.is_visible(notice) and not tab.is_visible(reminder)
  tab.reload()
  expect built(tab) == opened and tab.is_visible(reminder)
  tab.click("Undo")
  expect built(tab) == mine
}

test "on a phone the reminder is in view, and no square moves when it goes" {
  tab = open(feet_first)
  tab.resize(each(320, 390), 800)
  tab.click("Open in workshop")
  stage = tab.bounding_box(css(".stage"))
  expect 0.0 <= tab.bounding_box(css(".reminder")).y < stage.y
  tab.click("Row 1, column 1: empty")
  expect tab.bounding_box(css(".stage")) == stage
}

fn games_and_scores(tab: BrowserTab) -> List<Text?> {
  keys: List<Text> = ["game/feet-first", "homemade-game", "progress"]
  keys.map(key => tab.stored(:local, key))
}

test "opening a kitchen changes no kept game or score, though another tab has moved since" {
  set_time_limit(120s)
  tab = open(each(feet_first, "/homemade/ooB-ooo-coo"))
  for key in each("", "left", "right left z", "right left right", "right right").words() {
    tab.press(key)
  }

  other = open(feet_first)
  for key in "r right left right r right".words() { other.press(key) }
  other.visit("/homemade/ooo-oBo-coo")
  other.press("left")
  kept = games_and_scores(tab)
  expect kept.all(text => text is not none)

  tab.click("Open in workshop")
  wait(5s)
  expect games_and_scores(tab) == kept
  tab.back()
  wait(5s)
  expect games_and_scores(tab) == kept
}
