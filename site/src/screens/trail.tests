import test_tabs { BrowserTab, css, wait }
import ./helpers { mark, narration, open, place_of, play, room_transform, scores, trail_of }

with test_tabs

test "the next turn on the trail keeps the rest of it, and so does a reload" {
  tab = open("/kitchens/stepping-stone")
  expect trail_of(tab) == "[0]"
  play(tab, "LRRLL")
  tab.click(mark(1))
  expect trail_of(tab) == "0 [L] R R L L" and scores(tab)[0] == "1 par 7"
  play(tab, "R")
  expect trail_of(tab) == "0 L [R] R L L" and scores(tab)[0] == "2 par 7"
  tab.press("y")
  told = narration(tab)
  expect scores(tab)[0] == "3 par 7" and told.contains("Row 2: hovering pair at 2.")
  expect told.contains("Row 5: counter at 1, utensil at 3,")

  tab.reload()
  expect trail_of(tab) == "0 L R [R] L L" and scores(tab)[0] == "3 par 7"
  expect tab.texts(css(".trail .ahead")) == ["4", "5"]
  tab.click(mark(5))
  play(tab, "RL")
  expect tab.is_visible("Done in 7 turns. Nobody could do it in fewer.")
}

test "a win that was undone is kept ahead, but a game that's left at it isn't" {
  tab = open("/kitchens/stepping-stone")
  play(tab, "LRRLLRL")
  tab.click("Undo")
  tab.reload()
  expect trail_of(tab) == "0 L R R L L [R] L" and scores(tab)[0] == "6 par 7"
  tab.click("Redo")
  wait(3s)
  expect tab.is_visible("Done in 7 turns. Nobody could do it in fewer.") and tab.is_disabled("Redo")
  tab.reload()
  expect trail_of(tab) == "[0]"
  tab.visit("/")
  expect tab.texts(css(".total")) == ["3 of 72 stars"]
}

test "a win is scored however its mark is reached" {
  tab = open("/kitchens/feet-first")
  play(tab, "RLR")
  tab.click(mark(2))
  tab.store(:local, "progress", none)
  tab.click(each("Redo", mark(3)))
  tab.visit("/")
  expect tab.texts(css(".total")) == ["3 of 72 stars"]
}

test "Restart begins an empty trail, Undo brings the old one back, and at mark 0 R does nothing" {
  tab = open("/kitchens/stepping-stone")
  play(tab, "LRRL")
  for _ in 0..2 { tab.click("Undo") }
  tab.click("Restart")
  expect trail_of(tab) == "[0]" and tab.is_disabled("Redo")
  tab.click("Undo")
  expect trail_of(tab) == "0 L [R] R L" and scores(tab)[0] == "2 par 7"
  tab.click(mark(0))
  tab.press("r")
  expect trail_of(tab) == "[0] L R R L" and tab.is_disabled("Restart")
}

test "one Undo too many after a restart leaves the new trail alone" {
  tab = open("/kitchens/feet-first")
  play(tab, "L")
  tab.click("Restart")
  play(tab, "RL")
  for _ in 0..3 { tab.press("z") }
  expect scores(tab)[0] == "0 par 3" and trail_of(tab) == "[0] R L" and tab.is_disabled("Undo")
  for _ in 0..2 { tab.click("Redo") }
  play(tab, "R")
  expect tab.is_visible("Done in 3 turns. Nobody could do it in fewer.")
}

test "of two restarts, Undo takes back only the last" {
  tab = open("/kitchens/feet-first")
  for turns in ["L", "RL"] {
    play(tab, turns)
    tab.click("Restart")
  }

  tab.click("Undo")
  expect scores(tab)[0] == "2 par 3" and trail_of(tab) == "0 R [L]"
  for _ in 0..3 { tab.press("z") }
  expect scores(tab)[0] == "0 par 3" and trail_of(tab) == "[0] R L"
}

test "a mark is gone to at once, even during a fall" {
  tab = open("/kitchens/feet-first")
  play(tab, "RL")
  tab.press("left")
  wait(200ms)
  tab.click(mark(1))
  always(
    () => place_of(tab, "cat") == "translate(50.0 50.0)" and room_transform(tab) == "rotate(90.0)",
    () => wait(2s),
  )
}

test "a finger can choose a mark" {
  tab = open("/kitchens/feet-first")
  play(tab, "RL")
  tab.tap(mark(1))
  expect trail_of(tab) == "0 [R] L"
}

test "the keyboard can choose any mark, and left and right still turn the kitchen" {
  tab = open("/kitchens/stepping-stone")
  play(tab, "LRRLL")
  tab.press_in("Sound", "tab")
  for (key, number) in [("up", 4), ("home", 0), ("up", 0), ("end", 5), ("home", 0), ("down", 1)] {
    tab.press(key)
    expect tab.is_focused(mark(number)) and scores(tab)[0] == "5 par 7"
  }

  tab.press(each("enter", "space"))
  expect trail_of(tab) == "0 [L] R R L L"
  tab.press("tab")
  expect tab.is_focused("Turn left")
  tab.press_in(mark(1), "right")
  expect trail_of(tab) == "0 L [R] R L L"
}

test "keys still work once the mark that had the focus has gone" {
  tab = open("/kitchens/stepping-stone")
  play(tab, "LRR")
  tab.press_in(mark(3), "r")
  tab.press("left")
  expect trail_of(tab) == "0 [L]"
}

test "a hint follows the game to another mark, and goes at a Redo" {
  tab = open("/kitchens/feet-first")
  play(tab, "RL")
  tab.click("Hint")
  tab.click(mark(1))
  expect tab.texts(css(".advice")) == ["Turn left. You're 2 turns from done."]
  tab.click("Redo")
  expect tab.count(css(".advice")) == 0
}

test "How to play explains the trail, and names Redo's key" {
  tab = open("/kitchens/feet-first")
  tab.click("How to play")
  expect tab.is_visible("The trail keeps your turns.") and tab.has_text(css("dialog dl"), "Redo")
}

fn is_in_row(tab: BrowserTab, number: Int) -> Bool {
  (row, box) = (tab.bounding_box(css(".trail")), tab.bounding_box(mark(number)))
  row.x <= box.x and box.x + box.width <= row.x + row.width
}

test "on a trail of 1,000 turns, the present mark stays in view and no key press is lost" {
  set_time_limit(120s)
  tab = open("/kitchens/feet-first")
  turns = List.filled(1000, `"left"`).join(",")
  tab.store(
    :local,
    "game/feet-first",
    "\{\"place\":\{\"level\":\"feet-first\"},\"turns\":[{turns}]}",
  )
  tab.resize(540, 900)
  tab.reload()
  expect is_in_row(tab, 1000) and not is_in_row(tab, 900)
  tab.resize(320, 640)
  expect is_in_row(tab, 1000) and not tab.overflows_horizontally(css("html"))

  for _ in 0..20 { tab.press("left") }
  expect scores(tab)[0] == "1020 par 3" and is_in_row(tab, 1020)
  for _ in 0..20 { tab.press("z") }
  expect scores(tab)[0] == "1000 par 3" and is_in_row(tab, 1000)

  tab.press_in(mark(1000), "home")
  for key in ["pagedown", "pagedown", "enter"] { tab.press(key) }
  expect scores(tab)[0] == "20 par 3" and is_in_row(tab, 20)
  tab.reload()
  expect is_in_row(tab, 20) and tab.count(css(".trail button")) == 1021

  before = tab.bounding_box(mark(18))
  tab.click(mark(18))
  expect scores(tab)[0] == "18 par 3" and tab.bounding_box(mark(18)) == before
}
