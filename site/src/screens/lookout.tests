import test_tabs { BrowserTab, css, wait }
import ./helpers { mark, open, play, scores, trail_of, twist }

with test_tabs

const switch = "Warn me of dead ends"

test "marks are crossed out behind and ahead, until the other turn drops them" {
  tab = open("/kitchens/feet-first")
  play(tab, "RRLL")
  tab.click(mark(3))
  expect trail_of(tab) == "0 R Rx [Lx] Lx" and tab.texts(css(".crossed")) == ["2", "3", "4"]
  tab.click(mark(1))
  tab.reload()
  wait(1s)
  expect trail_of(tab) == "0 [R] Rx Lx Lx"
  tab.press("left")
  always(() => trail_of(tab) == "0 R [L]", () => wait(2s))
}

test "a dead end that was left while it was being found crosses out nothing else" {
  tab = open("/kitchens/feet-first")
  wait(1s)
  for key in ["right", "right", "z", "left", "left"] {
    tab.press(key)
    wait(4ms)
  }

  always(() => trail_of(tab) == "0 R L [L]", () => wait(2s))
}

test "a dead end that's reached while a search is going on is still found" {
  tab = open("/kitchens/feet-first")
  wait(1s)
  for key in ["right", "right"] { tab.press(key) }
  wait(1s)
  expect trail_of(tab) == "0 R [Rx]"
}

test "an undone restart gets its own crosses back" {
  tab = open("/kitchens/feet-first")
  play(tab, "L")
  expect trail_of(tab) == "0 [Lx]"
  tab.press("r")
  play(tab, "RR")
  tab.press("r")
  wait(1s)
  expect trail_of(tab) == "[0]"
  tab.press("z")
  wait(1s)
  expect trail_of(tab) == "0 R [Rx]"
}

test "the switch is on at first, is the same in every tab, and leaves the keys working" {
  first = open("/kitchens/feet-first")
  second = open("/kitchens/stepping-stone")
  expect first.is_checked(switch)
  first.click(switch)
  play(first, "L")
  expect trail_of(first) == "0 [L]" and not second.is_checked(switch)
  second.click(switch)
  wait(1s)
  expect trail_of(first) == "0 [Lx]"
  second.click(switch)
  expect trail_of(first) == "0 [L]"
}

// The warning's words and its button, or nothing.
fn warning(tab: BrowserTab) -> List<Text> { tab.texts(css("[role=status] .dead-end > *")) }

const lost = "It can't be won from here."

test "a dead end is warned of, and Go back leads out of it at no cost" {
  tab = open("/kitchens/feet-first")
  play(tab, "R")
  expect warning(tab) == []
  play(tab, "RL")
  expect trail_of(tab) == "0 R Rx [Lx]" and warning(tab) == [lost, "Go back 2 turns"]
  tab.click("Go back 2 turns")
  expect scores(tab)[0] == "1 par 3" and warning(tab) == [] and trail_of(tab) == "0 [R] Rx Lx"
  play(tab, "L")
  expect trail_of(tab) == "0 R [L]"
  play(tab, "R")
  expect tab.is_visible("Done in 3 turns. Nobody could do it in fewer.")
  expect tab.attribute(css(".verdict .stars"), "aria-label") == "3 of 3 stars"
}

test "the warning waits for the fall, takes no focus, and is there on reopening" {
  tab = open("/kitchens/feet-first")
  tab.click("Turn left")
  always(() => warning(tab) == [], () => wait(400ms))
  wait(2s)
  expect warning(tab) == [lost, "Go back 1 turn"] and tab.is_focused("Turn left")
  tab.reload()
  wait(100ms)
  expect warning(tab) == [lost, "Go back 1 turn"]
}

test "the warning stays through an undo within a dead end, and a drag that swings back" {
  tab = open("/kitchens/feet-first")
  play(tab, "LL")
  tab.press("z")
  always(
    () => warning(tab) == [lost, "Go back 1 turn"],
    () => {
      wait(1s)
      twist(tab, 0.1, 0.06)
      tab.pointer_up()
      wait(1s)
    },
  )
}

test "a buttered game offers Go back in its own panel, if that's more than one turn" {
  tab = open("/kitchens/butter-side-down")
  play(tab, "RLLL")
  expect tab.is_visible("Butter on the floor!") and warning(tab) == []
  expect tab.texts(css(".verdict button")) == ["Take it back", "Go back 2 turns"]
  if each(true, false) {
    tab.click("Take it back")
    expect scores(tab)[0] == "3 par 3" and warning(tab) == [lost, "Go back 1 turn"]
    tab.click("Go back 1 turn")
  } else {
    tab.click("Go back 2 turns")
  }

  play(tab, "R")
  expect tab.is_visible("Done in 3 turns. Nobody could do it in fewer.")
  tab.click("Play again")
  play(tab, "RR")
  expect tab.texts(css(".verdict button")) == ["Take it back"] and trail_of(tab) == "0 R [Rx]"
}

test "with warnings off nothing is said unless it's asked for, even after a reload" {
  tab = open("/kitchens/feet-first")
  tab.click(switch)
  play(tab, "L")
  tab.reload()
  wait(1s)
  expect not tab.is_checked(switch) and scores(tab)[0] == "1 par 3"
  expect warning(tab) == [] and trail_of(tab) == "0 [L]"
  tab.click("Hint")
  expect tab.texts(css(".advice")) == ["{lost} Undo 1 turn."] and warning(tab) == []
  tab.click(switch)
  wait(100ms)
  expect trail_of(tab) == "0 [Lx]" and warning(tab) == ["{lost} Undo 1 turn.", "Go back 1 turn"]
}

test "switching warnings off takes away the crosses and Go back of a buttered game too" {
  tab = open("/kitchens/butter-side-down")
  play(tab, "RLLL")
  tab.click(switch)
  expect tab.texts(css(".verdict button")) == ["Take it back"] and trail_of(tab) == "0 R L L [L]"
}

test "a kitchen that can't be won from its start has no warning or cross" {
  tab = open("/homemade/uooou-coooX-oooou-ooooX-ouoXB")
  play(tab, "L")
  expect warning(tab) == [] and trail_of(tab) == "0 [L]"
}

test "where the solver gives up nothing is said, but butter is still crossed out" {
  set_time_limit(120s)
  tab = open("/homemade/ooXoXooo-oooutooX-oXoooooX-XXcooooo-ooooooXP-oooooXXo-uooXoooo-ouXcBuBo")
  wait(1s)
  expect warning(tab) == [] and trail_of(tab) == "[0]"
  play(tab, "L")
  expect warning(tab) == [] and trail_of(tab) == "0 [L]"
  tab.click("Undo")
  play(tab, "R")
  expect tab.is_visible("Butter on the floor!") and trail_of(tab) == "0 [Rx]"
}

test "a warning follows its own tab's game, until a reload brings another's" {
  first = open("/kitchens/stepping-stone")
  second = open("/kitchens/stepping-stone")
  play(first, "LRR")
  play(second, "LL")
  first.click(mark(1))
  expect scores(second)[0] == "2 par 7" and warning(second) == [lost, "Go back 1 turn"]
  second.reload()
  wait(1s)
  expect scores(second)[0] == "1 par 7" and trail_of(second) == "0 [L] R R"
  expect warning(second) == []
}
