import test_tabs { BrowserTab, css, wait }
import ./helpers { mark, open_quietly, play, trail_of }

with test_tabs

const switch = "Warn me of dead ends"

fn open(address: Str) -> BrowserTab {
  tab = open_quietly(address)
  tab.set_frame_rate(10)
  tab
}

test "marks are crossed out behind and ahead, until the other turn drops them" {
  tab = open("/kitchens/feet-first")
  play(tab, "RRLL")
  tab.click(mark(3))
  expect trail_of(tab) == "0 R Rx [Lx] Lx" and tab.texts(css(".crossed")) == ["2", "3", "4"]
  tab.click(mark(1))
  tab.reload()
  wait(1s)
  expect trail_of(tab) == "0 [R] Rx Lx Lx"
  tab.press("left")
  always(() => trail_of(tab) == "0 R [L]", () => wait(2s))
}

test "a dead end that was left while it was being found crosses out nothing else" {
  tab = open("/kitchens/feet-first")
  wait(1s)
  for key in ["right", "right", "z", "left", "left"] {
    tab.press(key)
    wait(4ms)
  }

  always(() => trail_of(tab) == "0 R L [L]", () => wait(2s))
}

test "a dead end that's reached while a search is going on is still found" {
  tab = open("/kitchens/feet-first")
  wait(1s)
  for key in ["right", "right"] { tab.press(key) }
  wait(1s)
  expect trail_of(tab) == "0 R [Rx]"
}

test "an undone restart gets its own crosses back" {
  tab = open("/kitchens/feet-first")
  play(tab, "RR")
  tab.press("r")
  play(tab, "L")
  expect trail_of(tab) == "0 [Lx]"
  for key in ["z", "z"] { tab.press(key) }
  wait(1s)
  expect trail_of(tab) == "0 R [Rx]"
}

test "the switch is on at first, is the same in every tab, and leaves the keys working" {
  first = open("/kitchens/feet-first")
  second = open("/kitchens/stepping-stone")
  expect first.is_checked(switch)
  first.click(switch)
  play(first, "L")
  expect trail_of(first) == "0 [L]" and not second.is_checked(switch)
  second.click(switch)
  wait(1s)
  expect trail_of(first) == "0 [Lx]"
  second.click(switch)
  expect trail_of(first) == "0 [L]"
}
