import test_tabs { BrowserTab, css, open_blank_tab, wait }

// The simulated browser has no sound, so a test that leaves it on has to run in a real one, slowly.
pub fn open_quietly(address: Str) -> BrowserTab {
  tab = open_blank_tab()
  tab.store(:local, "muted", "true")
  tab.visit(address)
  tab
}

// Plays turns such as "RLR" with the arrow keys, and waits for each to finish.
pub fn play(tab: BrowserTab, turns: Str) {
  for letter in turns.chars {
    tab.press(if letter == 'R' { "right" } else { "left" })
    wait(3s)
  }
}

pub fn scores(tab: BrowserTab) -> List<Text> { tab.texts(css(".scoreboard dd")) }

// The trail as a screen reader has it, as in "0 R [L] Lx". The present mark is in brackets, and one
// that's crossed out has an x.
pub fn trail_of(tab: BrowserTab) -> Text {
  present = tab.name_of(css(".trail [aria-current=step]"))
  marks = List.filled_by(tab.count(css(".trail button")), number => {
    name = tab.name_of(mark(number))
    sign = match name.strip_prefix("Mark {number}, ") else name {
      "start" => "0"
      "left" => "L"
      "right" => "R"
      "left, crossed out" => "Lx"
      "right, crossed out" => "Rx"
      else => panic("mark {number} is called {name}")
    }

    if name == present { "[{sign}]" } else { sign }
  })

  marks.join(" ")
}

pub fn mark(number: Int) -> Text { css("#mark-{number}") }

// Where a thing is drawn, in hundredths of a square from the middle of the unturned room.
pub fn place_of(tab: BrowserTab, thing: Str) -> Text? {
  tab.attribute(css("main .room [data-thing='{thing}']"), "transform")
}

pub fn room_transform(tab: BrowserTab) -> Text? { tab.attribute(css("main .room"), "transform") }

// Takes hold of the middle of the top or bottom edge, and drags sideways by a part of the width.
pub fn twist(tab: BrowserTab, height: F64, distance: F64) {
  table = css(".turntable")
  side = tab.bounding_box(table).width
  tab.point_at(table, side * 0.5, side * height)
  tab.pointer_down()
  for part in [0.5, 1.0] {
    tab.point_at(table, side * (0.5 + distance * part), side * height)
  }
}

table letter_for(name: Str) -> Text {
  "empty"          => "o"
  "counter"        => "X"
  "cat"            => "c"
  "toast"          => "t"
  "utensil"        => "u"
  "basket"         => "B"
  "plate"          => "P"
  "hovering pair"  => "h"
  "cat in basket"  => "Z"
  "toast on plate" => "S"
  else             => "?"
}

// The workshop's kitchen as it would be written in a link, read from the names of its squares.
pub fn built(tab: BrowserTab) -> Text {
  size = tab.value("Size").to_int() else panic("the size isn't a number")
  rows = List.filled_by(size, y => {
    List
      .filled_by(size, x => {
        place = "Row {y + 1}, column {x + 1}: "
        letter_for(tab.name_of(css("[aria-label^='{place}']")).replace(place, ""))
      })
      .join("")
  })

  rows.join("-")
}

pub const reminder = "Undo brings your own kitchen back."
pub const complaint = "Your changes couldn't be saved on this device."

// Returns whether there was one.
pub fn dismiss_complaint(tab: BrowserTab) -> Bool {
  is_showing = tab.is_visible(complaint)
  if is_showing { tab.click("Dismiss") }
  is_showing
}

// A model of one thing that's kept by a browser with two tabs. A tab's refused value stands in that
// tab, until it's reloaded or any tab saves another.
pub data Shelf<T> { stored: T, refused: List<T?> = [none, none], is_full: Bool = false }

pub fn Shelf.seen_by<T: Copy>(self, tab: Int) -> T { @refused[tab] else @stored }

// Even a full browser takes what it has already.
pub fn Shelf.save<T: Copy + Equal + Owned>(edit self, tab: Int, value: T) {
  if value == @stored {
    @refused[tab] = none
  } else if @is_full {
    @refused[tab] = value
  } else {
    @stored = value
    @refused = [none, none]
  }
}
