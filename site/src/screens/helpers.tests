import test_tabs { BrowserTab, css, open_blank_tab, wait }

// The simulated browser has no sound, so a test that leaves it on has to run in a real one, slowly.
pub fn open_quietly(address: Str) -> BrowserTab {
  tab = open_blank_tab()
  tab.store(:local, "muted", "true")
  tab.visit(address)
  tab
}

// A test that doesn't watch the falls is much quicker with few frames.
pub fn open(address: Str) -> BrowserTab {
  tab = open_quietly(address)
  tab.set_frame_rate(10)
  tab
}

// Goes to one of the 24 kitchens by the page's own links, so that it isn't reloaded.
pub fn go_to(tab: BrowserTab, address: Str) {
  tab.click("All kitchens")
  tab.click(css("li a[href='{address}']"))
}

// Plays turns such as "RLR" with the arrow keys, and waits for each to finish.
pub fn play(tab: BrowserTab, turns: Str) {
  for letter in turns.chars {
    tab.press(if letter == 'R' { "right" } else { "left" })
    wait(3s)
  }
}

pub fn scores(tab: BrowserTab) -> List<Text> { tab.texts(css(".scoreboard dd")) }

pub fn turns_of(tab: BrowserTab) -> Int {
  scores(tab)[0].cut(' ').0.to_int() else panic("the turns aren't a number")
}

fn only_text(tab: BrowserTab, selector: Str) -> Text {
  [text] = tab.texts(css(selector)) else panic("there isn't exactly one {selector}")
  text
}

// What a screen reader is told after a move.
pub fn narration(tab: BrowserTab) -> Text { only_text(tab, "main > [aria-live]") }

// The words that the drawing of a kitchen is labeled with.
pub fn picture_of(tab: BrowserTab, within: Str = ".stage") -> Text {
  tab.attribute(css("{within} svg.art"), "aria-label") else panic("the picture has no label")
}

// The trail as a screen reader has it, as in "0 R [L] Lx". The present mark is in brackets, and one
// that's crossed out has an x.
pub fn trail_of(tab: BrowserTab) -> Text {
  present = tab.name_of(css(".trail [aria-current=step]"))
  marks = List.filled_by(tab.count(css(".trail button")), number => {
    name = tab.name_of(mark(number))
    sign = match name.strip_prefix("Mark {number}, ") else name {
      "start" => "0"
      "left" => "L"
      "right" => "R"
      "left, crossed out" => "Lx"
      "right, crossed out" => "Rx"
      else => panic("mark {number} is called {name}")
    }

    if name == present { "[{sign}]" } else { sign }
  })

  marks.join(" ")
}

pub fn mark(number: Int) -> Text { css("#mark-{number}") }

// Where a thing is drawn, in hundredths of a square from the middle of the unturned room.
pub fn place_of(tab: BrowserTab, thing: Str) -> Text? {
  tab.attribute(css("main .room [data-thing='{thing}']"), "transform")
}

pub fn room_transform(tab: BrowserTab) -> Text? { tab.attribute(css("main .room"), "transform") }

// Takes hold of the middle of the top or bottom edge, and drags sideways by a part of the width.
pub fn twist(tab: BrowserTab, height: F64, distance: F64) {
  table = css(".turntable")
  side = tab.bounding_box(table).width
  tab.point_at(table, side * 0.5, side * height)
  tab.pointer_down()
  for part in [0.5, 1.0] {
    tab.point_at(table, side * (0.5 + distance * part), side * height)
  }
}

table letter_for(name: Str) -> Text {
  "empty"          => "o"
  "counter"        => "X"
  "cat"            => "c"
  "toast"          => "t"
  "utensil"        => "u"
  "basket"         => "B"
  "plate"          => "P"
  "hovering pair"  => "h"
  "cat in basket"  => "Z"
  "toast on plate" => "S"
  else             => "?"
}

// The workshop's kitchen as it would be written in a link, read from the names of its squares.
pub fn built(tab: BrowserTab) -> Text {
  size = tab.value("Size").to_int() else panic("the size isn't a number")
  rows = List.filled_by(size, y => {
    List
      .filled_by(size, x => {
        place = "Row {y + 1}, column {x + 1}: "
        letter_for(tab.name_of(css("[aria-label^='{place}']")).replace(place, ""))
      })
      .join("")
  })

  rows.join("-")
}

// The workshop's verdict, once it has had time to reach one.
pub fn remark_of(tab: BrowserTab) -> Text {
  wait(1s)
  only_text(tab, ".remark")
}

pub const reminder = "Undo brings your own kitchen back."
pub const notice = "Your changes couldn't be saved on this device."

// Returns whether there was one.
pub fn dismiss_notice(tab: BrowserTab) -> Bool {
  is_showing = tab.is_visible(notice)
  if is_showing { tab.click("Dismiss") }
  is_showing
}
