import json
import random
import test_tabs { BrowserTab, css, open_tab, wait }
import ../rules/draft
import ../rules/kitchen { Kitchen }
import ../rules/spot { RoomSize, Spot }
import ../saving/shelf { Shelf }
import ../scene/words
import ./helpers {
  built, dismiss_notice, narration, notice, open, open_quietly, picture_of, play, remark_of,
  reminder, scores,
}

with test_tabs

test "a kitchen is built, judged at each step, played, and still there afterward" {
  tab = open_quietly("/workshop")
  tab.click("Clear")
  tab.type("Size", "3 × 3")
  expect remark_of(tab) == "It needs a cat or a slice of toast." and tab.is_disabled("Try it")
  tab.click("Cat")
  tab.click("Row 1, column 1: empty")
  expect remark_of(tab) == "Every cat needs a basket." and tab.is_disabled("Copy link")
  tab.click("Basket")
  tab.click("Row 1, column 3: empty")
  expect remark_of(tab) == "It can be won in 2 turns."

  tab.click("Try it")
  expect tab.address() == "/homemade/coB-ooo-ooo"
  play(tab, "RR")
  expect scores(tab) == ["2 par 2", "1 of 1"]
  tab.visit("/workshop")
  expect tab.is_visible("Row 1, column 1: cat") and tab.value("Size") == "3"
}

test "a small kitchen with four utensils is given a verdict" {
  set_time_limit(120s)
  tab = open_quietly("/workshop")
  tab.click("Clear")
  for (thing, row, column) in [
    ("Utensil", 1, 1), ("Utensil", 1, 5), ("Utensil", 3, 5), ("Utensil", 5, 2), ("Cat", 2, 1),
    ("Counter", 2, 5), ("Counter", 4, 5), ("Counter", 5, 4), ("Basket", 5, 5),
  ] {
    tab.click(thing)
    tab.click("Row {row}, column {column}: empty")
  }

  expect remark_of(tab) == "There's no way to win this kitchen."
  tab.click("Try it")
  expect tab.address() == "/homemade/uooou-coooX-oooou-ooooX-ouoXB"
}

test "there are six things to paint" {
  tab = open_quietly("/workshop")
  expect tab.texts(css(".brushes button"))
    == ["Cat", "Toast", "Utensil", "Basket", "Plate", "Counter"]
}

test "a second tap takes a thing away, and Undo brings back even a cleared kitchen" {
  tab = open_quietly("/workshop")
  tab.click("Row 4, column 2: counter")
  expect tab.is_visible("Row 4, column 2: empty")
  tab.click("Clear")
  tab.click("Clear")
  tab.click("Undo")
  expect tab.is_visible("Row 3, column 2: cat") and tab.is_visible("Row 4, column 2: empty")
  tab.click("Undo")
  expect tab.is_visible("Row 4, column 2: counter") and tab.is_disabled("Undo")
}

test "a kitchen that has just changed can't be shared on its old verdict" {
  tab = open_quietly("/workshop")
  expect remark_of(tab) == "It can be won in 2 turns." and tab.is_enabled("Copy link")
  tab.click("Row 5, column 4: basket")
  expect tab.is_disabled("Copy link")
}

test "the copied link leads to the kitchen" {
  tab = open_quietly("/workshop")
  wait(1s)
  tab.click("Copy link")
  link = tab.copied() else panic("nothing was copied")
  expect link.starts_with("http") and link.ends_with("/homemade/ooooo-ooooo-ocooX-oXooo-oooBo")
}

test "a friend who opens the link sees every kind of thing where it was put" {
  tab = open_quietly("/workshop")
  for (thing, square) in [
    ("Toast", "Row 2, column 5"),
    ("Utensil", "Row 5, column 1"),
    ("Plate", "Row 1, column 3"),
  ] {
    tab.click(thing)
    tab.click("{square}: empty")
  }

  wait(1s)
  tab.click("Copy link")
  link = tab.copied() else panic("nothing was copied")
  (_, some(code)) = link.cut_text("/homemade/") else panic("that isn't a kitchen's link")
  friend = open_tab("/homemade/{code}", browser: "friend")
  expect narration(friend)
    == "A kitchen of 5 by 5 squares. Row 1: plate at 3. Row 2: toast at 5. "
      + "Row 3: cat at 2, counter at 5. Row 4: counter at 2. Row 5: utensil at 1, basket at 4."
}

test "Undo doesn't wipe out what another tab has built" {
  first = open_quietly("/workshop")
  second = open_quietly("/workshop")
  first.click("Row 1, column 1: empty")
  second.click("Row 1, column 2: empty")
  expect first.is_visible("Row 1, column 2: counter") and first.is_disabled("Undo")
  expect second.is_visible("Row 1, column 1: counter")
}

test "Undo doesn't wipe out what another tab built while this one was on another screen" {
  first = open_quietly("/workshop")
  second = open_quietly("/workshop")
  first.click("Row 1, column 1: empty")
  first.click("All kitchens")
  second.click("Row 1, column 2: empty")
  first.click("Workshop")
  expect first.is_visible("Row 1, column 2: counter") and first.is_disabled("Undo")
}

test "a tap keeps what another tab has built, even if this one hasn't heard of it" {
  tab = open_quietly("/workshop")
  var theirs = draft.example()
  theirs.paint(Spot { x: 1, y: 0 }, :plate)
  tab.store(:local, "draft", json.encode(theirs), is_heard: false)
  tab.click("Row 1, column 1: empty")
  tab.reload()
  expect tab.is_visible("Row 1, column 1: counter") and tab.is_visible("Row 1, column 2: plate")
}

test "each square's button lies over the square that it names" {
  tab = open_quietly("/workshop")
  button = tab.bounding_box("Row 5, column 4: basket")
  drawn = tab.bounding_box(css(".room [data-thing=basket]"))
  expect (button.x - drawn.x).abs() < 4.0 and (button.y - drawn.y).abs() < 4.0
  expect (button.width - drawn.width).abs() < 8.0
}

test "a kitchen that the browser won't save is still there after it has been tried" {
  tab = open_quietly("/workshop")
  tab.set_storage_full(true)
  tab.click("Row 1, column 1: empty")
  expect tab.is_visible(notice)
  wait(1s)
  tab.click("Try it")
  tab.back()
  expect tab.is_visible("Row 1, column 1: counter")
}

test "a workshop's kitchen that wasn't saved gives way to another tab's later one" {
  first = open("/workshop")
  second = open("/workshop")
  first.set_storage_full(true)
  first.click("Row 1, column 1: empty")
  first.set_storage_full(false)
  second.click("Row 1, column 2: empty")
  second.click("Row 1, column 3: empty")
  expect built(first) == "oXXoo-ooooo-ocooX-oXooo-oooBo"
  first.click("Row 2, column 5: empty")
  for tab in [first, second] {
    expect built(tab) == "oXXoo-ooooX-ocooX-oXooo-oooBo"
    tab.reload()
    expect built(tab) == "oXXoo-ooooX-ocooX-oXooo-oooBo"
  }
}

test "a kitchen that was cleared can be brought back after a look at another screen" {
  tab = open_quietly("/workshop")
  tab.click("Clear")
  tab.click("All kitchens")
  tab.click("Workshop")
  expect tab.is_enabled("Undo")
  tab.click("Undo")
  expect tab.is_visible("Row 3, column 2: cat")
}

type Errand = tap(square: u8) | resize(RoomSize) | clear | undo | look_away
type Errands = List<Errand> where it.size <= 10

// Its Back button leads to the other screen that's quickest to draw.
fn open_workshop() -> BrowserTab {
  tab = open_quietly("/attic")
  tab.click("Workshop")
  tab
}

fn spot_of(square: u8, size: RoomSize) -> Spot {
  Spot { x: Int(square) % size, y: Int(square) / size % size }
}

fn run_errand(tab: BrowserTab, errand: Errand, shown_size: RoomSize) {
  match errand {
    :tap(square) => {
      spot = spot_of(square, shown_size)
      tab.click(css("[aria-label^='Row {spot.y + 1}, column {spot.x + 1}:']"))
    }
    :resize(size) => tab.type("Size", "{size} × {size}")
    :clear => tab.click("Clear")
    :undo => tab.click("Undo")
    :look_away => {
      tab.back()
      tab.click("Workshop")
    }
  }
}

fn is_showing(tab: BrowserTab, expected: Draft) -> Bool {
  picture_of(tab) == words.describe(expected.grid(), :south)
}

test "the workshop shows the latest kitchen, and Undo leads back through the earlier ones" (
  errands: Errands,
  is_storage_full: Bool,
) {
  set_time_limit(120s)
  tab = open_workshop()
  tab.set_storage_full(is_storage_full)
  var latest = draft.example(), earlier = List<Draft>()
  for errand in errands {
    var next = copy latest
    match errand {
      :tap(square) => next.paint(spot_of(square, next.size), :counter)
      :resize(size) => next.size = size
      :clear => next = Draft(next.size)
      :undo => next = earlier.pop() else continue
      :look_away => {}
    }

    run_errand(tab, errand, latest.size)
    if errand != :undo and next != latest { earlier.push(latest) }
    latest = next
    expect is_showing(tab, latest) and tab.is_disabled("Undo") == earlier.is_empty()
  }
}

test "whatever is pressed, a kitchen that another tab saved unheard is at most one Undo away" (
  size: RoomSize,
  tile: Tile,
  errand: Errand,
) {
  set_time_limit(120s)
  tab = open_workshop()
  tab.click("Row 1, column 1: empty")
  var theirs = Draft(size)
  theirs.paint(Spot { x: 1, y: 0 }, tile)
  tab.store(:local, "draft", json.encode(theirs), is_heard: false)

  run_errand(tab, errand, 5)
  if tab.is_enabled("Undo") { tab.click("Undo") }
  tab.reload()
  expect is_showing(tab, theirs)
}

// Its Back button leads to a game in this kitchen.
fn open_workshop_from(code: Str) -> BrowserTab {
  tab = open("/homemade/{code}")
  tab.click("Workshop")
  tab
}

test "two tabs that build and open kitchens at random lose none, whichever saves are refused" {
  set_time_limit(120s)
  var dice = random.new(u64(each(0..6)))
  codes: List<Text> = ["ooB-ooo-coo", "ooo-oBo-coo"]
  tabs = [open_workshop_from(codes[0]), open_workshop_from(codes[1])]
  tabs[0].click("Clear")
  tabs[0].reload()

  // The workshop's kitchen, and the player's own if that one has only been opened.
  var shelf = Shelf<(Draft, Draft?)> { stored: (Draft(5), none) }
  var earlier: List<List<Draft>> = [[], []]
  for _ in 0..60 {
    which = dice.below(2)
    (tab, stored) = (tabs[which], copy shelf.stored)
    (was, own) = shelf.seen_by(which)
    match ["tap", "undo", "open", "room", "reload"][dice.below(5)] {
      "tap" => {
        square = u8(dice.below(3))
        run_errand(tab, :tap(square), was.size)
        var next = copy was
        next.paint(spot_of(square, was.size), :counter)
        if own is some(kitchen) { earlier[which].push(kitchen) }
        earlier[which].push(was)
        shelf.save(which, (next, none))
      }
      "undo" => {
        next = own else (earlier[which].pop() else continue)
        tab.click("Undo")
        shelf.save(which, (next, none))
      }
      "open" => {
        tab.back()
        tab.click("Open in workshop")
        grid = draft.grid_from_code(codes[which]) else panic("that isn't a code")
        shelf.save(which, (draft.from_kitchen(Kitchen(grid)), own else was))
      }
      "room" => {
        shelf.is_full = not shelf.is_full
        tab.set_storage_full(shelf.is_full)
        continue
      }
      else => {
        tab.reload()
        shelf.refused[which] = none
        earlier[which] = []
      }
    }

    expect dismiss_notice(tab) == (shelf.refused[which] is not none)
    if shelf.stored != stored { earlier[1 - which] = [] }
    for index, shown in tabs {
      (latest, set_aside) = shelf.seen_by(index)
      expect is_showing(shown, latest) and shown.is_visible(reminder) == (set_aside is not none)
      expect shown.is_disabled("Undo") == (set_aside is none and earlier[index].is_empty())
    }
  }
}
