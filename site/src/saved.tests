import random
import test_tabs { BrowserTab, css, wait }
import ./rules/levels
import ./scene/words
import ./screens/helpers {
  built, complaint, dismiss_complaint, go_to, mark, narration, open, play, room_transform, trail_of,
  turns_of,
}
import ./rules/spot { Turn }
import ./rules/draft
import ./saving/shelf { Shelf }
import ./screens/key_model { apply_key }

with test_tabs

const stepping_stone = "/kitchens/stepping-stone"
const feet_first = "/kitchens/feet-first"
const homemade = "/homemade/ooB-ooo-coo"
const other_homemade = "/homemade/ooo-oBo-coo"

test "a game is picked up after a reload, and starts again once it has been won" {
  tab = open(stepping_stone)
  play(tab, "LRR")
  (told, room) = (narration(tab), room_transform(tab))
  tab.reload()
  expect turns_of(tab) == 3 and narration(tab) == told and room_transform(tab) == room
  expect told.contains("Row 2: hovering pair at 2.")
  expect told.contains("Row 5: counter at 1, utensil at 3,")

  play(tab, "LLRL")
  expect tab.is_visible("Done in 7 turns. Nobody could do it in fewer.")
  expect tab.attribute(css(".verdict .stars"), "aria-label") == "3 of 3 stars"
  tab.reload()
  expect turns_of(tab) == 0 and tab.is_disabled("Undo")
  tab.visit("/")
  expect tab.texts(css(".total")) == ["3 of 72 stars"]
}

test "each kitchen keeps its own game, and Undo goes back through all of it" {
  set_time_limit(120s)
  tab = open(stepping_stone)
  start = narration(tab)
  play(tab, "LRR")
  tab.click("Workshop")
  go_to(tab, feet_first)
  play(tab, "R")
  go_to(tab, stepping_stone)
  expect turns_of(tab) == 3
  for _ in 0..3 { tab.click("Undo") }
  expect turns_of(tab) == 0 and narration(tab) == start and tab.is_disabled("Undo")
  go_to(tab, feet_first)
  expect turns_of(tab) == 1
}

test "a buttered game reopens buttered, and can be taken back" {
  tab = open("/kitchens/butter-side-down")
  play(tab, "RR")
  tab.reload()
  expect tab.is_visible("Butter on the floor!")
  tab.click("Take it back")
  expect turns_of(tab) == 1
  play(tab, "LR")
  expect tab.is_visible("Done in 3 turns. Nobody could do it in fewer.")
}

test "the last move is kept as soon as it's made, whatever it was" {
  (keys, turns) = each(
    ("right left", 2),
    ("right left z", 1),
    ("right left z z y", 1),
    ("right left r", 0),
    ("right left r z", 2),
    ("right left right", 0),
    ("right left right z", 2),
  )

  tab = open(feet_first)
  for key in keys.words() { tab.press(key) }
  tab.reload()
  expect turns_of(tab) == turns
}

test "what a restart threw away isn't kept" {
  tab = open(feet_first)
  play(tab, "RL")
  tab.click("Restart")
  expect tab.is_enabled("Undo")
  tab.reload()
  expect trail_of(tab) == "[0]" and tab.is_disabled("Undo") and tab.is_disabled("Redo")
}

test "another tab doesn't change a game on screen, but the last move decides what's kept" {
  first = open(stepping_stone)
  second = open(stepping_stone)
  play(first, "LR")
  expect turns_of(second) == 0
  play(second, "L")
  expect turns_of(first) == 2
  first.reload()
  expect turns_of(first) == 1
}

test "a key that does nothing doesn't replace what another tab has kept" {
  first = open(stepping_stone)
  second = open(stepping_stone)
  play(first, "LR")
  second.press(each("r", "z", "y", "h"))
  first.reload()
  expect turns_of(first) == 2
}

fn kept_text(id: Str, turns: Str, ahead: Str = "") -> Text {
  "\{\"place\":\{\"level\":\"{id}\"},\"turns\":[{turns}],\"ahead\":[{ahead}]}"
}

test "everything that an earlier release saved still opens" {
  tab = open(feet_first)
  tiles = `"cat","basket"` + `,"empty"`.repeat(62)
  tab.store(:local, "progress", `{"best":{"feet-first":5}}`)
  tab.store(:local, "muted", "true")
  tab.store(:local, "warns", "false")
  tab.store(
    :local,
    "draft",
    `{"size":3,"tiles":[` + tiles + `],"set_aside":{"size":4,"tiles":[` + tiles + "]}}",
  )
  tab.store(:local, "game/feet-first", kept_text("feet-first", `"right"`, ahead: `"left"`))
  tab.store(
    :local,
    "homemade-game",
    `{"place":{"homemade":"ooB-ooo-coo"},"turns":["left"],"ahead":[]}`,
  )

  tab.reload()
  expect trail_of(tab) == "0 [R] L" and not tab.is_checked("Warn me of dead ends")
  expect tab.attribute("Sound", "aria-pressed") == "false"
  tab.visit(homemade)
  expect trail_of(tab) == "0 [L]"
  tab.visit("/")
  expect tab.texts(css(".total")) == ["2 of 72 stars"]
  tab.visit("/workshop")
  expect built(tab) == "cBo-ooo-ooo"
  tab.click("Undo")
  expect built(tab) == "cBoo-oooo-oooo-oooo"
}

test "a game that was kept before there were trails still opens" {
  tab = open(feet_first)
  tab.store(:local, "game/feet-first", `{"place":{"level":"feet-first"},"turns":["right","left"]}`)
  tab.reload()
  expect turns_of(tab) == 2
  play(tab, "R")
  expect tab.is_visible("Done in 3 turns. Nobody could do it in fewer.")
}

test "a game that can't be read or played out opens at the start, and costs nothing else" {
  set_time_limit(120s)
  tab = open(stepping_stone)
  play(tab, "L")
  tab.visit("/kitchens/butter-side-down")
  play(tab, "RLR")
  tab.click("Play again")
  play(tab, "R")
  expect tab.stored(:local, "game/butter-side-down") == kept_text("butter-side-down", `"right"`)

  damaged = each(
    "crumbs",
    kept_text("butter-side-down", `"right","up"`),
    kept_text("butter-side-down", `"left","right"`),
    kept_text("butter-side-down", `"right"`, ahead: `"right","left"`),
    kept_text("feet-first", `"right"`),
  )

  tab.store(:local, "game/butter-side-down", damaged)
  tab.reload()
  expect turns_of(tab) == 0 and tab.is_disabled("Undo")
  play(tab, "RL")
  tab.reload()
  expect turns_of(tab) == 2
  tab.visit(stepping_stone)
  expect turns_of(tab) == 1
  tab.visit("/")
  expect tab.texts(css(".total")) == ["3 of 72 stars"]
}

test "the next kitchen's game is kept as its own" {
  tab = open(feet_first)
  play(tab, "RLR")
  tab.click("Next kitchen")
  play(tab, "R")
  tab.back()
  expect turns_of(tab) == 0
  tab.forward()
  expect turns_of(tab) == 1
}

test "a homemade game is kept until a turn is made in another homemade kitchen" {
  tab = open(homemade)
  play(tab, "LL")
  tab.visit(feet_first)
  play(tab, "R")
  tab.visit(other_homemade)
  expect turns_of(tab) == 0
  tab.visit(homemade)
  expect turns_of(tab) == 2

  tab.visit(other_homemade)
  play(tab, "R")
  for (address, turns) in [(homemade, 0), (other_homemade, 1), (feet_first, 1)] {
    tab.visit(address)
    expect turns_of(tab) == turns
  }
}

test "an undo or a restart doesn't take the place of another homemade kitchen's game" {
  first = open(homemade)
  second = open(other_homemade)
  play(first, "LL")
  play(second, "R")
  for key in each("z", "r", "r z").words() { first.press(key) }
  first.reload()
  second.reload()
  expect turns_of(first) == 0 and turns_of(second) == 1
}

test "Redo doesn't either, but making the same turn again does" {
  first = open(homemade)
  second = open(other_homemade)
  play(first, "LL")
  first.press("z")
  play(second, "R")
  (key, turns) = each(("y", (0, 1)), ("left", (2, 0)))
  first.press(key)
  first.reload()
  second.reload()
  expect (turns_of(first), turns_of(second)) == turns
}

test "going to a mark doesn't take its place" {
  first = open(homemade)
  second = open(other_homemade)
  play(first, "LL")
  play(second, "R")
  first.click(mark(1))
  first.reload()
  second.reload()
  expect turns_of(first) == 0 and turns_of(second) == 1
}

test "going to another mark decides what's kept, but choosing the present one doesn't" {
  first = open(stepping_stone)
  second = open(stepping_stone)
  play(first, "LRR")
  play(second, "LL")
  (number, turns) = each((1, 1), (3, 2))
  first.click(mark(number))
  second.reload()
  expect turns_of(second) == turns
}

test "an undo spares another kitchen's game even if the other tab's turn hasn't been heard of" {
  tab = open(other_homemade)
  play(tab, "R")
  theirs = tab.stored(:local, "homemade-game")
  tab.visit(homemade)
  play(tab, "LL")
  tab.store(:local, "homemade-game", theirs, is_heard: false)
  tab.click("Undo")
  tab.visit(other_homemade)
  expect turns_of(tab) == 1
}

test "a homemade kitchen has one game, however its address is spelled" {
  tab = open(homemade)
  play(tab, "LL")
  tab.visit(each("/homemade/__B-___-c__", "/homemade/ooB--ooo-coo-", "/homemade/ooB%20ooo%20coo"))
  expect turns_of(tab) == 2
}

test "games that the browser won't save are reported, and last until a reload" {
  set_time_limit(120s)
  tab = open(stepping_stone)
  play(tab, "L")
  tab.set_storage_full(true)
  expect not tab.is_visible(complaint)
  play(tab, "RR")
  expect tab.is_visible(complaint)
  go_to(tab, feet_first)
  play(tab, "RL")
  go_to(tab, stepping_stone)
  expect turns_of(tab) == 3
  go_to(tab, feet_first)
  expect turns_of(tab) == 2
  tab.visit(stepping_stone)
  expect turns_of(tab) == 1
}

test "once there's room again, the next move saves the whole game" {
  tab = open(stepping_stone)
  tab.set_storage_full(true)
  play(tab, "LR")
  go_to(tab, stepping_stone)
  tab.set_storage_full(false)
  play(tab, "R")
  tab.reload()
  expect turns_of(tab) == 3
}

test "the complaint goes when a later move on that screen is saved" {
  tab = open(stepping_stone)
  for is_full in [true, false] {
    tab.set_storage_full(is_full)
    tab.press("left")
    expect tab.is_visible(complaint) == is_full
  }
}

test "a complaint that was dismissed comes back at the next refusal" {
  tab = open(stepping_stone)
  tab.set_storage_full(true)
  for _ in 0..2 {
    tab.press("left")
    expect tab.is_visible(complaint)
    tab.click("Dismiss")
    expect not tab.is_visible(complaint)
  }
}

test "the complaint stays until everything that was refused has been saved" {
  tab = open(feet_first)
  tab.set_storage_full(true)
  play(tab, "R")
  tab.click("Warn me of dead ends")
  tab.set_storage_full(false)
  play(tab, "L")
  expect tab.is_visible(complaint)
  tab.click("Warn me of dead ends")
  expect not tab.is_visible(complaint)
  tab.reload()
  expect turns_of(tab) == 2 and tab.is_checked("Warn me of dead ends")
}

test "the complaint is on every screen until it's dismissed" {
  tab = open(feet_first)
  tab.set_storage_full(true)
  play(tab, "R")
  for link in ["All kitchens", "Workshop"] {
    tab.click(link)
    expect tab.is_visible(complaint)
  }

  tab.click("Dismiss")
  tab.back()
  expect tab.address() == "/" and not tab.is_visible(complaint)
}

test "the complaint stays when what was refused gives way to another tab's save" {
  first = open("/workshop")
  second = open("/workshop")
  first.set_storage_full(true)
  first.click("Row 1, column 1: empty")
  first.set_storage_full(false)
  second.click("Row 1, column 2: empty")
  expect built(first) == built(second)
  expect first.is_visible(complaint) and not second.is_visible(complaint)
}

test "each refusal of a switch or of Open in workshop is reported" {
  target = each("Sound", "Warn me of dead ends", "Open in workshop")
  tab = test_tabs.open_tab(feet_first)
  tab.set_storage_full(true)
  for _ in 0..3 {
    tab.click(target)
    expect dismiss_complaint(tab)
    if tab.address() != feet_first { tab.back() }
  }
}

test "a game that wasn't saved gives way to another tab's later move" {
  first = open(stepping_stone)
  play(first, "L")
  second = open(stepping_stone)
  first.set_storage_full(true)
  play(first, "RR")
  first.click("Workshop")
  first.set_storage_full(false)

  // With the undo, what's saved ends up just as it was.
  (keys, turns) = each(("right", 2), ("right z", 1))
  for key in keys.words() { second.press(key) }
  go_to(first, stepping_stone)
  expect turns_of(first) == turns
}

test "after a refused turn, an undo still spares another tab's homemade game" {
  first = open(homemade)
  second = open(other_homemade)
  first.set_storage_full(true)
  play(first, "LL")
  first.set_storage_full(false)
  play(second, "R")
  first.click("Undo")
  second.reload()
  expect turns_of(second) == 1
}

test "a workshop's kitchen that wasn't saved gives way to another tab's later one" {
  first = open("/workshop")
  second = open("/workshop")
  first.set_storage_full(true)
  first.click("Row 1, column 1: empty")
  first.set_storage_full(false)
  second.click("Row 1, column 2: empty")
  second.click("Row 1, column 3: empty")
  expect built(first) == "oXXoo-ooooo-ocooX-oXooo-oooBo"
  first.click("Row 2, column 5: empty")
  for tab in [first, second] {
    expect built(tab) == "oXXoo-ooooX-ocooX-oXooo-oooBo"
    tab.reload()
    expect built(tab) == "oXXoo-ooooX-ocooX-oXooo-oooBo"
  }
}

test "a switch that wasn't saved gives way to another tab's later choice" {
  first = open(feet_first)
  second = open(feet_first)
  first.set_storage_full(true)
  first.click("Warn me of dead ends")
  first.set_storage_full(false)
  for is_on in [false, true] {
    second.click("Warn me of dead ends")
    expect first.is_checked("Warn me of dead ends") == is_on
  }
}

test "a win after a refused one saves them both, and keeps another tab's" {
  set_time_limit(120s)
  first = open(feet_first)
  first.set_storage_full(true)
  play(first, "RLR")
  first.click("Dismiss")
  first.set_storage_full(false)
  second = open("/kitchens/soft-landing")
  play(second, "LLLRL")
  go_to(first, "/kitchens/butter-side-down")
  play(first, "RLR")
  for tab in [first, second] {
    tab.click("All kitchens")
    expect tab.texts(css(".total")) == ["9 of 72 stars"]
    tab.reload()
    expect tab.texts(css(".total")) == ["9 of 72 stars"]
  }
}

test "any win saves a refused score, and one of another tab's that hasn't been heard of stays" {
  tab = open(feet_first)
  tab.set_storage_full(true)
  play(tab, "RLR")
  tab.set_storage_full(false)
  tab.store(:local, "progress", `{"best":{"feet-first":5,"soft-landing":5}}`, is_heard: false)
  if each(true, false) {
    tab.click("Play again")
    play(tab, "RLLRR")
  } else {
    tab.click("Workshop")
    wait(1s)
    tab.click("Try it")
    play(tab, "RL")
  }

  expect tab.is_visible("Spotless!")
  tab.visit("/")
  expect tab.texts(css(".total")) == ["6 of 72 stars"]
}

// A test can't see a style's animation, so this looks for the class that cuts them short.
test "a reopened game has no entrance until its next move, and a new one still has" {
  tab = open(stepping_stone)
  expect tab.count(css(".as-left")) == 0
  play(tab, "LR")
  tab.reload()
  expect tab.count(css(".as-left")) == 1
  tab.press(each("left", "z", "r"))
  expect tab.count(css(".as-left")) == 0
}

const addresses: List<Text> = [feet_first, "/kitchens/butter-side-down", homemade, other_homemade]

fn start_at(address: Str) -> Kitchen {
  if address.strip_prefix("/homemade/") is some(code) {
    return Kitchen(draft.grid_from_code(code) else panic("that isn't a code"))
  }

  level = levels.all.first_where(level => address == "/kitchens/{level.id}")
    else panic("that isn't a level")
  level.kitchen()
}

// What a tab is showing, in the model.
data Sitting { address: Text, game: Game }

// `left` has the game that the last move left at each address.
fn sit_at(address: Str, left: Map<Text, Game>) -> Sitting {
  start = start_at(address)
  var game = Game(start)
  if left.get(address) is some(was) and was.trail.kitchen().verdict() != :won {
    for turn in was.trail.turns { _ = game.turn(turn) }
    _ = game.go_to(was.trail.mark)
  }

  Sitting { address, game }
}

test "two tabs that play and wander at random always reopen the last move's game" {
  set_time_limit(120s)
  var dice = random.new(u64(each(0..4)))
  tabs = [open(homemade), open(homemade)]
  var left = Map<Text, Game>(), last_homemade = ""
  var sittings: List<Sitting> = [sit_at(homemade, left), sit_at(homemade, left)]
  for _ in 0..120 {
    which = dice.below(2)
    (tab, address) = (tabs[which], copy sittings[which].address)
    before = copy sittings[which].game.trail
    key = ["left", "left", "right", "right", "z", "y", "r", "mark", "away", "away"][dice.below(10)]
    number = dice.below(before.turns.size + 1)
    match key {
      "away" => {
        sittings[which] = sit_at(addresses[dice.below(addresses.size)], left)
        tab.visit(sittings[which].address)
      }
      "mark" => {
        _ = sittings[which].game.go_to(number)
        tab.click(mark(number))
      }
      else => {
        apply_key(edit sittings[which].game, key)
        tab.press(key)
      }
    }

    turns = sittings[which].game.trail.turns.map(turn => if turn == :left { "L" } else { "R" })
    expect trail_of(tab).bytes.filter(letter => letter is 'L' | 'R') == turns.join("").bytes

    if key != "away" and sittings[which].game.trail != before {
      if address.starts_with("/homemade") and key is "left" | "right" {
        _ = left.swap_remove(last_homemade)
        last_homemade = address
      }

      if address.starts_with("/kitchens") or address == last_homemade {
        left[address] = sittings[which].game
      }
    }

    for index, sitting in sittings {
      trail = sitting.game.trail
      expect turns_of(tabs[index]) == trail.mark
      expect narration(tabs[index]) == words.describe(trail.kitchen().grid, trail.kitchen().floor)
    }
  }
}

test "two tabs that play homemade kitchens at random keep the right game, whichever saves are refused" {
  set_time_limit(120s)
  var dice = random.new(u64(each(0..4)))
  places: List<Text> = [homemade, each(homemade, other_homemade)]
  tabs = [open(places[0]), open(places[1])]
  var games = places.map(address => Game(start_at(address)))

  // The kept game's address, turns and mark.
  var shelf = Shelf<(Text, List<Turn>, Int)> { stored: ("", [], 0) }
  for _ in 0..60 {
    which = dice.below(2)
    (tab, address, before) = (tabs[which], places[which], copy games[which].trail)
    step = ["left", "left", "z", "r", "room", "away", "reload"][dice.below(7)]
    match step {
      "room" => {
        shelf.is_full = not shelf.is_full
        tab.set_storage_full(shelf.is_full)
        continue
      }
      "away" => {
        tab.click("Workshop")
        tab.back()
      }
      "reload" => {
        tab.reload()
        shelf.refused[which] = none
      }
      key => {
        apply_key(edit games[which], key)
        tab.press(key)
      }
    }

    (kept_at, turns, present) = shelf.seen_by(which)
    var is_refused = false
    if step is "away" | "reload" {
      games[which] = if kept_at == address {
        Game.resume(before.start, turns[..present], turns[present..])
      } else {
        Game(before.start)
      }
    } else {
      trail = games[which].trail
      if trail != before and (step == "left" or kept_at == address) {
        shelf.save(which, (address, trail.turns, trail.mark))
        is_refused = shelf.refused[which] is not none
      }
    }

    expect dismiss_complaint(tab) == is_refused
    expect turns_of(tab) == games[which].trail.mark
  }
}

// Each is a kitchen's place in the list, and a way to win it.
const wins: List<(Int, Text)> = [
  (0, "RLR"), (0, "RLLRR"), (0, "RLLRLRR"), (1, "RLR"), (2, "LRRRL"), (4, "LLLRL"),
]

// What the list should say of the first five kitchens, once these have been won.
fn bests_after(won: [(Int, Text)]) -> List<Text> {
  List.filled_by(5, index => {
    par = levels.all[index].par
    best = won.filter(win => win.0 == index).map(win => win.1.size).min()
    if best is some(turns) { "Best {turns}, par {par}" } else { "Par {par}" }
  })
}

fn bests_of(tab: BrowserTab) -> List<Text> { tab.texts(css("li small"))[..5] }

test "two tabs that win at random lose no score, whichever saves are refused" {
  set_time_limit(120s)
  var dice = random.new(u64(each(0..8)))
  tabs = [open("/"), open("/")]
  var kept = List<(Int, Text)>(), refused: List<List<(Int, Text)>> = [[], []]
  for _ in 0..6 {
    (which, is_full) = (dice.below(2), dice.below(2) == 0)
    (tab, win) = (tabs[which], wins[dice.below(wins.size)])
    tab.set_storage_full(is_full)
    tab.click(css("li a[href='/kitchens/{levels.all[win.0].id}']"))
    for letter in win.1.chars {
      tab.press(if letter == 'R' { "right" } else { "left" })
    }

    tab.click("All kitchens")

    // The very same win again may leave nothing new to save, and so nothing to refuse.
    expect dismiss_complaint(tab) == is_full or (is_full and kept.has(win))
    refused[which].push(win)
    if not is_full { kept.append(replace(edit refused[which], [])) }
    for index, shown in tabs { expect bests_of(shown) == bests_after(kept + refused[index]) }
  }

  tabs[0].reload()
  expect bests_of(tabs[0]) == bests_after(kept)
}
