// Games that the browser won't save.
import random
import test_tabs
import ../rules/game { Game }
import ../rules/spot { Turn }
import ../screens/helpers { dismiss_notice, go_to, notice, open, play, turns_of }
import ../screens/key_model { apply_key }
import ./kitchens { feet_first, homemade, other_homemade, start_at, stepping_stone }
import ./shelf { Shelf }

with test_tabs

test "games that the browser won't save are reported, and last until a reload" {
  set_time_limit(120s)
  tab = open(stepping_stone)
  play(tab, "L")
  tab.set_storage_full(true)
  expect not tab.is_visible(notice)
  play(tab, "RR")
  expect tab.is_visible(notice)
  go_to(tab, feet_first)
  play(tab, "RL")
  go_to(tab, stepping_stone)
  expect turns_of(tab) == 3
  go_to(tab, feet_first)
  expect turns_of(tab) == 2
  tab.visit(stepping_stone)
  expect turns_of(tab) == 1
}

test "once there's room again, the next move saves the whole game" {
  tab = open(stepping_stone)
  tab.set_storage_full(true)
  play(tab, "LR")
  go_to(tab, stepping_stone)
  tab.set_storage_full(false)
  play(tab, "R")
  tab.reload()
  expect turns_of(tab) == 3
}

test "a game that wasn't saved gives way to another tab's later move" {
  first = open(stepping_stone)
  play(first, "L")
  second = open(stepping_stone)
  first.set_storage_full(true)
  play(first, "RR")
  first.click("Workshop")
  first.set_storage_full(false)

  // With the undo, what's saved ends up just as it was.
  (keys, turns) = each(("right", 2), ("right z", 1))
  for key in keys.words() { second.press(key) }
  go_to(first, stepping_stone)
  expect turns_of(first) == turns
}

test "after a refused turn, an undo still spares another tab's homemade game" {
  first = open(homemade)
  second = open(other_homemade)
  first.set_storage_full(true)
  play(first, "LL")
  first.set_storage_full(false)
  play(second, "R")
  first.click("Undo")
  second.reload()
  expect turns_of(second) == 1
}

test "two tabs that play homemade kitchens at random keep the right game, whichever saves are refused" {
  set_time_limit(120s)
  var dice = random.new(u64(each(0..4)))
  places: List<Text> = [homemade, each(homemade, other_homemade)]
  tabs = [open(places[0]), open(places[1])]
  var games = places.map(address => Game(start_at(address)))

  // The kept game's address, turns and mark.
  var shelf = Shelf<(Text, List<Turn>, Int)> { stored: ("", [], 0) }
  for _ in 0..60 {
    which = dice.below(2)
    (tab, address, before) = (tabs[which], places[which], copy games[which].trail)
    step = ["left", "left", "z", "r", "room", "away", "reload"][dice.below(7)]
    match step {
      "room" => {
        shelf.is_full = not shelf.is_full
        tab.set_storage_full(shelf.is_full)
        continue
      }
      "away" => {
        tab.click("Workshop")
        tab.back()
      }
      "reload" => {
        tab.reload()
        shelf.refused[which] = none
      }
      key => {
        apply_key(edit games[which], key)
        tab.press(key)
      }
    }

    (kept_at, turns, present) = shelf.seen_by(which)
    var is_refused = false
    if step is "away" | "reload" {
      games[which] = if kept_at == address {
        Game.resume(before.start, turns[..present], turns[present..])
      } else {
        Game(before.start)
      }
    } else {
      trail = games[which].trail
      if trail != before and (step == "left" or kept_at == address) {
        shelf.save(which, (address, trail.turns, trail.mark))
        is_refused = shelf.refused[which] is not none
      }
    }

    expect dismiss_notice(tab) == is_refused
    expect turns_of(tab) == games[which].trail.mark
  }
}
