// Which game is kept when two tabs play.
import random
import test_tabs
import ../rules/game { Game }
import ../scene/words
import ../screens/helpers { mark, narration, open, play, trail_of, turns_of }
import ../screens/key_model { apply_key }
import ./kitchens { feet_first, homemade, other_homemade, start_at, stepping_stone }

with test_tabs

test "another tab doesn't change a game on screen, but the last move decides what's kept" {
  first = open(stepping_stone)
  second = open(stepping_stone)
  play(first, "LR")
  expect turns_of(second) == 0
  play(second, "L")
  expect turns_of(first) == 2
  first.reload()
  expect turns_of(first) == 1
}

test "a key that does nothing doesn't replace what another tab has kept" {
  first = open(stepping_stone)
  second = open(stepping_stone)
  play(first, "LR")
  second.press(each("r", "z", "y", "h"))
  first.reload()
  expect turns_of(first) == 2
}

test "going to another mark decides what's kept, but choosing the present one doesn't" {
  first = open(stepping_stone)
  second = open(stepping_stone)
  play(first, "LRR")
  play(second, "LL")
  (number, turns) = each((1, 1), (3, 2))
  first.click(mark(number))
  second.reload()
  expect turns_of(second) == turns
}

test "an undo or a restart doesn't take the place of another homemade kitchen's game" {
  first = open(homemade)
  second = open(other_homemade)
  play(first, "LL")
  play(second, "R")
  for key in each("z", "r", "r z").words() { first.press(key) }
  first.reload()
  second.reload()
  expect turns_of(first) == 0 and turns_of(second) == 1
}

test "Redo doesn't either, but making the same turn again does" {
  first = open(homemade)
  second = open(other_homemade)
  play(first, "LL")
  first.press("z")
  play(second, "R")
  (key, turns) = each(("y", (0, 1)), ("left", (2, 0)))
  first.press(key)
  first.reload()
  second.reload()
  expect (turns_of(first), turns_of(second)) == turns
}

test "going to a mark doesn't take its place" {
  first = open(homemade)
  second = open(other_homemade)
  play(first, "LL")
  play(second, "R")
  first.click(mark(1))
  first.reload()
  second.reload()
  expect turns_of(first) == 0 and turns_of(second) == 1
}

test "an undo spares another kitchen's game even if the other tab's turn hasn't been heard of" {
  tab = open(other_homemade)
  play(tab, "R")
  theirs = tab.stored(:local, "homemade-game")
  tab.visit(homemade)
  play(tab, "LL")
  tab.store(:local, "homemade-game", theirs, is_heard: false)
  tab.click("Undo")
  tab.visit(other_homemade)
  expect turns_of(tab) == 1
}

const addresses: List<Text> = [feet_first, "/kitchens/butter-side-down", homemade, other_homemade]

// What a tab is showing, in the model.
data Sitting { address: Text, game: Game }

// `left` has the game that the last move left at each address.
fn sit_at(address: Str, left: Map<Text, Game>) -> Sitting {
  start = start_at(address)
  var game = Game(start)
  if left.get(address) is some(was) and was.trail.kitchen().verdict() != :won {
    for turn in was.trail.turns { _ = game.turn(turn) }
    _ = game.go_to(was.trail.mark)
  }

  Sitting { address, game }
}

test "two tabs that play and wander at random always reopen the last move's game" {
  set_time_limit(120s)
  var dice = random.new(u64(each(0..4)))
  tabs = [open(homemade), open(homemade)]
  var left = Map<Text, Game>(), last_homemade = ""
  var sittings: List<Sitting> = [sit_at(homemade, left), sit_at(homemade, left)]
  for _ in 0..120 {
    which = dice.below(2)
    (tab, address) = (tabs[which], copy sittings[which].address)
    before = copy sittings[which].game.trail
    key = ["left", "left", "right", "right", "z", "y", "r", "mark", "away", "away"][dice.below(10)]
    number = dice.below(before.turns.size + 1)
    match key {
      "away" => {
        sittings[which] = sit_at(addresses[dice.below(addresses.size)], left)
        tab.visit(sittings[which].address)
      }
      "mark" => {
        _ = sittings[which].game.go_to(number)
        tab.click(mark(number))
      }
      else => {
        apply_key(edit sittings[which].game, key)
        tab.press(key)
      }
    }

    turns = sittings[which].game.trail.turns.map(turn => if turn == :left { "L" } else { "R" })
    expect trail_of(tab).bytes.filter(letter => letter is 'L' | 'R') == turns.join("").bytes

    if key != "away" and sittings[which].game.trail != before {
      if address.starts_with("/homemade") and key is "left" | "right" {
        _ = left.swap_remove(last_homemade)
        last_homemade = address
      }

      if address.starts_with("/kitchens") or address == last_homemade {
        left[address] = sittings[which].game
      }
    }

    for index, sitting in sittings {
      trail = sitting.game.trail
      expect turns_of(tabs[index]) == trail.mark
      expect narration(tabs[index]) == words.describe(trail.kitchen().grid, trail.kitchen().floor)
    }
  }
}
