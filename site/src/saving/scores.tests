// Scores that the browser won't save. Those that it does are tested in screens/home.tests.
import random
import test_tabs { BrowserTab, css, wait }
import ../rules/levels
import ../screens/helpers { dismiss_notice, go_to, open, play }
import ./kitchens { feet_first }

with test_tabs

test "a win after a refused one saves them both, and keeps another tab's" {
  set_time_limit(120s)
  first = open(feet_first)
  first.set_storage_full(true)
  play(first, "RLR")
  first.click("Dismiss")
  first.set_storage_full(false)
  second = open("/kitchens/soft-landing")
  play(second, "LLLRL")
  go_to(first, "/kitchens/butter-side-down")
  play(first, "RLR")
  for tab in [first, second] {
    tab.click("All kitchens")
    expect tab.texts(css(".total")) == ["9 of 72 stars"]
    tab.reload()
    expect tab.texts(css(".total")) == ["9 of 72 stars"]
  }
}

test "any win saves a refused score, and one of another tab's that hasn't been heard of stays" {
  tab = open(feet_first)
  tab.set_storage_full(true)
  play(tab, "RLR")
  tab.set_storage_full(false)
  tab.store(:local, "progress", `{"best":{"feet-first":5,"soft-landing":5}}`, is_heard: false)
  if each(true, false) {
    tab.click("Play again")
    play(tab, "RLLRR")
  } else {
    tab.click("Workshop")
    wait(1s)
    tab.click("Try it")
    play(tab, "RL")
  }

  expect tab.is_visible("Spotless!")
  tab.visit("/")
  expect tab.texts(css(".total")) == ["6 of 72 stars"]
}

// Each is a kitchen's place in the list, and a way to win it.
const wins: List<(Int, Text)> = [
  (0, "RLR"), (0, "RLLRR"), (0, "RLLRLRR"), (1, "RLR"), (2, "LRRRL"), (4, "LLLRL"),
]

// What the list should say of the first five kitchens, once these have been won.
fn bests_after(won: [(Int, Text)]) -> List<Text> {
  List.filled_by(5, index => {
    par = levels.all[index].par
    best = won.filter(win => win.0 == index).map(win => win.1.size).min()
    if best is some(turns) { "Best {turns}, par {par}" } else { "Par {par}" }
  })
}

fn bests_of(tab: BrowserTab) -> List<Text> { tab.texts(css("li small"))[..5] }

test "two tabs that win at random lose no score, whichever saves are refused" {
  set_time_limit(120s)
  var dice = random.new(u64(each(0..8)))
  tabs = [open("/"), open("/")]
  var kept = List<(Int, Text)>(), refused: List<List<(Int, Text)>> = [[], []]
  for _ in 0..6 {
    (which, is_full) = (dice.below(2), dice.below(2) == 0)
    (tab, win) = (tabs[which], wins[dice.below(wins.size)])
    tab.set_storage_full(is_full)
    tab.click(css("li a[href='/kitchens/{levels.all[win.0].id}']"))
    for letter in win.1.chars {
      tab.press(if letter == 'R' { "right" } else { "left" })
    }

    tab.click("All kitchens")

    // The very same win again may leave nothing new to save, and so nothing to refuse.
    expect dismiss_notice(tab) == is_full or (is_full and kept.has(win))
    refused[which].push(win)
    if not is_full { kept.append(replace(edit refused[which], [])) }
    for index, shown in tabs { expect bests_of(shown) == bests_after(kept + refused[index]) }
  }

  tabs[0].reload()
  expect bests_of(tabs[0]) == bests_after(kept)
}
