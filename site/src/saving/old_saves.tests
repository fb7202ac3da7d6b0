// What an earlier release saved, and what has been damaged since.
import test_tabs { css }
import ../screens/helpers { built, open, play, trail_of, turns_of }
import ./kitchens { feet_first, homemade, stepping_stone }

with test_tabs

fn kept_text(id: Str, turns: Str, ahead: Str = "") -> Text {
  "\{\"place\":\{\"level\":\"{id}\"},\"turns\":[{turns}],\"ahead\":[{ahead}]}"
}

test "everything that an earlier release saved still opens" {
  tab = open(feet_first)
  tiles = `"cat","basket"` + `,"empty"`.repeat(62)
  tab.store(:local, "progress", `{"best":{"feet-first":5}}`)
  tab.store(:local, "muted", "true")
  tab.store(:local, "warns", "false")
  tab.store(
    :local,
    "draft",
    `{"size":3,"tiles":[` + tiles + `],"set_aside":{"size":4,"tiles":[` + tiles + "]}}",
  )
  tab.store(:local, "game/feet-first", kept_text("feet-first", `"right"`, ahead: `"left"`))
  tab.store(
    :local,
    "homemade-game",
    `{"place":{"homemade":"ooB-ooo-coo"},"turns":["left"],"ahead":[]}`,
  )

  tab.reload()
  expect trail_of(tab) == "0 [R] L" and not tab.is_checked("Warn me of dead ends")
  expect tab.attribute("Sound", "aria-pressed") == "false"
  tab.visit(homemade)
  expect trail_of(tab) == "0 [L]"
  tab.visit("/")
  expect tab.texts(css(".total")) == ["2 of 72 stars"]
  tab.visit("/workshop")
  expect built(tab) == "cBo-ooo-ooo"
  tab.click("Undo")
  expect built(tab) == "cBoo-oooo-oooo-oooo"
}

test "a game that was kept before there were trails still opens" {
  tab = open(feet_first)
  tab.store(:local, "game/feet-first", `{"place":{"level":"feet-first"},"turns":["right","left"]}`)
  tab.reload()
  expect turns_of(tab) == 2
  play(tab, "R")
  expect tab.is_visible("Done in 3 turns. Nobody could do it in fewer.")
}

test "a kitchen that was saved before there were pairs in the workshop still opens" {
  tiles = `"cat","toast","utensil"`
    + `,"empty"`.repeat(5)
    + `,"basket","plate","counter"`
    + `,"empty"`.repeat(53)
  tab = open(feet_first)
  tab.store(:local, "draft", `{"size":3,"tiles":[` + tiles + "]}")
  tab.visit("/workshop")
  expect built(tab) == "ctu-BPX-ooo"
}

test "a game that can't be read or played out opens at the start, and costs nothing else" {
  set_time_limit(120s)
  tab = open(stepping_stone)
  play(tab, "L")
  tab.visit("/kitchens/butter-side-down")
  play(tab, "RLR")
  tab.click("Play again")
  play(tab, "R")
  expect tab.stored(:local, "game/butter-side-down") == kept_text("butter-side-down", `"right"`)

  damaged = each(
    "crumbs",
    kept_text("butter-side-down", `"right","up"`),
    kept_text("butter-side-down", `"left","right"`),
    kept_text("butter-side-down", `"right"`, ahead: `"right","left"`),
    kept_text("feet-first", `"right"`),
  )

  tab.store(:local, "game/butter-side-down", damaged)
  tab.reload()
  expect turns_of(tab) == 0 and tab.is_disabled("Undo")
  play(tab, "RL")
  tab.reload()
  expect turns_of(tab) == 2
  tab.visit(stepping_stone)
  expect turns_of(tab) == 1
  tab.visit("/")
  expect tab.texts(css(".total")) == ["3 of 72 stars"]
}
