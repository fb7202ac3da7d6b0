import test_tabs { css, open_tab, wait }
import ./rules/levels
import ./screens/helpers { open, open_quietly, play }

with test_tabs

test "the first kitchen is won as README.md says" {
  tab = open("/")
  tab.click("Play")
  play(tab, "RLR")
  expect tab.texts(css("h1")) == ["Feet First"] and tab.is_visible("Spotless!")
  expect tab.is_visible("Done in 3 turns. Nobody could do it in fewer.")
  expect tab.attribute(css(".verdict .stars"), "aria-label") == "3 of 3 stars"
}

test "an address that isn't a kitchen leads back to the list" {
  tab = open_tab(each("/kitchens/attic", "/attic"))
  expect tab.is_visible("There's no kitchen here")
  tab.click("See all the kitchens.")
  expect tab.address() == "/"
}

test "a game with the sound on plays through without a complaint from the browser" {
  set_time_limit(120s)
  tab = open_tab("/kitchens/perpetual-motion")
  tab.set_frame_rate(10)
  play(tab, "LRRRL")
  expect tab.is_visible("Spotless!") and tab.browser_messages() == []
}

test "every screen fits the width of a small phone" {
  tab = open_tab("/")
  tab.resize(320, 640)
  for address in ["/", "/kitchens/full-house", "/workshop"] {
    tab.visit(address)
    expect not tab.overflows_horizontally(css("html"))
  }
}

test "the kitchen and its buttons are all in view on a phone, either way up" {
  tab = open_tab("/kitchens/butter-side-down")
  for (width, height) in [(390, 700), (844, 390)] {
    tab.resize(width, height)
    for target in [css(".stage"), "Restart"] {
      box = tab.bounding_box(target)
      expect box.y + box.height <= F64(height)
    }
  }
}

test "on a phone, a warning or a hint covers nothing, and moves nothing out of view" {
  set_time_limit(120s)
  tab = open(each("/kitchens/butter-side-down", "/kitchens/table-for-two"))
  tab.resize(390, 800)
  parts = css(".stage, .scoreboard, .trail, .turns, .tools, .aside, .extras")
  boxes = tab.bounding_boxes(parts)
  expect boxes.size == 7 and boxes[0].y >= 0.0 and boxes[6].y + boxes[6].height <= 800.0
  for i in 1..boxes.size { expect boxes[i].y >= boxes[i - 1].y + boxes[i - 1].height }

  tab.press("h")
  expect tab.is_visible(css(".advice")) and tab.bounding_boxes(parts) == boxes
  play(tab, if tab.address().ends_with("down") { "RLL" } else { "LLRR" })
  expect tab.is_visible(css(".dead-end")) and tab.bounding_boxes(parts) == boxes
  tab.press("h")
  expect tab.is_visible(css(".dead-end .advice")) and tab.bounding_boxes(parts) == boxes
}

test "on a phone, an ending's panel leaves Turns in view" {
  set_time_limit(120s)
  tab = open("/kitchens/butter-side-down")
  play(tab, each("RLR", "RLLL"))
  for height in [800, 660] {
    tab.resize(390, height)
    expect not tab.bounding_box(css(".verdict")).overlaps(tab.bounding_box(css(".scoreboard")))
  }
}

test "every kitchen's heading leaves room on a phone for all that's below it" {
  set_time_limit(120s)
  tab = open_quietly("/")
  tab.resize(390, 800)
  homemade: List<Text> = ["/homemade/ooB-ooo-coo", "/homemade/ooo-oBo-coo"]
  for address in levels.all.map(level => "/kitchens/{level.id}") + homemade {
    tab.visit(address)
    box = tab.bounding_box(css(".controls"))
    expect box.y + box.height <= 800.0 and tab.bounding_box(css(".stage")).width >= 304.0
  }
}

test "on a phone, Got it is in view as soon as How to play opens, and at 390 by 800 so is the rest" {
  tab = open_quietly("/kitchens/feet-first")
  (width, height) = each((390, 800), (390, 660), (320, 640))
  tab.resize(width, height)
  tab.click("How to play")
  wait(1s)
  (help, button) = (tab.bounding_box(css(".help")), tab.bounding_box("Got it"))
  expect help.y < button.y and button.y + button.height < help.y + help.height <= F64(height)
  if height == 800 {
    expect not tab.bounding_box(css(".help ul")).overlaps(button)
  }
}

test "the kitchen can be seen in half of a phone's screen, and at 400% zoom" {
  tab = open_tab("/kitchens/full-house")
  for (width, height) in [(390, 380), (320, 256)] {
    tab.resize(width, height)
    expect tab.bounding_box(css(".stage")).width >= 190.0
  }
}

test "in a window of any shape, the kitchen is big enough to play, and clear of its controls" {
  set_time_limit(120s)
  tab = open_tab(each("/kitchens/full-house", "/workshop"))
  for width in [320, 390, 480, 540, 550, 600, 670, 680, 844, 1280] {
    for height in [200, 256, 380, 500, 510, 590, 660, 1000] {
      tab.resize(width, height)
      stage = tab.bounding_box(css(".stage"))
      expect stage.width >= 190.0 and stage.x >= 0.0
      expect not stage.overlaps(tab.bounding_box(css(".controls")))
      expect not tab.overflows_horizontally(css("html"))
    }
  }
}

test "nothing that's clicked or pressed at random breaks the page" {
  set_time_limit(120s)
  tab = open(each("/kitchens/piggyback", "/workshop"))
  tab.run_random_steps(40)
}
