import test_tabs { css, wait }
import ../screens/helpers { open, open_quietly, play, room_transform }

with test_tabs

test "cats and toast stay upright however the room is turned" {
  tab = open_quietly("/kitchens/table-for-two")
  play(tab, "R")
  expect room_transform(tab) == "rotate(90.0)"
  for thing in ["cat", "toast"] {
    expect tab.attribute(css("[data-thing={thing}] > g"), "transform") == "rotate(-90.0)"
  }
}

test "each cat and slice is drawn once, whether it's loose, hovering or home" {
  tab = open_quietly("/kitchens/perpetual-motion")
  for turn in ["", "L", "R", "R", "R", "L"] {
    play(tab, turn)
    expect tab.count(css(".room .cat")) == 1 and tab.count(css(".room .toast-slice")) == 1
  }

  expect tab.count(css("[data-thing='cat in basket'] .cat")) == 1
  expect tab.count(css("[data-thing='toast on plate'] .toast-slice")) == 1
}

test "baskets and plates stand in cubbyholes of their own colors" {
  tab = open_quietly("/kitchens/piggyback")
  expect tab.count(css("[data-thing=basket] .for-cat")) == 2
  expect tab.count(css("[data-thing=plate] .for-toast")) == 1
}

test "an undo is shown backward, from where the cat had landed" {
  tab = open_quietly("/kitchens/feet-first")
  play(tab, "R")
  tab.press("z")
  expect room_transform(tab) == "rotate(90.0)"
  wait(1s)
  expect room_transform(tab) == "rotate(0.0)"
}

test "at rest, only the wall at the bottom is drawn as a floor" {
  tab = open("/kitchens/feet-first")
  floor = css("[data-floor]")
  for (turn, wall) in [
    ("", "south"), ("L", "west"), ("L", "north"), ("L", "east"), ("L", "south"),
  ] {
    play(tab, turn)
    expect tab.count(floor) == 1 and tab.attribute(floor, "data-floor") == wall
    expect tab.attribute(floor, "opacity") == "1.00"
    (room, box) = (tab.bounding_box(css(".stage")), tab.bounding_box(floor))
    expect box.y > room.y + 0.9 * room.height and box.width > 0.9 * room.width
  }
}
