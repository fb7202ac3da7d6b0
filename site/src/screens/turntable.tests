import test_tabs { css, open_blank_tab, open_tab, wait }
import ./helpers { room_transform, scores, twist }

with test_tabs

test "the kitchen follows a drag, and turns the way that it was twisted" {
  tab = open_tab("/kitchens/feet-first")
  tab.set_frame_rate(10)
  twist(tab, 0.1, 0.3)
  expect room_transform(tab) != "rotate(0.0)" and scores(tab)[0] == "0 par 3"
  tab.pointer_up()
  wait(2s)
  expect room_transform(tab) == "rotate(90.0)" and scores(tab)[0] == "1 par 3"

  twist(tab, 0.9, 0.3)
  tab.pointer_up()
  wait(2s)
  expect room_transform(tab) == "rotate(0.0)" and scores(tab)[0] == "2 par 3"
}

test "a click or a small twist makes no turn, and the kitchen swings back" {
  tab = open_tab("/kitchens/feet-first")
  tab.set_frame_rate(10)
  tab.click(css(".turntable"))
  twist(tab, 0.1, 0.06)
  expect room_transform(tab) != "rotate(0.0)"
  tab.pointer_up()
  wait(1s)
  expect room_transform(tab) == "rotate(0.0)" and scores(tab)[0] == "0 par 3"
}

test "a touch that's interrupted makes no turn, and the next one works" {
  tab = open_blank_tab()
  tab.add_touch_screen()
  tab.visit("/kitchens/feet-first")
  tab.set_frame_rate(10)
  for is_interrupted in [true, false] {
    tab.finger_down(css(".turntable"), 200.0, 40.0)
    tab.finger_move(css(".turntable"), 280.0, 40.0)
    tab.finger_move(css(".turntable"), 380.0, 40.0)
    if is_interrupted { tab.cancel_touch() } else { tab.finger_up() }
    wait(2s)
    expect room_transform(tab) == if is_interrupted { "rotate(0.0)" } else { "rotate(90.0)" }
  }
}

test "a kitchen whose game is over can't be twisted" {
  tab = open_tab("/kitchens/butter-side-down")
  tab.set_frame_rate(10)
  tab.press("left")
  wait(2s)

  // The verdict covers the top of the kitchen.
  twist(tab, 0.9, 0.3)
  expect room_transform(tab) == "rotate(270.0)"
}

test "a drag whose release never reaches the page ends there, and the next click makes no turn" {
  tab = open_tab("/kitchens/feet-first")
  tab.set_frame_rate(10)
  twist(tab, 0.1, 0.3)

  // This is all that the page is told when something else, such as a menu, takes the release.
  tab.fire_event(css(".turntable"), "lostpointercapture")
  wait(1s)
  expect room_transform(tab) == "rotate(0.0)"
  tab.pointer_up()
  tab.click(css(".turntable"))
  expect scores(tab)[0] == "0 par 3"
}

test "however a drag ends, the kitchen comes to rest square, and turns only if it was let go" {
  ending = each("pointerup", "pointercancel", "lostpointercapture")
  distance = each(-0.3, 0.06, 0.3)
  tab = open_tab("/kitchens/feet-first")
  tab.set_frame_rate(10)
  twist(tab, 0.1, distance)
  if ending == "pointerup" { tab.pointer_up() } else { tab.fire_event(css(".turntable"), ending) }

  // The pointer goes on moving, and the kitchen mustn't follow it.
  tab.hover("Hint")
  wait(2s)
  expect room_transform(tab)
    == match (ending == "pointerup" and distance.abs() > 0.1, distance > 0.0) {
      (false, _) => "rotate(0.0)"
      (true, true) => "rotate(90.0)"
      (true, false) => "rotate(270.0)"
    }
}
