import test_tabs { becomes_true, css, open_tab, wait }

with test_tabs

test "the demo wins its kitchen and starts again, until it's paused" {
  tab = open_tab("/")
  tab.set_frame_rate(10)
  expect becomes_true(3s, () => tab.count(css(".demo [data-thing='hovering pair']")) == 1)
  expect becomes_true(20s, () => tab.count(css(".demo [data-thing='cat in basket']")) == 2)
  expect tab.count(css(".demo [data-thing='toast on plate']")) == 1
  expect becomes_true(5s, () => tab.count(css(".demo [data-thing='cat']")) == 2)

  tab.click("Pause the demo")
  wait(5s)
  expect tab.attribute(css(".demo .room"), "transform") == "rotate(0.0)"
  expect tab.count(css(".demo [data-thing='cat']")) == 2
}
