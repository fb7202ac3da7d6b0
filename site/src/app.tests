import test_tabs { css, open_tab }

test "everything in the kitchen is drawn in its square" with test_tabs {
  tab = open_tab("/")
  expect tab.count(css("[data-thing]")) == 8
  expect tab.attribute(css("[data-thing=toast]"), "transform") == "translate(100.0 0.0)"
  expect tab.attribute(css("[data-thing=plate]"), "transform") == "translate(-100.0 -200.0)"
}
