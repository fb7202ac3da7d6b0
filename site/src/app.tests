import test_tabs { open_tab }

with test_tabs

test "an address that isn't a kitchen leads back to the list" {
  tab = open_tab(each("/kitchens/attic", "/attic"))
  expect tab.is_visible("There's no kitchen here")
  tab.click("See all the kitchens.")
  expect tab.address() == "/"
}
