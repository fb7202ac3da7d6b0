import test_tabs { open_tab }
import ./screens/helpers { play }

with test_tabs

test "an address that isn't a kitchen leads back to the list" {
  tab = open_tab(each("/kitchens/attic", "/attic"))
  expect tab.is_visible("There's no kitchen here")
  tab.click("See all the kitchens.")
  expect tab.address() == "/"
}

test "the sound stays off once it has been switched off" {
  tab = open_tab("/kitchens/feet-first")
  expect tab.attribute("Sound", "aria-pressed") == "true"
  tab.click("Sound")
  tab.reload()
  expect tab.attribute("Sound", "aria-pressed") == "false"
}

test "a game with the sound on plays through without a complaint from the browser" {
  tab = open_tab("/kitchens/perpetual-motion")
  tab.set_frame_rate(10)
  play(tab, "LRRRL")
  expect tab.is_visible("Spotless!") and tab.browser_messages() == []
}
