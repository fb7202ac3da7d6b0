// The switches for sound and warnings.
import test_tabs { open_tab }
import ../screens/helpers { open }
import ./kitchens { feet_first }

with test_tabs

test "the sound stays off once it has been switched off" {
  tab = open_tab(feet_first)
  expect tab.attribute("Sound", "aria-pressed") == "true"
  tab.click("Sound")
  tab.reload()
  expect tab.attribute("Sound", "aria-pressed") == "false"
}

test "a switch that wasn't saved gives way to another tab's later choice" {
  first = open(feet_first)
  second = open(feet_first)
  first.set_storage_full(true)
  first.click("Warn me of dead ends")
  first.set_storage_full(false)
  for is_on in [false, true] {
    second.click("Warn me of dead ends")
    expect first.is_checked("Warn me of dead ends") == is_on
  }
}
