// When the page says that a save was refused.
import test_tabs { open_tab }
import ../screens/helpers { built, dismiss_notice, notice, open, play, turns_of }
import ./kitchens { feet_first, stepping_stone }

with test_tabs

test "the notice goes when a later move on that screen is saved" {
  tab = open(stepping_stone)
  for is_full in [true, false] {
    tab.set_storage_full(is_full)
    tab.press("left")
    expect tab.is_visible(notice) == is_full
  }
}

test "the notice stays until everything that was refused has been saved" {
  tab = open(feet_first)
  tab.set_storage_full(true)
  play(tab, "R")
  tab.click("Warn me of dead ends")
  tab.set_storage_full(false)
  play(tab, "L")
  expect tab.is_visible(notice)
  tab.click("Warn me of dead ends")
  expect not tab.is_visible(notice)
  tab.reload()
  expect turns_of(tab) == 2 and tab.is_checked("Warn me of dead ends")
}

test "the notice stays when what was refused gives way to another tab's save" {
  first = open("/workshop")
  second = open("/workshop")
  first.set_storage_full(true)
  first.click("Row 1, column 1: empty")
  first.set_storage_full(false)
  second.click("Row 1, column 2: empty")
  expect built(first) == built(second)
  expect first.is_visible(notice) and not second.is_visible(notice)
}

test "the notice is on every screen until it's dismissed" {
  tab = open(feet_first)
  tab.set_storage_full(true)
  play(tab, "R")
  for link in ["All kitchens", "Workshop"] {
    tab.click(link)
    expect tab.is_visible(notice)
  }

  tab.click("Dismiss")
  tab.back()
  expect tab.address() == "/" and not tab.is_visible(notice)
}

test "a notice that was dismissed comes back at the next refusal" {
  tab = open(stepping_stone)
  tab.set_storage_full(true)
  for _ in 0..2 {
    tab.press("left")
    expect tab.is_visible(notice)
    tab.click("Dismiss")
    expect not tab.is_visible(notice)
  }
}

test "each refusal of a switch or of Open in workshop is reported" {
  target = each("Sound", "Warn me of dead ends", "Open in workshop")
  tab = open_tab(feet_first)
  tab.set_storage_full(true)
  for _ in 0..3 {
    tab.click(target)
    expect dismiss_notice(tab)
    if tab.address() != feet_first { tab.back() }
  }
}
