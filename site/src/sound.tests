import test_tabs { BrowserTab, open_tab, wait }
import ./screens/helpers

type QuietSpeaker {}

QuietSpeaker is Speaker {
  fn sound(self, _cue: Cue) {}
}

with test_tabs, Speaker = QuietSpeaker {}

fn heard() -> List<Cue> { Speaker.sound.calls.map(call => call.args.cue) }

fn open_kitchen(id: Str, has_less_motion: Bool = false) -> BrowserTab {
  tab = open_tab("/kitchens/{id}")
  tab.set_frame_rate(10)
  if has_less_motion { tab.set_reduced_motion(true) }
  tab
}

test "a whole game is heard with Sound on, and no noise is started with it off" {
  set_time_limit(120s)
  is_on = each(true, false)
  tab = open_kitchen("perpetual-motion", has_less_motion: each(false, true))
  if not is_on { tab.click("Sound") }
  helpers.play(tab, "LRRRL")
  expect tab.is_visible("Spotless!")
  if is_on { expect heard().last() == :fanfare } else { expect heard() == [] }
}

test "the rest of a fall is silent once Sound has been switched off" {
  tab = open_kitchen("perpetual-motion")
  tab.press("left")
  wait(300ms)
  tab.click("Sound")
  wait(3s)
  expect heard() == [:swing]
}
