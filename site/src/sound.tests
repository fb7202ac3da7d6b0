import test_tabs { BrowserTab, open_tab, wait }
import ./screens/helpers { twist }

type QuietSpeaker {}

QuietSpeaker is Speaker {
  fn wake(self) {}
  fn sound(self, _cue: Cue) {}
}

with test_tabs, Speaker = QuietSpeaker {}

fn heard() -> List<Cue> { Speaker.sound.calls.map(call => call.args.cue) }

fn open_kitchen(id: Str, has_less_motion: Bool = false) -> BrowserTab {
  tab = open_tab("/kitchens/{id}")
  tab.set_frame_rate(10)
  if has_less_motion { tab.set_reduced_motion(true) }
  tab
}

test "a whole game is heard with Sound on, and no noise is started with it off" {
  set_time_limit(120s)
  is_on = each(true, false)
  tab = open_kitchen("perpetual-motion", has_less_motion: each(false, true))
  if not is_on { tab.click("Sound") }
  helpers.play(tab, "LRRRL")
  expect tab.is_visible("Spotless!")
  if is_on {
    expect heard().last() == :fanfare
  } else {
    expect heard() == [] and Speaker.wake never called
  }
}

test "the rest of a fall is silent once Sound has been switched off" {
  tab = open_kitchen("perpetual-motion")
  tab.press("left")
  wait(300ms)
  tab.click("Sound")
  wait(3s)
  expect heard() == [:swing]
}

test "sound is started by the key, click or release itself, before there has been a frame" {
  tab = open_kitchen("feet-first")
  tab.set_frame_rate(1)
  expect Speaker.wake never called
  match each("key", "click", "drag", "drag that swings back") {
    "key" => tab.press("right")
    "click" => tab.click("Turn right")
    other => {
      twist(tab, 0.1, if other == "drag" { 0.3 } else { 0.06 })
      tab.pointer_up()
    }
  }

  expect Speaker.wake.calls.size == 1 and heard() == []
  wait(3s)
  expect Speaker.wake.calls.size == 1 and heard().first() == :swing
}

test "switching Sound on during a fall starts it, and the rest of the fall is heard" {
  tab = open_kitchen("perpetual-motion")
  tab.click("Sound")
  tab.press("left")
  wait(300ms)
  tab.click("Sound")
  expect Speaker.wake.calls.size == 1
  wait(3s)
  expect heard() == [:thud, :thud, :hum]
}

test "with less motion, a turn's noises come at once, each kind once, and Undo makes none" {
  tab = open_kitchen("perpetual-motion", has_less_motion: true)
  tab.press("left")
  expect heard() == [:swing, :thud, :hum]
  tab.click("Undo")
  wait(3s)
  expect heard() == [:swing, :thud, :hum]
}

test "with less motion, every turn of a game is heard, and its ending once" {
  tab = open_kitchen("perpetual-motion", has_less_motion: true)
  helpers.play(tab, "LRRRL")
  expect heard() == [
    :swing, :thud, :hum, :swing, :thud, :swing, :thud, :swing, :thud, :clang, :ding, :swing, :thud,
    :meow, :fanfare,
  ]
}

test "with less motion, a drag that makes no turn makes no noise" {
  tab = open_kitchen("feet-first", has_less_motion: true)
  twist(tab, 0.1, 0.06)
  tab.pointer_up()
  wait(1s)
  expect heard() == []
}

test "Undo is silent even when it brings back a game that was over" {
  (turns, ending, words) =
    each(("L", Cue.splat, "Butter on the floor!"), ("RLR", Cue.fanfare, "Spotless!"))
  tab = open_kitchen("butter-side-down", has_less_motion: each(false, true))
  helpers.play(tab, turns)
  before = heard()
  expect before.last() == ending and before.count(cue => cue == ending) == 1
  tab.click("Restart")
  tab.click("Undo")
  wait(1s)
  expect tab.is_visible(words) and heard() == before
}

test "Redo makes the turn's noises again, and its ending's" {
  tab = open_kitchen("butter-side-down", has_less_motion: each(false, true))
  helpers.play(tab, "L")
  once = heard()
  tab.click("Undo")
  wait(2s)
  tab.click("Redo")
  expect Speaker.wake.calls.size == 2
  wait(3s)
  expect once.last() == :splat and heard() == once + once
}

test "choosing a mark is silent, even one where the game is over" {
  (turns, words) = each(("RR", "Butter on the floor!"), ("RLR", "Spotless!"))
  tab = open_kitchen("butter-side-down")
  helpers.play(tab, turns)
  before = heard()
  for number in [0, 1, turns.size] {
    tab.click(helpers.mark(number))
    wait(2s)
  }

  expect tab.is_visible(words) and heard() == before
}

test "a game reopens in silence, even a buttered one" {
  tab = open_kitchen("butter-side-down")
  helpers.play(tab, "RR")
  before = heard()
  tab.reload()
  wait(3s)
  expect tab.is_visible("Butter on the floor!") and before.last() == :splat and heard() == before
}
