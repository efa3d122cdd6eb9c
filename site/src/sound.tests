import test_tabs { css }
import ./helpers { figure, open_page, press_and_wait, pressed_page }

type MuteSpeaker {}

MuteSpeaker is Speaker {
  fn tick(self, _start: F64, _force: F64) {}
}

with test_tabs, Speaker = MuteSpeaker {}

test "each hook that lets go starts one tick, unless Sound is off" {
  set_time_limit(120s)
  (clicks, ticks) = each((0, 7), (1, 0), (2, 7))
  tab = open_page()
  for _ in 0..clicks { tab.click("Sound") }
  press_and_wait(tab, "s", 2s)
  expect tab.texts(css("#last-straight dd")).has("freed 7 hooks")
  expect Speaker.tick.calls.size == ticks
}

test "putting a move back starts no tick" {
  set_time_limit(120s)
  tab = pressed_page()
  press_and_wait(tab, "s", 3s)
  ticks = Speaker.tick.calls.size
  press_and_wait(tab, "b", 1s)
  expect figure(tab, "catches") == 19 and ticks >= 19 and Speaker.tick.calls.size == ticks
}

test "the sound can be turned off" {
  tab = open_page()
  expect tab.attribute("Sound", "aria-pressed") == "true"
  tab.click("Sound")
  expect tab.attribute("Sound", "aria-pressed") == "false"
}
