import test_tabs { css, wait }
import ./helpers { figure, open_page }

type MuteSpeaker {}

MuteSpeaker is Speaker {
  fn tick(self, _start: F64, _force: F64) {}
}

with test_tabs, Speaker = MuteSpeaker {}

test "each hook that lets go starts one tick, unless Sound is off" {
  set_time_limit(120s)
  (clicks, ticks) = each((0, 7), (1, 0), (2, 7))
  tab = open_page()
  for _ in 0..clicks { tab.click("Sound") }
  tab.press("s")
  wait(2s)
  expect tab.texts(css("#last-straight dd")).has("freed 7 hooks")
  expect Speaker.tick.calls.size == ticks
}

test "putting a move back starts no tick" {
  set_time_limit(120s)
  tab = open_page()
  for (key, pause) in [("p", 2s), ("s", 3s)] {
    tab.press(key)
    wait(pause)
  }

  ticks = Speaker.tick.calls.size
  tab.press("b")
  wait(1s)
  expect figure(tab, "catches") == 19 and ticks >= 19 and Speaker.tick.calls.size == ticks
}
