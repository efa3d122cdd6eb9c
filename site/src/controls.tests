// The buttons and their keys. Put back has a file of its own.
import test_tabs { BrowserTab, css, wait }
import ./helpers {
  begin_walk, figure, notes, open_page, press_and_wait, shows_burr, top_burr, untried,
}

with test_tabs

test "the buttons and the keys clear the sleeve, and then there's nothing to pull" {
  set_time_limit(120s)
  tab = open_page()
  tab.click("Pull straight")
  wait(3s)
  expect figure(tab, "stuck") == 2 and not shows_burr(tab, top_burr)
  for key in ["r", "s"] { press_and_wait(tab, key, 3s) }

  expect figure(tab, "stuck") == 0
  expect ["Press", "Pull straight", "Roll off"].all(label => tab.is_disabled(label))
  press_and_wait(tab, "t", 1s)
  expect figure(tab, "stuck") == 1 and tab.is_enabled("Press")
}

test "holding a move's key down still takes the burr off" {
  set_time_limit(120s)
  tab = open_page()
  tab.key_down("s")
  for _ in 0..15 {
    wait(100ms)
    tab.key_repeat("s")
  }

  tab.key_up("s")
  wait(200ms)
  expect tab.texts(css("#last-straight dd")).has("freed 7 hooks")
}

test "Press on a burr that only hangs from another presses in the one that holds the wool" {
  set_time_limit(120s)
  tab = open_page()
  for (key, pause) in [("t", 1s), ("t", 1s), ("p", 3s)] { press_and_wait(tab, key, pause) }
  expect figure(tab, "stuck") == 5 and figure(tab, "catches") >= 10
  expect tab.texts(css(".removals dd")) == untried + untried
  expect tab.texts(css(".hint strong")) == ["Pull it straight off."]
}

test "Throw is disabled while the hedge is bare, and enabled once a burr has grown again" {
  set_time_limit(240s)
  tab = open_page()
  for _ in 0..11 { press_and_wait(tab, "t", 600ms) }
  expect figure(tab, "stuck") == 14 and tab.is_disabled("Throw")
  before = notes(tab)
  press_and_wait(tab, "t", 600ms)
  expect notes(tab)[..2] == before[..2]
  press_and_wait(tab, "s", 8s)
  expect figure(tab, "stuck") == 13 and tab.is_enabled("Throw")
}

test "slow motion draws a pull out" {
  tab = open_page()
  tab.click("Slow motion")
  tab.click("Pull straight")
  wait(3s)
  expect figure(tab, "stuck") == 3
  tab.click("Slow motion")
  wait(2s)
  expect figure(tab, "stuck") == 2
}

test "starting over in the middle of a pull gives a fresh sleeve" {
  tab = open_page()
  tab.click("Pull straight")
  wait(1200ms)
  expect figure(tab, "standing") > 0
  tab.click("Start over")
  expect figure(tab, "standing") == 0 and figure(tab, "stuck") == 0
  wait(3s)
  expect figure(tab, "stuck") == 3
}

fn switches(tab: BrowserTab) -> List<Text?> {
  ["Slow motion", "Sound"].map(label => tab.attribute(label, "aria-pressed"))
}

test "Slow motion and Sound stay as they were set, through Start over and the choice of a hedge" {
  set_time_limit(120s)
  tab = open_page()
  expect switches(tab) == ["false", "true"]
  for label in ["Slow motion", "Sound", "Start over"] { tab.click(label) }
  expect switches(tab) == ["true", "false"]
  begin_walk(tab, :gap)
  expect switches(tab) == ["true", "false"]
}
