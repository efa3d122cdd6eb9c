// A tap or a look does no harm, tried on the page.
import test_tabs { BrowserTab, css, wait }
import ./helpers {
  begin_walk, cards, leaves, lens_shows_wool, notes, on_stage, open_page, point_at, press_and_wait,
  pressed_page, tap_at, under_the_cuff, walk_figures,
}
import ./rules/plane { vec }

with test_tabs

// On a phone that's on its side, slides a finger to the right on the burr under the cuff.
fn slip(tab: BrowserTab, pixels: F64) {
  tab.resize(800, 390)
  start = on_stage(tab, under_the_cuff)
  tab.finger_down(css("#stage"), start.x, start.y)
  tab.finger_move(css("#stage"), start.x + pixels, start.y)
  wait(300ms)
  tab.finger_up()
  wait(2s)
}

test "a finger that slips 10 pixels only chooses its burr, and one that slides 13 has made a move" {
  set_time_limit(120s)
  tab = open_page()
  slip(tab, 10.0)
  expect notes(tab) == [5, 3, 1] and cards(tab).is_empty() and tab.is_disabled("Put back")
  slip(tab, 13.0)
  expect tab.is_enabled("Put back")
  tab.press("b")
  expect notes(tab) == [5, 3, 1]
}

test "after a slip of the finger, Put back takes back the press before it" {
  set_time_limit(120s)
  tab = pressed_page()
  slip(tab, 10.0)
  expect notes(tab) == [5, 3, 3]
  tab.press("b")
  expect notes(tab) == [7, 3, 1]
}

test "a mouse that slips 11 pixels doesn't press its burr in" {
  set_time_limit(120s)
  tab = open_page()
  tab.resize(1366, 768)
  start = on_stage(tab, vec(641.0, 285.0))
  point_at(tab, vec(641.0, 285.0))
  tab.pointer_down()
  tab.point_at(css("#stage"), start.x, start.y + 11.0)
  wait(1s)
  tab.pointer_up()
  expect notes(tab) == [7, 3, 1]
}

test "a click on the leaves moves the lens there, and the peel runs on" {
  set_time_limit(120s)
  tab = pressed_page()
  press_and_wait(tab, "r", 900ms)
  expect lens_shows_wool(tab)
  tap_at(tab, leaves)
  wait(3s)
  expect cards(tab) == ["0.23 N", "freed 19 hooks"] and not lens_shows_wool(tab)
}

test "in a walk, a pull isn't wasted by a click on the leaves, or by leaving the tab" {
  set_time_limit(120s)
  tab = open_page()
  begin_walk(tab, :gap)
  press_and_wait(tab, "s", 300ms)
  if each(true, false) {
    tap_at(tab, leaves)
  } else {
    tab.hide()
    wait(10s)
    tab.show()
  }

  wait(4s)
  expect walk_figures(tab)[1..] == ["3", "25 of 30 mm", "1 of 5"]
}
