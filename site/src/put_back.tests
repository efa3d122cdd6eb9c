import test_tabs { BrowserTab, css, wait }
import ./helpers {
  cards, figure, low_burr, notes, on_stage, open_page, point_at, press_and_wait, pressed_page,
  tap_at, top_burr, walk_figures,
}
import ./rules/plane { vec }
import ./rules/stalks

with test_tabs

fn chart_and_hint(tab: BrowserTab) -> (Text?, List<Text>, Text) {
  (tab.attribute(css(".load"), "points"), tab.texts(css(".hint p")), tab.name_of(css(".pips")))
}

test "Put back lets a pull and a peel be tried on the same burr, and the cards keep both" {
  set_time_limit(240s)
  tab = pressed_page()
  expect notes(tab) == [19, 3, 3]
  press_and_wait(tab, "s", 6s)
  expect notes(tab) == [0, 2, 22] and cards(tab) == ["1.44 N", "freed 19 hooks"]
  shown = chart_and_hint(tab)
  tab.press("b")
  expect notes(tab) == [19, 3, 3] and cards(tab) == ["1.44 N", "freed 19 hooks"]
  expect chart_and_hint(tab) == shown and tab.is_disabled("Put back")

  both: List<Text> = ["1.44 N", "freed 19 hooks", "0.23 N", "freed 19 hooks"]
  press_and_wait(tab, "r", 6s)
  expect notes(tab) == [0, 2, 22] and cards(tab) == both

  // The keys still work once the button that has the focus is disabled.
  tab.click("Put back")
  expect notes(tab) == [19, 3, 3]
  press_and_wait(tab, "s", 6s)
  expect notes(tab) == [0, 2, 22] and cards(tab) == both
}

test "after a tap and a look, Put back takes back the press" {
  set_time_limit(120s)
  tab = pressed_page()
  tap_at(tab, low_burr)
  expect figure(tab, "catches") < 19
  for key in ["left", "b"] { tab.press_in(css(".magnifier"), key) }
  expect notes(tab) == [7, 3, 1]
}

test "Put back ends a move or a drag with the hand empty, even if the pointer keeps moving" {
  set_time_limit(240s)
  tab = pressed_page()
  is_drag = each(false, true)
  point_at(tab, top_burr)
  if is_drag { tab.pointer_down() } else { tab.press("s") }
  for frame in 1..=15 {
    point_at(tab, top_burr - vec(0.0, 8.5 * F64(frame)))
    wait(100ms)
    if frame == 5 { tab.press("b") }
    expect tab.count(css("#stage.holding")) == if frame < 5 { 1 } else { 0 }
    if frame >= 5 { expect notes(tab) == [19, 3, 3] }
  }

  wait(4s)
  expect notes(tab) == [19, 3, 3] and cards(tab).is_empty()
}

test "on a clean sleeve the moves are disabled, but Put back isn't, and it works once" {
  set_time_limit(240s)
  tab = pressed_page()
  for _ in 0..3 { press_and_wait(tab, "s", 6s) }
  expect ["Press", "Pull straight", "Roll off"].all(label => tab.is_disabled(label))
  expect figure(tab, "stuck") == 0 and tab.is_enabled("Put back")
  for _ in 0..2 {
    tab.press("b")
    expect notes(tab)[1..] == [1, 27]
  }
}

test "Put back is disabled on a fresh page, and after a throw, a tap on a stalk or Start over" {
  set_time_limit(120s)
  tab = open_page()
  expect tab.is_disabled("Put back")
  for way in 0..3 {
    press_and_wait(tab, "p", 2s)
    expect tab.is_enabled("Put back")
    match way {
      0 => tab.press("t")
      1 => tap_at(tab, stalks.places[0])
      else => tab.click("Start over")
    }

    expect tab.is_disabled("Put back")
  }
}

test "a second finger can tap Put back while the first is dragging" {
  set_time_limit(120s)
  tab = pressed_page()
  (start, end) = (on_stage(tab, top_burr), on_stage(tab, top_burr - vec(0.0, 200.0)))
  tab.finger_down(css("#stage"), start.x, start.y)
  tab.finger_move(css("#stage"), end.x, end.y)
  wait(1s)

  // A finger that slides off the button hasn't tapped it.
  tab.finger_down("Put back", 10.0, 10.0, finger: 2)
  tab.finger_move("Put back", 10.0, -60.0, finger: 2)
  tab.finger_up(finger: 2)
  expect figure(tab, "catches") == 0 and tab.count(css("#stage.holding")) == 1

  tab.finger_down("Put back", 10.0, 10.0, finger: 2)
  tab.finger_up(finger: 2)
  expect notes(tab) == [19, 3, 3] and tab.count(css("#stage.holding")) == 0
}

test "Put back is disabled until a walk's first move, and then returns a burr but no wool or pick" {
  set_time_limit(120s)
  tab = open_page()
  for key in ["p", "w"] { tab.press(key) }
  tab.click(css("#hedge-gap"))
  while tab.is_disabled("Roll off") {
    expect tab.is_disabled("Put back")
    wait(100ms)
  }

  expect tab.is_disabled("Put back")
  press_and_wait(tab, "s", 3500ms)
  [seconds, left, wool, picks] = walk_figures(tab) else panic("a walk has four figures")
  expect (seconds, left, picks) == ("17", "3", "1 of 5") and wool != "0 of 30 mm"
  tab.press("b")
  expect walk_figures(tab) == [seconds, "4", wool, picks] and figure(tab, "stuck") == 4
}
