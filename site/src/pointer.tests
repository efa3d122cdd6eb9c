// Taps and drags on the stage. A touch that takes no burr is in lens.tests.
import test_tabs { BrowserTab, css, wait }
import ./helpers {
  cards, drag, figure, leaves, notes, on_stage, open_page, point_at, pressed_page, shows_burr,
  top_burr, under_the_cuff,
}
import ./rules/plane { Vec, vec }
import ./rules/stalks

with test_tabs

test "a burr that's dragged to the sleeve leaves its stalk and stays there" {
  tab = open_page()
  drag(tab, stalks.places[4], vec(0.0, -190.0))
  tab.pointer_up()
  wait(1s)
  expect shows_burr(tab, vec(790.0, 522.0)) and not shows_burr(tab, stalks.places[4])
  expect figure(tab, "stuck") == 4
}

test "pressing adds catches, and pulling the burr off leaves those loops standing" {
  tab = open_page()
  thrown = figure(tab, "catches")
  drag(tab, top_burr, vec(0.0, 50.0))
  pressed = figure(tab, "catches")
  expect pressed > thrown > 0
  point_at(tab, top_burr - vec(0.0, 220.0))
  wait(2s)
  expect figure(tab, "catches") == 0 and figure(tab, "stuck") == 2
  expect figure(tab, "standing") >= pressed
}

// The style sheet gives this class the grab cursor.
test "a mouse has the grab cursor over a burr, and not over the leaves" {
  tab = open_page()
  point_at(tab, vec(641.0, 285.0))
  expect tab.count(css("#stage.over-burr")) == 1
  point_at(tab, leaves)
  expect tab.count(css("#stage.over-burr")) == 0
}

// Returns whether the burr was thrown. The finger slides by this many pixels before it lifts.
fn taps(tab: BrowserTab, id: Int, slide: Vec) -> Bool {
  stuck = figure(tab, "stuck")
  pixel = on_stage(tab, stalks.places[id])
  tab.finger_down(css("#stage"), pixel.x, pixel.y)
  tab.finger_move(css("#stage"), pixel.x + slide.x, pixel.y + slide.y)
  tab.finger_up()
  wait(700ms)
  figure(tab, "stuck") == stuck + 1
}

test "on a phone, a tap that wobbles a little still throws the burr" {
  tab = open_page()
  tab.resize(390, 800)
  expect taps(tab, 4, vec(5.0, 0.0))
}

test "on any screen, a finger that slides 10 pixels has tapped, and one that slides 30 hasn't" {
  set_time_limit(120s)
  tab = open_page()
  (width, height) = each((320, 568), (800, 360), (1280, 800))
  tab.resize(width, height)
  expect taps(tab, 0, vec(-10.0, 0.0)) and taps(tab, 4, vec(6.0, 8.0))
  expect not taps(tab, 10, vec(0.0, 30.0))
}

// On a phone that's on its side, slides a finger to the right on the burr under the cuff.
fn slip(tab: BrowserTab, pixels: F64) {
  tab.resize(800, 390)
  start = on_stage(tab, under_the_cuff)
  tab.finger_down(css("#stage"), start.x, start.y)
  tab.finger_move(css("#stage"), start.x + pixels, start.y)
  wait(300ms)
  tab.finger_up()
  wait(2s)
}

test "a finger that slips 10 pixels only chooses its burr, and one that slides 13 has made a move" {
  set_time_limit(120s)
  tab = open_page()
  slip(tab, 10.0)
  expect notes(tab) == [5, 3, 1] and cards(tab).is_empty() and tab.is_disabled("Put back")
  slip(tab, 13.0)
  expect tab.is_enabled("Put back")
  tab.press("b")
  expect notes(tab) == [5, 3, 1]
}

test "after a slip of the finger, Put back takes back the press before it" {
  set_time_limit(120s)
  tab = pressed_page()
  slip(tab, 10.0)
  expect notes(tab) == [5, 3, 3]
  tab.press("b")
  expect notes(tab) == [7, 3, 1]
}

test "a mouse that slips 11 pixels doesn't press its burr in" {
  set_time_limit(120s)
  tab = open_page()
  tab.resize(1366, 768)
  start = on_stage(tab, vec(641.0, 285.0))
  point_at(tab, vec(641.0, 285.0))
  tab.pointer_down()
  tab.point_at(css("#stage"), start.x, start.y + 11.0)
  wait(1s)
  tab.pointer_up()
  expect notes(tab) == [7, 3, 1]
}

test "a touch that's interrupted lets go, and the next one works" {
  tab = open_page()
  (first, second) = (on_stage(tab, stalks.places[0]), on_stage(tab, stalks.places[4]))
  tab.finger_down(css("#stage"), first.x, first.y)
  expect tab.count(css("#stage.holding")) == 1
  tab.cancel_touch()
  wait(1s)
  expect tab.count(css("#stage.holding")) == 0 and figure(tab, "stuck") == 3
  tab.finger_down(css("#stage"), second.x, second.y)
  tab.finger_up()
  wait(1s)
  expect figure(tab, "stuck") == 4
}

test "a stray touch that's canceled doesn't drop the burr that the mouse is holding" {
  tab = open_page()
  drag(tab, stalks.places[0], vec(0.0, 60.0))
  tab.finger_down(css("#stage"), 100.0, 600.0)
  tab.cancel_touch()
  expect tab.count(css("#stage.holding")) == 1
}

test "whatever a second pointer touches and however it ends, the first keeps its burr" {
  set_time_limit(120s)
  tab = open_page()
  held_at = stalks.places[0] + vec(0.0, 60.0)
  drag(tab, stalks.places[0], vec(0.0, 60.0))
  for place in [held_at, top_burr, stalks.places[1], vec(800.0, 400.0)] {
    for is_canceled in [false, true] {
      pixel = on_stage(tab, place)
      tab.finger_down(css("#stage"), pixel.x, pixel.y)
      tab.finger_move(css("#stage"), pixel.x + 40.0, pixel.y - 40.0)
      if is_canceled { tab.cancel_touch() } else { tab.finger_up() }
      wait(200ms)
      expect tab.count(css("#stage.holding")) == 1 and shows_burr(tab, held_at)
    }
  }

  tab.pointer_up()
  expect tab.count(css("#stage.holding")) == 0 and figure(tab, "stuck") == 3
}

test "when the window loses the focus, the burr is dropped and the pointer stops steering it" {
  tab = open_page()
  for id in [0, 4] {
    held_at = stalks.places[id] + vec(0.0, 60.0)
    drag(tab, stalks.places[id], vec(0.0, 60.0))
    expect tab.count(css("#stage.holding")) == 1 and shows_burr(tab, held_at)

    // Hiding the tab blurs its window. The pointer's button stays down.
    tab.hide()
    tab.show()
    expect tab.count(css("#stage.holding")) == 0
    point_at(tab, vec(held_at.x, 480.0))
    wait(700ms)
    expect figure(tab, "stuck") == 3 and not shows_burr(tab, held_at)
    tab.pointer_up()
  }
}

test "a drag that ends while the hedges are on offer leaves no burr in the hand" {
  set_time_limit(120s)
  tab = open_page()
  is_touch = each(false, true)
  pixel = on_stage(tab, stalks.places[0])
  point_at(tab, stalks.places[0])
  if is_touch { tab.finger_down(css("#stage"), pixel.x, pixel.y) } else { tab.pointer_down() }
  expect tab.count(css("#stage.holding")) == 1
  tab.press("w")
  if is_touch { tab.finger_up() } else { tab.pointer_up() }
  tab.press("escape")
  expect tab.count(css("#stage:not(.holding)")) == 1
}
