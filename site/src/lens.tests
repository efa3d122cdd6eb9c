// Moving the lens, and choosing a burr with it. What it draws is in stage.tests.
import test_tabs { BrowserTab, css, wait }
import ./helpers {
  begin_walk, cards, figure, leaves, lens_shows_wool, open_page, press_and_wait, pressed_page,
  shows_burr, tap_at, walk_figures,
}
import ./rules/plane { Vec, vec }
import ./twin { Pair }

with test_tabs

test "a click on the leaves moves the lens there, and the peel runs on" {
  set_time_limit(120s)
  tab = pressed_page()
  press_and_wait(tab, "r", 900ms)
  expect lens_shows_wool(tab)
  tap_at(tab, leaves)
  wait(3s)
  expect cards(tab) == ["0.23 N", "freed 19 hooks"] and not lens_shows_wool(tab)
}

test "in a walk, a pull isn't wasted by a click on the leaves, or by leaving the tab" {
  set_time_limit(120s)
  tab = open_page()
  begin_walk(tab, :gap)
  press_and_wait(tab, "s", 300ms)
  if each(true, false) {
    tap_at(tab, leaves)
  } else {
    tab.hide()
    wait(10s)
    tab.show()
  }

  wait(4s)
  expect walk_figures(tab)[1..] == ["3", "25 of 30 mm", "1 of 5"]
}

test "the keyboard can move the lens off the sleeve, and back" {
  tab = open_page()
  for key in ["up", "down"] {
    for _ in 0..6 { tab.press_in(css(".magnifier"), key) }
    wait(700ms)
    expect lens_shows_wool(tab) == (key == "down")
  }
}

test "the keyboard can choose any burr on the sleeve, and then takes off that one" {
  set_time_limit(120s)
  Pair { tab, twin, .. } = Pair()
  id = each(twin.scene.stuck_burrs())

  // The lens goes the long way round, by a bare part of the sleeve.
  (place, detour) = (twin.scene.burrs[id].position, twin.lens.center + vec(100.0, 100.0))
  steer_lens(tab, detour - twin.lens.center)
  steer_lens(tab, place - detour)
  tab.press("enter")
  expect figure(tab, "catches") == twin.scene.catches.loops_held_by(id)
  press_and_wait(tab, "s", 2500ms)
  for other in twin.scene.stuck_burrs() {
    expect shows_burr(tab, twin.scene.burrs[other].position) == (other != id)
  }
}

// Each press of an arrow key is worth 20 units.
fn steer_lens(tab: BrowserTab, by: Vec) {
  for (length, back, forward) in [(by.x, "left", "right"), (by.y, "up", "down")] {
    for _ in 0..(length.abs() / 20.0).round().to_int_clamped() {
      tab.press_in(css(".magnifier"), if length < 0.0 { back } else { forward })
    }
  }
}
