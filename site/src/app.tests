import test_tabs { BrowserTab, css, wait }
import ./helpers {
  color_of, drag, figure, lens_shows_wool, low_burr, on_stage, open_page, point_at, press_and_wait,
  pressed_page, shows_burr, top_burr,
}
import ./rules/burr
import ./rules/plane { Vec, vec }
import ./rules/stalks
import ./twin { Pair }

with test_tabs

// What an empty card says.
const untried: List<Text> = ["Take a burr off this way to see what it costs."]

test "the page opens on a blue sleeve with three burrs on it" {
  tab = open_page()
  wool = color_of(tab, vec(520.0, 390.0))
  expect wool.b > wool.g > wool.r
  expect shows_burr(tab, top_burr) and shows_burr(tab, stalks.places[0])
  expect figure(tab, "stuck") == 3
}

test "a burr that's dragged to the sleeve leaves its stalk and stays there" {
  tab = open_page()
  drag(tab, stalks.places[4], vec(0.0, -190.0))
  tab.pointer_up()
  wait(1s)
  expect shows_burr(tab, vec(790.0, 522.0)) and not shows_burr(tab, stalks.places[4])
  expect figure(tab, "stuck") == 4
}

test "pressing adds catches, and pulling the burr off leaves those loops standing" {
  tab = open_page()
  thrown = figure(tab, "catches")
  drag(tab, top_burr, vec(0.0, 50.0))
  pressed = figure(tab, "catches")
  expect pressed > thrown > 0
  point_at(tab, top_burr - vec(0.0, 220.0))
  wait(2s)
  expect figure(tab, "catches") == 0 and figure(tab, "stuck") == 2
  expect figure(tab, "standing") >= pressed
}

test "Press on a burr that only hangs from another presses in the one that holds the wool" {
  set_time_limit(120s)
  tab = open_page()
  for (key, pause) in [("t", 1s), ("t", 1s), ("p", 3s)] { press_and_wait(tab, key, pause) }
  expect figure(tab, "stuck") == 5 and figure(tab, "catches") >= 10
  expect tab.texts(css(".removals dd")) == untried + untried
  expect tab.texts(css(".hint strong")) == ["Pull it straight off."]
}

test "the buttons and the keys clear the sleeve, and then there's nothing to pull" {
  set_time_limit(120s)
  tab = open_page()
  tab.click("Pull straight")
  wait(3s)
  expect figure(tab, "stuck") == 2 and not shows_burr(tab, top_burr)
  for key in ["r", "s"] { press_and_wait(tab, key, 3s) }

  expect figure(tab, "stuck") == 0
  expect ["Press", "Pull straight", "Roll off"].all(label => tab.is_disabled(label))
  press_and_wait(tab, "t", 1s)
  expect figure(tab, "stuck") == 1 and tab.is_enabled("Press")
}

test "holding a move's key down still takes the burr off" {
  set_time_limit(120s)
  tab = open_page()
  tab.key_down("s")
  for _ in 0..15 {
    wait(100ms)
    tab.key_repeat("s")
  }

  tab.key_up("s")
  wait(200ms)
  expect tab.texts(css("#last-straight dd")).has("freed 7 hooks")
}

test "slow motion draws a pull out" {
  tab = open_page()
  tab.click("Slow motion")
  tab.click("Pull straight")
  wait(3s)
  expect figure(tab, "stuck") == 3
  tab.click("Slow motion")
  wait(2s)
  expect figure(tab, "stuck") == 2
}

test "starting over in the middle of a pull gives a fresh sleeve" {
  tab = open_page()
  tab.click("Pull straight")
  wait(1200ms)
  expect figure(tab, "standing") > 0
  tab.click("Start over")
  expect figure(tab, "standing") == 0 and figure(tab, "stuck") == 0
  wait(3s)
  expect figure(tab, "stuck") == 3
}

test "the notes compare a straight pull with a rolling peel" {
  var pair = Pair()
  tab = pair.tab
  expect tab.texts(css("#last-straight dd")) == untried and tab.count(css(".release")) == 0
  hooks = figure(tab, "catches")
  pair.drag(top_burr, vec(0.0, -200.0))
  pull = tab.texts(css("#last-straight dd"))
  noted = pair.twin.notes.latest[:straight]
  expect number_in(pull[0]).is_near(noted.newtons, 0.01)
  expect pull[1] == "freed {hooks} hooks"
  expect number_in(pull[2]).is_near(noted.millimeters, 0.6)
  expect 0 < tab.count(css(".release")) <= hooks
  expect tab.texts(css("#last-rolled dd")) == untried

  tab.pointer_up()
  drag(tab, low_burr, vec(130.0, 10.0))
  peel = tab.texts(css("#last-rolled dd"))
  expect tab.texts(css("#last-straight dd")) == pull
  expect number_in(pull[0]) > 2.0 * number_in(peel[0]) > 0.0
  expect number_in(pull[2]) > 2.0 * number_in(peel[2])
}

test "the cards give the figures of a pull and of a peel of the burr that was pressed in" {
  set_time_limit(120s)
  (key, card, other, figures) = each(
    ("s", "straight", "rolled", "1.44 N, freed 19 hooks, cloth lifted 26 mm"),
    ("r", "rolled", "straight", "0.23 N, freed 19 hooks, cloth lifted 1 mm"),
  )
  tab = pressed_page()
  expect figure(tab, "catches") == 19
  press_and_wait(tab, key, 3s)
  expect tab.texts(css("#last-{card} dd")).join(", ") == figures
  expect tab.texts(css("#last-{other} dd")) == untried
}

test "when nothing comes off, the cards stay empty and neither removal counts as tried" {
  set_time_limit(120s)
  tab = open_page()
  for (key, pause) in [("t", 600ms), ("t", 1600ms), ("p", 3s)] { press_and_wait(tab, key, pause) }
  expect figure(tab, "stuck") == 5
  expect tab.texts(css(".removals dd")) == untried + untried

  // The third pip is the pull's, and the fourth the peel's.
  expect [3, 4].all(place => tab.count(css(".pips :nth-child({place}):not(.done)")) == 1)
}

fn number_in(text: Str) -> F64 { text.words().list().filter_map(word => word.to_float())[0] }

test "doing what each hint says leads to the next" {
  set_time_limit(120s)
  tab = open_page()
  for (hint, button) in [
    ("Throw one.", "Throw"),
    ("Press it in.", "Press"),
    ("Pull it straight off.", "Pull straight"),
    ("Now roll one off.", "Roll off"),
  ] {
    expect tab.texts(css(".hint strong")) == [hint]
    tab.click(button)
    wait(3s)
  }

  expect tab.texts(css(".hint strong")) == ["Make a clump."]
  expect tab.name_of(css(".pips")) == "4 of 5 things tried"
  for _ in 0..10 { press_and_wait(tab, "t", 500ms) }

  expect tab.texts(css(".hint strong")) == ["That's the knack."]
  expect tab.has_text(css(".hint"), "Now try Walk home.")
  expect tab.count(css(".pips .done")) == 5
}

test "the sound can be turned off" {
  tab = open_page()
  expect tab.attribute("Sound", "aria-pressed") == "true"
  tab.click("Sound")
  expect tab.attribute("Sound", "aria-pressed") == "false"
}

test "the count of catches is the number of hooks that are drawn with a bead and a fiber" {
  set_time_limit(120s)
  var pair = Pair()
  tug = vec(0.0, -each(30.0, 50.0, 120.0))
  pair.drag(top_burr, tug)
  twin = pair.twin

  tips = List.filled_by(burr.spine_count, index => twin.scene.burrs[twin.chosen].tip(index))
  shown = tips.filter(tip => pair.lens_camera().sees(tip, -1.0))
  beads = shown.map(tip => pair.in_lens(tip)).count(it => it.r > 240 and it.g < 110)
  expect beads == figure(pair.tab, "catches") and beads == twin.held_strands().size
  expect (beads == 0) == (tug.y == -120.0)
  for strand in twin.held_strands().filter(it => it.load > 0.0) {
    middle = strand.tip.mix(strand.root, 0.3)
    expect any step in -5..=5 { pair.in_lens(middle + vec(F64(step) / 4.0, 0.0)).b > 220 }
  }
}

test "a touch that's interrupted lets go, and the next one works" {
  tab = open_page()
  (first, second) = (on_stage(tab, stalks.places[0]), on_stage(tab, stalks.places[4]))
  tab.finger_down(css("#stage"), first.x, first.y)
  expect tab.count(css("#stage.holding")) == 1
  tab.cancel_touch()
  wait(1s)
  expect tab.count(css("#stage.holding")) == 0 and figure(tab, "stuck") == 3
  tab.finger_down(css("#stage"), second.x, second.y)
  tab.finger_up()
  wait(1s)
  expect figure(tab, "stuck") == 4
}

test "a stray touch that's canceled doesn't drop the burr that the mouse is holding" {
  tab = open_page()
  drag(tab, stalks.places[0], vec(0.0, 60.0))
  tab.finger_down(css("#stage"), 100.0, 600.0)
  tab.cancel_touch()
  expect tab.count(css("#stage.holding")) == 1
}

test "whatever a second pointer touches and however it ends, the first keeps its burr" {
  set_time_limit(120s)
  tab = open_page()
  held_at = stalks.places[0] + vec(0.0, 60.0)
  drag(tab, stalks.places[0], vec(0.0, 60.0))
  for place in [held_at, top_burr, stalks.places[1], vec(800.0, 400.0)] {
    for is_canceled in [false, true] {
      pixel = on_stage(tab, place)
      tab.finger_down(css("#stage"), pixel.x, pixel.y)
      tab.finger_move(css("#stage"), pixel.x + 40.0, pixel.y - 40.0)
      if is_canceled { tab.cancel_touch() } else { tab.finger_up() }
      wait(200ms)
      expect tab.count(css("#stage.holding")) == 1 and shows_burr(tab, held_at)
    }
  }

  tab.pointer_up()
  expect tab.count(css("#stage.holding")) == 0 and figure(tab, "stuck") == 3
}

test "when the window loses the focus, the burr is dropped and the pointer stops steering it" {
  tab = open_page()
  for id in [0, 4] {
    held_at = stalks.places[id] + vec(0.0, 60.0)
    drag(tab, stalks.places[id], vec(0.0, 60.0))
    expect tab.count(css("#stage.holding")) == 1 and shows_burr(tab, held_at)

    // Hiding the tab blurs its window. The pointer's button stays down.
    tab.hide()
    tab.show()
    expect tab.count(css("#stage.holding")) == 0
    point_at(tab, vec(held_at.x, 480.0))
    wait(700ms)
    expect figure(tab, "stuck") == 3 and not shows_burr(tab, held_at)
    tab.pointer_up()
  }
}

test "on a phone, the stage and the lens are both in sight, and the burrs are where they were" {
  tab = open_page()
  tab.resize(390, 800)
  wait(200ms)
  expect not tab.overflows_horizontally(css("html"))
  lens = tab.bounding_box(css("#lens"))
  expect lens.y + lens.height <= 800.0
  drag(tab, top_burr, vec(0.0, -200.0))
  expect figure(tab, "stuck") == 2
}

// Returns whether the burr was thrown. The finger slides by this many pixels before it lifts.
fn taps(tab: BrowserTab, id: Int, slide: Vec) -> Bool {
  stuck = figure(tab, "stuck")
  pixel = on_stage(tab, stalks.places[id])
  tab.finger_down(css("#stage"), pixel.x, pixel.y)
  tab.finger_move(css("#stage"), pixel.x + slide.x, pixel.y + slide.y)
  tab.finger_up()
  wait(700ms)
  figure(tab, "stuck") == stuck + 1
}

test "on a phone, a tap that wobbles a little still throws the burr" {
  tab = open_page()
  tab.resize(390, 800)
  expect taps(tab, 4, vec(5.0, 0.0))
}

test "on any screen, a finger that slides 10 pixels has tapped, and one that slides 30 hasn't" {
  set_time_limit(120s)
  tab = open_page()
  (width, height) = each((320, 568), (800, 360), (1280, 800))
  tab.resize(width, height)
  expect taps(tab, 0, vec(-10.0, 0.0)) and taps(tab, 4, vec(6.0, 8.0))
  expect not taps(tab, 10, vec(0.0, 30.0))
}

test "the keyboard can move the lens off the sleeve, and back" {
  tab = open_page()
  for key in ["up", "down"] {
    for _ in 0..6 { tab.press_in(css(".magnifier"), key) }
    wait(700ms)
    expect lens_shows_wool(tab) == (key == "down")
  }
}

test "the keyboard can choose any burr on the sleeve, and then takes off that one" {
  set_time_limit(120s)
  Pair { tab, twin, .. } = Pair()
  id = each(twin.scene.stuck_burrs())

  // The lens goes the long way round, by a bare part of the sleeve.
  (place, detour) = (twin.scene.burrs[id].position, twin.lens.center + vec(100.0, 100.0))
  steer_lens(tab, detour - twin.lens.center)
  steer_lens(tab, place - detour)
  tab.press("enter")
  expect figure(tab, "catches") == twin.scene.catches.loops_held_by(id)
  press_and_wait(tab, "s", 2500ms)
  for other in twin.scene.stuck_burrs() {
    expect shows_burr(tab, twin.scene.burrs[other].position) == (other != id)
  }
}

// Each press of an arrow key is worth 20 units.
fn steer_lens(tab: BrowserTab, by: Vec) {
  for (length, back, forward) in [(by.x, "left", "right"), (by.y, "up", "down")] {
    for _ in 0..(length.abs() / 20.0).round().to_int_clamped() {
      tab.press_in(css(".magnifier"), if length < 0.0 { back } else { forward })
    }
  }
}
