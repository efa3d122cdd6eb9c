// The cards for a straight pull and a rolling peel, which panel.stet draws.
import test_tabs { BrowserTab, css, wait }
import ./helpers {
  begin_walk, cards, drag, drag_slowly, figure, low_burr, notes, open_page, press_and_wait,
  pressed_page, tap_at, top_burr, under_the_cuff, untried, walk_figures,
}
import ./rules/plane { Vec, vec }
import ./twin { Pair }

with test_tabs

fn number_in(text: Str) -> F64 { text.words().list().filter_map(word => word.to_float())[0] }

test "the notes compare a straight pull with a rolling peel" {
  var pair = Pair()
  tab = pair.tab
  expect tab.texts(css("#last-straight dd")) == untried and tab.count(css(".release")) == 0
  hooks = figure(tab, "catches")
  pair.drag(top_burr, vec(0.0, -200.0))
  pull = tab.texts(css("#last-straight dd"))
  noted = pair.twin.notes.latest[:straight]
  expect number_in(pull[0]).is_near(noted.newtons, 0.01)
  expect pull[1] == "freed {hooks} hooks"
  expect number_in(pull[2]).is_near(noted.millimeters, 0.6)
  expect 0 < tab.count(css(".release")) <= hooks
  expect tab.texts(css("#last-rolled dd")) == untried

  tab.pointer_up()
  drag(tab, low_burr, vec(130.0, 10.0))
  peel = tab.texts(css("#last-rolled dd"))
  expect tab.texts(css("#last-straight dd")) == pull
  expect number_in(pull[0]) > 2.0 * number_in(peel[0]) > 0.0
  expect number_in(pull[2]) > 2.0 * number_in(peel[2])
}

test "the cards give the figures of a pull and of a peel of the burr that was pressed in" {
  set_time_limit(120s)
  (key, card, other, figures) = each(
    ("s", "straight", "rolled", "1.44 N, freed 19 hooks, cloth lifted 26 mm"),
    ("r", "rolled", "straight", "0.23 N, freed 19 hooks, cloth lifted 1 mm"),
  )
  tab = pressed_page()
  expect figure(tab, "catches") == 19
  press_and_wait(tab, key, 3s)
  expect tab.texts(css("#last-{card} dd")).join(", ") == figures
  expect tab.texts(css("#last-{other} dd")) == untried
}

test "the example in README.md runs as it's shown" {
  set_time_limit(240s)
  tab = open_page()
  wait(2s)
  expect figure(tab, "catches") == 7
  press_and_wait(tab, "p", 4s)
  expect figure(tab, "catches") == 19
  for key in ["s", "b", "r"] { press_and_wait(tab, key, 4s) }
  expect tab.texts(css(".removals dd")) == [
    "1.45 N", "freed 19 hooks", "cloth lifted 26 mm",
    "0.23 N", "freed 19 hooks", "cloth lifted 0 mm",
  ]
}

test "when nothing comes off, the cards stay empty and neither removal counts as tried" {
  set_time_limit(120s)
  tab = open_page()
  for (key, pause) in [("t", 600ms), ("t", 1600ms), ("p", 3s)] { press_and_wait(tab, key, pause) }
  expect figure(tab, "stuck") == 5
  expect tab.texts(css(".removals dd")) == untried + untried

  // The third pip is the pull's, and the fourth the peel's.
  expect [3, 4].all(place => tab.count(css(".pips :nth-child({place}):not(.done)")) == 1)
}

// The pressed page, a second after its top burr was peeled this far and let go.
fn half_peeled(by: Vec) -> BrowserTab {
  tab = pressed_page()
  drag_slowly(tab, top_burr, by, frames: 10)
  wait(500ms)
  tab.pointer_up()
  wait(1s)
  tab
}

fn expect_the_whole_peel(tab: BrowserTab) {
  [force, hooks] = cards(tab) else panic("just one card is filled")
  expect hooks == "freed 19 hooks" and tab.texts(css("#last-rolled .peak")) == [force]
  expect "0.20 N" <= force <= "0.30 N"
}

test "a peel in two strokes gets the figures of both, even if the second frees only one hook" {
  set_time_limit(240s)
  (first, catches) = each((vec(45.0, -6.0), 2), (vec(55.0, -8.0), 1))
  tab = half_peeled(first)
  expect figure(tab, "catches") == catches and cards(tab).is_empty()
  drag_slowly(tab, top_burr + first, vec(280.0, -40.0), frames: 50)
  expect_the_whole_peel(tab)
  expect tab.count(css(".pips :nth-child(4).done")) == 1
}

test "the count lasts through taps, and goes back with a move that's put back" {
  set_time_limit(240s)
  first = vec(45.0, -6.0)
  tab = half_peeled(first)
  for place in [under_the_cuff, top_burr + first] { tap_at(tab, place) }
  press_and_wait(tab, "r", 6s)
  expect_the_whole_peel(tab)
  shown = cards(tab)
  tab.press("b")
  expect notes(tab) == [2, 3, 20]
  press_and_wait(tab, "r", 6s)
  expect cards(tab) == shown and figure(tab, "stuck") == 2
}

fn pull_in_the_thicket(place: Vec) -> BrowserTab {
  tab = open_page()
  begin_walk(tab, :thicket)
  tap_at(tab, place)
  press_and_wait(tab, "s", 5s)
  tab
}

test "a burr that tears its own loops out is noted, though a neighbor held it last" {
  set_time_limit(240s)
  tab = pull_in_the_thicket(vec(986.0, 495.0))
  expect walk_figures(tab)[1..] == ["11", "13 of 80 mm", "1 of 7"]
  [force, hooks] = cards(tab) else panic("just one card is filled")
  expect hooks == "freed 6 hooks" and tab.texts(css("#last-straight .peak")) == [force]
  expect "0.65 N" <= force <= "0.75 N"
}

test "a burr that only hung from others is torn away without a note, though it takes one along" {
  set_time_limit(240s)
  tab = pull_in_the_thicket(vec(766.0, 597.0))
  expect walk_figures(tab)[1] == "10" and cards(tab).is_empty()
}
