import test_tabs { BrowserTab, css, wait }
import ./helpers {
  begin_walk, cards, drag_slowly, figure, notes, open_page, press_and_wait, pressed_page, tap_at,
  top_burr, under_the_cuff, walk_figures,
}
import ./rules/plane { Vec, vec }

with test_tabs

// The pressed page, a second after its top burr was peeled this far and let go.
fn half_peeled(by: Vec) -> BrowserTab {
  tab = pressed_page()
  drag_slowly(tab, top_burr, by, frames: 10)
  wait(500ms)
  tab.pointer_up()
  wait(1s)
  tab
}

fn expect_the_whole_peel(tab: BrowserTab) {
  [force, hooks] = cards(tab) else panic("just one card is filled")
  expect hooks == "freed 19 hooks" and tab.texts(css("#last-rolled .peak")) == [force]
  expect "0.20 N" <= force <= "0.30 N"
}

test "a peel in two strokes gets the figures of both, even if the second frees only one hook" {
  set_time_limit(240s)
  (first, catches) = each((vec(45.0, -6.0), 2), (vec(55.0, -8.0), 1))
  tab = half_peeled(first)
  expect figure(tab, "catches") == catches and cards(tab).is_empty()
  drag_slowly(tab, top_burr + first, vec(280.0, -40.0), frames: 50)
  expect_the_whole_peel(tab)
  expect tab.count(css(".pips :nth-child(4).done")) == 1
}

test "the count lasts through taps, and goes back with a move that's put back" {
  set_time_limit(240s)
  first = vec(45.0, -6.0)
  tab = half_peeled(first)
  for place in [under_the_cuff, top_burr + first] { tap_at(tab, place) }
  press_and_wait(tab, "r", 6s)
  expect_the_whole_peel(tab)
  shown = cards(tab)
  tab.press("b")
  expect notes(tab) == [2, 3, 20]
  press_and_wait(tab, "r", 6s)
  expect cards(tab) == shown and figure(tab, "stuck") == 2
}

fn pull_in_the_thicket(place: Vec) -> BrowserTab {
  tab = open_page()
  begin_walk(tab, :thicket)
  tap_at(tab, place)
  press_and_wait(tab, "s", 5s)
  tab
}

test "a burr that tears its own loops out is noted, though a neighbor held it last" {
  set_time_limit(240s)
  tab = pull_in_the_thicket(vec(986.0, 495.0))
  expect walk_figures(tab)[1..] == ["11", "13 of 80 mm", "1 of 7"]
  [force, hooks] = cards(tab) else panic("just one card is filled")
  expect hooks == "freed 6 hooks" and tab.texts(css("#last-straight .peak")) == [force]
  expect "0.65 N" <= force <= "0.75 N"
}

test "a burr that only hung from others is torn away without a note, though it takes one along" {
  set_time_limit(240s)
  tab = pull_in_the_thicket(vec(766.0, 597.0))
  expect walk_figures(tab)[1] == "10" and cards(tab).is_empty()
}
