import test_tabs { BrowserTab, becomes_true, css, wait }
import ./helpers {
  begin_walk, figure, on_stage, open_page, point_at, press_and_wait, result_on, walk_figures,
}
import ./rules/plane { vec }
import ./rules/play { Play }
import ./rules/stalks

with test_tabs

test "W offers the hedges, and the keyboard starts one, whose figures replace the hint" {
  set_time_limit(120s)
  tab = open_page()
  tab.press("w")
  expect tab.texts(css(".hedges strong")) == ["The Gap", "The Stile", "The Thicket"]
  expect tab.texts(css(".hedges button > span")) == [
    "4 burrs in 20 seconds", "Allows 30 mm of wool and 5 picks",
    "8 burrs in 40 seconds", "Allows 55 mm of wool and 6 picks",
    "12 burrs in 60 seconds", "Allows 80 mm of wool and 7 picks",
  ]

  for key in ["escape", "w", "tab", "enter"] { tab.press(key) }
  wait(2s)
  expect figure(tab, "stuck") > 0 and tab.count(css(".hint")) == 0
  expect ["Throw", "Press", "Pull straight", "Roll off"].all(label => tab.is_disabled(label))
  wait(1s)
  expect walk_figures(tab) == ["40", "8", "0 of 55 mm", "0 of 6"]
  expect tab.is_disabled("Throw") and tab.is_enabled("Roll off")

  tab.click("Start over")
  wait(1s)
  expect tab.count(css(".journey")) == 0 and tab.count(css(".hint")) == 1
  expect figure(tab, "stuck") == 3 and tab.is_enabled("Throw")
}

test "the page counts a held key and a drag as one pick each, and taps as none" {
  set_time_limit(120s)
  tab = open_page()
  tab.resize(390, 800)
  begin_walk(tab, :gap)
  var twin = play.walk_home(:gap)
  twin.advance(2.0)
  stuck = twin.scene.burrs[5].position
  tab.press("t")
  for (from, slide) in [(stuck, 10.0), (stalks.places[0], 0.0), (stalks.places[0], 100.0)] {
    (start, end) = (on_stage(tab, from), on_stage(tab, from + vec(slide, 0.0)))
    tab.finger_down(css("#stage"), start.x, start.y)
    tab.finger_move(css("#stage"), end.x, end.y)
    tab.finger_move(css("#stage"), start.x, start.y)
    tab.finger_up()
  }

  tab.press_in(css(".magnifier"), "enter")
  wait(1s)
  expect walk_figures(tab) == ["19", "4", "0 of 30 mm", "0 of 5"]

  tab.key_down("p")
  for _ in 0..8 {
    wait(100ms)
    tab.key_repeat("p")
  }

  tab.key_up("p")
  expect walk_figures(tab)[3] == "1 of 5"
  (start, end) = (on_stage(tab, stuck), on_stage(tab, stuck + vec(100.0, 0.0)))
  tab.finger_down(css("#stage"), start.x, start.y)
  for pixel in [end, start] { tab.finger_move(css("#stage"), pixel.x, pixel.y) }
  expect walk_figures(tab)[3] == "2 of 5"
}

test "Slow motion slows the clock to a quarter, and the walker with it" {
  set_time_limit(120s)
  tab = open_page()
  begin_walk(tab, :gap)
  tab.click("Slow motion")
  wait(8s)
  expect figure(tab, "seconds") == 18
  share = tab.bounding_box(css(".walked")).width / tab.bounding_box(css(".ahead")).width
  expect share.is_near(0.1, 0.01)
}

test "the clock runs on while the hedges are offered, and stands still while the tab is left" {
  set_time_limit(120s)
  tab = open_page()
  begin_walk(tab, :gap)
  press_and_wait(tab, "w", 5500ms)
  tab.press("escape")
  expect walk_figures(tab)[..2] == ["15", "4"]

  begin_walk(tab, :gap)
  wait(2500ms)
  expect figure(tab, "seconds") == 18
  tab.hide()
  wait(1m)
  tab.show()
  wait(100ms)
  expect figure(tab, "seconds") == 18
}

// The names of the figures that have the warning color.
fn warnings(tab: BrowserTab) -> List<Text> { tab.texts(css(".journey .exceeded dt")) }

fn wool_drawn(tab: BrowserTab) -> Int {
  shown = walk_figures(tab)[2].strip_suffix(" of 30 mm") else panic("the Gap allows 30 mm")
  shown.to_int() else panic("the wool is a whole number")
}

test "the wool has the warning color once it's over its allowance, which costs a star" {
  set_time_limit(240s)
  tab = open_page()
  begin_walk(tab, :gap)
  for pull, millimeters in [25, 42, 59, 70] {
    press_and_wait(tab, "s", 4s)
    expect (wool_drawn(tab) - millimeters).abs() <= 1
    expect warnings(tab) == if pull == 0 { [] } else { ["Wool drawn out"] }
  }

  expect becomes_true(4s, () => tab.count(css(".outcome")) == 1)
  expect result_on(tab) == [
    "2 of 3 stars",
    "A clean sleeve!",
    "0 burrs left",
    "{wool_drawn(tab)} mm of wool: needed 30 mm or less",
    "4 picks",
  ]
}

test "the picks are plain at their allowance, and have the warning color beyond it" {
  set_time_limit(120s)
  tab = open_page()
  begin_walk(tab, :gap)
  for picks in 1..=6 {
    press_and_wait(tab, "p", 1500ms)
    expect walk_figures(tab)[3] == "{picks} of 5"
    expect warnings(tab) == if picks <= 5 { [] } else { ["Picks"] }
  }

  expect (wool_drawn(tab) - 10).abs() <= 1
}

// The catches of each of the Thicket's burrs, found by tapping where a twin has it.
fn thicket_catches(tab: BrowserTab, twin: Play) -> List<Int> {
  tab.press("w")
  tab.click(css("#hedge-thicket"))
  wait(2s)
  press_and_wait(tab, "s", 1700ms)
  expect walk_figures(tab) == ["60", "12", "0 of 80 mm", "0 of 7"]
  List.filled_by(12, id => {
    point_at(tab, twin.scene.burrs[id].position)
    tab.pointer_down()
    tab.pointer_up()
    figure(tab, "catches")
  })
}

test "the Thicket is the same on a fresh page, and after free play at another frame rate" {
  set_time_limit(240s)
  var twin = play.walk_home(:thicket)
  twin.advance(3.7)
  catches = List.filled_by(12, id => twin.scene.catches.all.count(caught => caught.involves(id)))
  tab = open_page()
  tab.resize(390, 800)
  expect thicket_catches(tab, twin) == catches

  tab.click("Start over")
  for key in ["t", "t", "p", "s"] { press_and_wait(tab, key, 600ms) }

  tab.set_frame_rate(60)
  expect thicket_catches(tab, twin) == catches
}
