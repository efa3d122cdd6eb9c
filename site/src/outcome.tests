import test_tabs { css, wait }
import ./helpers {
  begin_walk, figure, on_stage, open_page, play_alone, press_and_wait, result_on, walk_figures,
}
import ./rules/burr
import ./rules/play

with test_tabs

test "a walk that's left alone is lost, its result stays fixed, and Again starts it afresh" {
  set_time_limit(240s)
  tab = open_page()
  tab.resize(390, 800)
  begin_walk(tab, :gap)
  wait(19800ms)
  expect tab.count(css(".outcome")) == 0 and figure(tab, "seconds") == 1
  wait(300ms)
  expect tab.is_focused(css(".outcome"))
  for key in ["enter", "r"] { tab.press(key) }
  wait(2s)
  expect walk_figures(tab) == ["0", "4", "0 of 30 mm", "0 of 5"]
  expect result_on(tab) == [
    "0 of 3 stars",
    "Out of time",
    "4 burrs left: needed a clean sleeve",
    "0 mm of wool: needed a win with 30 mm or less",
    "0 picks: needed a win with 5 or fewer",
  ]

  for key in ["tab", "enter"] { tab.press(key) }
  wait(2100ms)
  expect tab.count(css(".outcome")) == 0
  expect walk_figures(tab) == ["20", "4", "0 of 30 mm", "0 of 5"]
  tab.press("r")
  expect walk_figures(tab)[3] == "1 of 5"
}

test "a lost walk's result counts what's left, and has one burr or one pick in the singular" {
  set_time_limit(240s)
  (key, presses, burrs, picks) =
    each(("r", 3, "1 burr left", "3 picks"), ("s", 1, "3 burrs left", "1 pick"))
  tab = open_page()
  begin_walk(tab, :gap)
  for _ in 0..presses { press_and_wait(tab, key, 3s) }
  wait(20100ms - 3s * presses)
  lines = result_on(tab)
  expect lines[..3] == ["0 of 3 stars", "Out of time", "{burrs}: needed a clean sleeve"]
  expect lines[4] == "{picks}: needed a win with 5 or fewer"
}

test "Roll off alone earns two stars on the Stile, and the result says what the third needed" {
  set_time_limit(240s)
  tab = open_page()
  tab.resize(390, 800)
  play_alone(tab, :stile, "r")
  expect result_on(tab) == [
    "2 of 3 stars",
    "A clean sleeve!",
    "0 burrs left",
    "32 mm of wool",
    "8 picks: needed 6 or fewer",
  ]
  expect walk_figures(tab)[1..] == ["0", "32 of 55 mm", "8 of 6"]

  for label in ["Another hedge", "Not now", "Free play"] { tab.tap(label) }
  wait(1s)
  expect tab.count(css(".outcome, .journey")) == 0 and figure(tab, "stuck") == 3
}

test "on a phone that's on its side, a lost walk's result hides no burr, button or lens" {
  set_time_limit(240s)
  tab = open_page(has_touch: each(false, true))
  tab.resize(800, 390)
  begin_walk(tab, :gap)
  wait(20500ms)
  var twin = play.walk_home(:gap)
  twin.advance(22.5)

  (result, stage) = (tab.bounding_box(css(".outcome")), tab.bounding_box(css("#stage")))
  expect not result.overlaps(stage) and twin.scene.stuck_burrs().size == 4
  for id in twin.scene.stuck_burrs() {
    center = twin.scene.burrs[id].position
    (first, last) = (on_stage(tab, center - burr.reach), on_stage(tab, center + burr.reach))
    expect first.x >= 0.0 and first.y >= 0.0 and last.x <= stage.width and last.y <= stage.height
    middle = first.mix(last, 0.5)
    color = tab.color_at(css("#stage"), middle.x, middle.y)
    expect color.r > color.g > color.b
  }

  expect tab.bounding_boxes(css("#lens, .controls button")).all(box => not box.overlaps(result))
  for box in tab.bounding_boxes(css("#lens, button")) {
    expect box.x >= 0.0
      and box.y >= 0.0
      and box.x + box.width <= 800.0
      and box.y + box.height <= 390.0
  }
}
