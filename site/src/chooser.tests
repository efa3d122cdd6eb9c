import test_tabs { BrowserTab, css, open_blank_tab, wait }
import ./helpers { begin_walk, play_alone, press_and_wait }

with test_tabs

const no_win = "No win yet"

// What Roll off alone earns on the Gap.
const rolled = "Best: 17 mm, 4 picks"

fn open_with(saved: Str) -> BrowserTab {
  tab = open_blank_tab()
  tab.resize(390, 800)
  tab.store(:local, "bests", saved)
  tab.visit("/")
  tab.set_frame_rate(10)
  tab
}

fn bests_on(tab: BrowserTab) -> List<Text> {
  tab.click("Walk home")
  shown = tab.texts(css(".best"))
  tab.click("Not now")
  shown
}

test "a better win says so, and outlasts Start over and a reload, while other walks change nothing" {
  set_time_limit(300s)
  tab = open_with(`{"wins":[["gap",{"wool":25,"picks":7}],["stile",{"wool":60,"picks":9}]]}`)
  begin_walk(tab, :gap)
  press_and_wait(tab, "r", 1s)
  tab.click("Start over")
  play_alone(tab, :gap, "s")
  expect tab.texts(css(".outcome li"))[1] == "71 mm of wool: needed 30 mm or less"
  expect not tab.is_visible("New best!")
  expect bests_on(tab) == ["Best: 25 mm, 7 picks", "Best: 60 mm, 9 picks", no_win]

  play_alone(tab, :gap, "r")
  wait(500ms)
  expect tab.is_visible("New best!") and not tab.has_text(css(".outcome"), "couldn’t be saved")
  tab.click("Start over")
  expect bests_on(tab) == [rolled, "Best: 60 mm, 9 picks", no_win]
  tab.reload()
  expect bests_on(tab) == [rolled, "Best: 60 mm, 9 picks", no_win]
  tab.press("w")
  expect tab.name_of(css("#hedge-gap .stars")) == "3 of 3 stars"
  expect tab.name_of(css("#hedge-stile .stars")) == "1 of 3 stars"
}

test "with nonsense in storage there are no bests, and the next win is kept" {
  set_time_limit(240s)
  tab = open_with("\{burrs")
  for nonsense in ["[7]", `{"wins":[["gap",{"wool":-4,"picks":1}]]}`, `{"wins":[["gap","best"]]}`] {
    expect bests_on(tab) == [no_win, no_win, no_win]
    tab.store(:local, "bests", nonsense)
    tab.reload()
  }

  expect bests_on(tab) == [no_win, no_win, no_win]
  tab.set_frame_rate(10)
  play_alone(tab, :gap, "r")
  tab.reload()
  expect bests_on(tab) == [rolled, no_win, no_win]
}

test "if storage is refused, a walk still works, and its best lasts until the page is closed" {
  set_time_limit(240s)
  tab = open_with(`{"wins":[]}`)
  tab.set_storage_full(true)
  play_alone(tab, :gap, "r")
  expect tab.is_visible("New best!") and tab.has_text(css(".outcome"), "couldn’t be saved")
  play_alone(tab, :gap, "s")
  expect not tab.is_visible("New best!") and bests_on(tab) == [rolled, no_win, no_win]
}

test "a win doesn't overwrite a better one that another tab saved meanwhile" {
  set_time_limit(240s)
  tab = open_with(`{"wins":[]}`)
  tab.store(:local, "bests", `{"wins":[["gap",{"wool":12,"picks":3}]]}`, is_heard: false)
  play_alone(tab, :gap, "r")
  expect not tab.is_visible("New best!")
  tab.reload()
  expect bests_on(tab) == ["Best: 12 mm, 3 picks", no_win, no_win]
}
