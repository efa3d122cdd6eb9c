import test_tabs { BrowserTab, css, open_blank_tab, wait }
import ./rules/camera { framing }
import ./rules/hedges { Hedge }
import ./rules/plane { Vec, vec }

// The page, once its three opening burrs have landed.
pub fn open_page(has_touch: Bool = false) -> BrowserTab {
  tab = open_blank_tab()
  if has_touch { tab.add_touch_screen() }
  tab.visit("/")
  tab.set_frame_rate(10)
  wait(1500ms)
  tab
}

pub fn on_stage(tab: BrowserTab, point: Vec) -> Vec {
  box = tab.bounding_box(css("#stage"))
  framing(vec(box.width, box.height)).to_pixel(point)
}

pub fn point_at(tab: BrowserTab, point: Vec) {
  pixel = on_stage(tab, point)
  tab.point_at(css("#stage"), pixel.x, pixel.y)
}

pub fn figure(tab: BrowserTab, id: Str) -> Int {
  tab.texts(css("#{id}"))[0].to_int() else panic("a figure is a whole number")
}

// Returns within a frame of the clock's start.
pub fn begin_walk(tab: BrowserTab, hedge: Hedge) {
  tab.click("Walk home")
  tab.click(css("#hedge-{hedge.name}"))
  while tab.is_disabled("Roll off") { wait(100ms) }
}

// The seconds, the burrs, the wool and the picks.
pub fn walk_figures(tab: BrowserTab) -> List<Text> { tab.texts(css(".journey dd")) }

// The stars, the heading and the three lines of a walk's result.
pub fn result_on(tab: BrowserTab) -> List<Text> {
  [tab.name_of(css(".outcome .stars"))] + tab.texts(css(".outcome :is(h2, li)"))
}

// Presses the key a second after the clock starts, and again a second after each move ends.
pub fn play_alone(tab: BrowserTab, hedge: Hedge, key: Str) {
  begin_walk(tab, hedge)
  while tab.count(css(".outcome")) == 0 {
    wait(1s)
    tab.press(key)
    while tab.count(css("#stage.holding")) == 1 { wait(100ms) }
  }
}

pub fn press_and_wait(tab: BrowserTab, key: Str, pause: Duration) {
  tab.press(key)
  wait(pause)
}

pub fn pressed_page() -> BrowserTab {
  tab = open_page()
  press_and_wait(tab, "p", 2s)
  tab
}

pub fn tap_at(tab: BrowserTab, place: Vec) {
  point_at(tab, place)
  tab.pointer_down()
  tab.pointer_up()
}

pub fn notes(tab: BrowserTab) -> List<Int> {
  ["catches", "stuck", "standing"].map(id => figure(tab, id))
}

// The force and the hooks on each card that's filled.
pub fn cards(tab: BrowserTab) -> List<Text> {
  tab.texts(css(".removals dd")).filter(line => line.ends_with(" N") or line.ends_with(" hooks"))
}
