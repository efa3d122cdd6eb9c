import test_tabs { BrowserTab, TestColor, css, open_blank_tab, wait }
import ./rules/camera { framing }
import ./rules/hedges { Hedge }
import ./rules/plane { Vec, vec }

// These are roughly where the opening burrs come to rest. The top one is chosen.
pub const top_burr = vec(648.0, 282.0)
pub const low_burr = vec(548.0, 553.0)
pub const under_the_cuff = vec(947.0, 510.0)

// There's no burr near here.
pub const leaves = vec(300.0, 100.0)

// The page, once its three opening burrs have landed.
pub fn open_page(has_touch: Bool = false) -> BrowserTab {
  tab = open_blank_tab()
  if has_touch { tab.add_touch_screen() }
  tab.visit("/")
  tab.set_frame_rate(10)
  wait(1500ms)
  tab
}

pub fn on_stage(tab: BrowserTab, point: Vec) -> Vec {
  box = tab.bounding_box(css("#stage"))
  framing(vec(box.width, box.height)).to_pixel(point)
}

pub fn point_at(tab: BrowserTab, point: Vec) {
  pixel = on_stage(tab, point)
  tab.point_at(css("#stage"), pixel.x, pixel.y)
}

pub fn figure(tab: BrowserTab, id: Str) -> Int {
  tab.texts(css("#{id}"))[0].to_int() else panic("a figure is a whole number")
}

// Returns within a frame of the clock's start.
pub fn begin_walk(tab: BrowserTab, hedge: Hedge) {
  tab.click("Walk home")
  tab.click(css("#hedge-{hedge.name}"))
  while tab.is_disabled("Roll off") { wait(100ms) }
}

// The seconds, the burrs, the wool and the picks.
pub fn walk_figures(tab: BrowserTab) -> List<Text> { tab.texts(css(".journey dd")) }

// The stars, the heading and the three lines of a walk's result.
pub fn result_on(tab: BrowserTab) -> List<Text> {
  [tab.name_of(css(".outcome .stars"))] + tab.texts(css(".outcome :is(h2, li)"))
}

// Presses the key a second after the clock starts, and again a second after each move ends.
pub fn play_alone(tab: BrowserTab, hedge: Hedge, key: Str) {
  begin_walk(tab, hedge)
  while tab.count(css(".outcome")) == 0 {
    wait(1s)
    tab.press(key)
    while tab.count(css("#stage.holding")) == 1 { wait(100ms) }
  }
}

pub fn press_and_wait(tab: BrowserTab, key: Str, pause: Duration) {
  tab.press(key)
  wait(pause)
}

pub fn pressed_page() -> BrowserTab {
  tab = open_page()
  press_and_wait(tab, "p", 2s)
  tab
}

pub fn tap_at(tab: BrowserTab, place: Vec) {
  point_at(tab, place)
  tab.pointer_down()
  tab.pointer_up()
}

// Moves the pointer in one jump, and leaves it down while the burr catches up.
pub fn drag(tab: BrowserTab, from: Vec, by: Vec) {
  point_at(tab, from)
  tab.pointer_down()
  point_at(tab, from + by)
  wait(1500ms)
}

// Moves the pointer a little in each frame, and leaves it down.
pub fn drag_slowly(tab: BrowserTab, from: Vec, by: Vec, frames: Int) {
  (start, end) = (on_stage(tab, from), on_stage(tab, from + by))
  point_at(tab, from)
  tab.pointer_down()
  for frame in 1..=frames {
    pixel = start.mix(end, F64(frame) / F64(frames))
    tab.point_at(css("#stage"), pixel.x, pixel.y)
    wait(100ms)
  }
}

pub fn notes(tab: BrowserTab) -> List<Int> {
  ["catches", "stuck", "standing"].map(id => figure(tab, id))
}

// The force and the hooks on each card that's filled.
pub fn cards(tab: BrowserTab) -> List<Text> {
  tab.texts(css(".removals dd")).filter(line => line.ends_with(" N") or line.ends_with(" hooks"))
}

pub fn color_of(tab: BrowserTab, point: Vec) -> TestColor {
  pixel = on_stage(tab, point)
  tab.color_at(css("#stage"), pixel.x, pixel.y)
}

pub fn shows_burr(tab: BrowserTab, point: Vec) -> Bool {
  [vec(-9.0, 0.0), vec(9.0, 0.0), vec(0.0, -9.0)].all(offset => {
    color = color_of(tab, point + offset)
    color.r > color.g > color.b and color.r > 50
  })
}

pub fn lens_shows_wool(tab: BrowserTab) -> Bool {
  middle = tab.bounding_box(css("#lens")).width / 2.0
  color = tab.color_at(css("#lens"), middle, 1.7 * middle)
  color.b > color.g
}

// What an empty card says.
pub const untried: List<Text> = ["Take a burr off this way to see what it costs."]
