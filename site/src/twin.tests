// A helper for the tests that read pixels. A twin outside the page is given the same input and the
// same frames, and so knows where each hook and loop should be.
import test_tabs { BrowserTab, TestColor, css, wait }
import ./helpers { open_page, point_at, tap_at }
import ./rules/camera { Camera, framing }
import ./rules/helpers as on_rules
import ./rules/plane { Vec, distance, vec }
import ./rules/play { Play }

pub data Pair { tab: BrowserTab, twin: Play, stage: Camera, lens_size: Vec }

pub fn Pair.new() -> Pair {
  tab = open_page()
  (stage, lens) = (tab.bounding_box(css("#stage")), tab.bounding_box(css("#lens")))
  Pair {
    tab,
    twin: on_rules.settled(1),
    stage: framing(vec(stage.width, stage.height)),
    lens_size: vec(lens.width, lens.height),
  }
}

// A frame is a tenth of a second.
pub fn Pair.run(edit self, frames: Int) {
  for _ in 0..frames {
    wait(100ms)
    @twin.advance(0.1)
  }
}

pub fn Pair.throw(edit self) {
  @tab.press("t")
  @twin.throw_next()
  @run(6)
}

pub fn Pair.begin_pull(edit self) {
  @tab.press("s")
  @twin.perform(:pull)
}

// This chooses the burr that's there, or else sends the lens there.
pub fn Pair.touch(edit self, place: Vec) {
  tap_at(@tab, place)
  on_rules.tap(edit @twin, place)

  // A test's pointer gives the page a frame in which no time passes, and the lens jumps in it.
  @twin.advance(0.0)
  @run(2)
}

// Leaves the pointer down while the burr catches up.
pub fn Pair.drag(edit self, from: Vec, by: Vec) {
  point_at(@tab, from)
  @tab.pointer_down()
  point_at(@tab, from + by)
  on_rules.drag(edit @twin, from, by)
  @run(15)
}

pub fn Pair.lens_camera(self) -> Camera { @twin.lens.camera(@lens_size) }

pub fn Pair.in_lens(self, point: Vec) -> TestColor {
  pixel = @lens_camera().to_pixel(point)
  @tab.color_at(css("#lens"), pixel.x, pixel.y)
}

pub fn Pair.on_stage(self, point: Vec) -> TestColor {
  pixel = @stage.to_pixel(point)
  @tab.color_at(css("#stage"), pixel.x, pixel.y)
}

pub fn Pair.stage_shows(self, point: Vec) -> Bool { @stage.sees(point, -1.0) }

// The canvas is square, but only a circle of it shows.
pub fn Pair.lens_shows(self, point: Vec, margin: F64 = 1.0) -> Bool {
  distance(point, @twin.lens.center) < @twin.lens.radius - margin
}
