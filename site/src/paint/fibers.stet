// The loops of wool: lying in the nap, left standing, or stretched from a hook.
import browser
import ../rules/camera { Camera }
import ../rules/plane { Vec, distance, quarter_turn }
import ../rules/strands { Strand }
import ../rules/wool { Loop }
import ../rules/world { World }
import ./brushes { Pen, add_curve, curve, disc, stroke }
import ./knit

const bead_color = "#ff4f79"

// Fibers are finer than a pixel until they're magnified.
fn fiber_width(camera: Camera) -> F64 { max(0.36, 0.6 / camera.scale) }

pub fn paint_nap(pen: Pen, camera: Camera, scene: World) {
  is_caught = scene.caught_loops()
  for index, fiber in scene.loops {
    root = fiber.root(scene.sleeve)
    if is_caught[index] or not camera.sees(root, fiber.length()) { continue }
    trace_loop(pen, fiber, root, scene.sleeve.normal(fiber.spot), scene.time)
    color = if fiber.is_standing() { "#e9f3fb" } else { knit.nap_color(fiber.spot) }
    stroke(pen, color, fiber_width(camera))
  }
}

// A loop lies low and round until it's pulled. Then it stands tall and narrow, with a kink in it.
fn trace_loop(pen: Pen, fiber: Loop, root: Vec, normal: Vec, now: F64) {
  raised = fiber.fuzz.sqrt()
  lean = fiber.lean * (1.5 - 1.2 * raised) + 0.7 * fiber.sway(now)
  up = (normal + quarter_turn(normal) * lean).normalize_or_zero()
  aside = quarter_turn(up)
  kink = aside * (3.0 * raised * (fiber.depth * 40.0).sin())
  waist = root + up * (fiber.length() * 0.55) + kink * 0.3
  crown = root + up * (fiber.length() * 1.15) - kink
  width = aside * (2.9 - 1.3 * raised)
  pen.begin_path()
  for leg in [1.0, -1.0] {
    add_curve(
      pen,
      root + aside * leg,
      root.mix(waist, 0.5) + kink + width * leg,
      waist + width * leg,
    )
  }

  (left, right, end) = (crown - width, crown + width, waist + width)
  pen.bezier_curve_to(left.x, left.y, right.x, right.y, end.x, end.y)
}

pub fn paint_strands(pen: Pen, camera: Camera, scene: World) {
  // Each catch is painted once, in order.
  claim paint_strand.calls.size == scene.catches.all.size
  claim before paint_strand(_, _, strand, _) {
    scene.catches.all.get(paint_strand.calls.size) == strand.caught
  }

  for strand in scene.strands() { paint_strand(pen, camera, strand, scene.loops) }
}

pub fn paint_strand(pen: Pen, camera: Camera, strand: Strand, loops: [Loop]) {
  match strand.caught.anchor {
    :wool(index) => paint_stretched_loop(pen, camera, strand, loops[index])
    :spine(_) => curve(pen, strand.root, strand.root, strand.tip, "#ffe9b0", 0.7)
  }
}

// A bead marks each catch that the page counts.
pub fn paint_beads(pen: Pen, camera: Camera, counted: [Strand]) {
  claim paint_bead.calls.size == counted.size
  claim before paint_bead(_, strand, _) {
    identical(counted.get(paint_bead.calls.size), some(strand))
  }

  radius = max(0.85, 1.8 / camera.scale)
  for strand in counted { disc(pen, strand.tip, radius * 1.35, "rgb(40 6 16 / 0.6)") }
  for strand in counted { paint_bead(pen, strand, radius) }
}

pub fn paint_bead(pen: Pen, strand: Strand, radius: F64) {
  disc(pen, strand.tip, radius, bead_color)
}

// The loop's two legs bow apart while it's slack, and it goes from blue to white as it strains.
fn paint_stretched_loop(pen: Pen, camera: Camera, strand: Strand, fiber: Loop) {
  aside = quarter_turn((strand.tip - strand.root).normalize_or_zero())
  bow = min(max(fiber.length() - distance(strand.tip, strand.root), 0.0) * 0.9, 7.0) + 0.5
  middle = strand.root.mix(strand.tip, 0.6)
  pen.begin_path()
  for leg in [aside, -aside] {
    add_curve(pen, strand.root + leg * 1.3, middle + leg * bow, strand.tip + leg * 0.3)
  }

  stroke(pen, "hsl(200 90% {74.0 + 26.0 * strand.strain()}%)", fiber_width(camera) * 1.2)
}
