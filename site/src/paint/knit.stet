// The sleeve is drawn a stitch at a time, so that its pattern stretches with the cloth. Each stitch
// is copied from a swatch, which has one for every yarn in the light of every row.
import browser
import math { pi }
import random { Rng }
import ../rules/camera { Camera }
import ../rules/cloth { Cloth, column_count, column_width, cuff_column }
import ../rules/plane { Vec, vec }
import ./brushes { Pen, curve, look_through, set_axes, sheet }

const row_count = 19

// A stitch's picture is this many times as wide as its place, since it overlaps its neighbors.
const overlap = 2.2

table Yarn | hue: F64 | saturation: F64 | lightness: F64 {
  blue     | 208.0    | 42.0            | 47.0
  heather  | 205.0    | 38.0            | 52.0
  navy     | 214.0    | 44.0            | 29.0
  cream    | 36.0     | 52.0            | 86.0
  rust     | 14.0     | 64.0            | 52.0
}

// The knitting chart, with a line for each round of the sleeve. A dot is the background.
const chart: List<Text> = [
  "......", "c.....", "......", "......", "...c..", "......", "......", "nnnnnn", "cncncn",
  "cccccc", "cccrcc", "ccrrrc", "crrcrr", "rrcncr", "crrcrr", "ccrrrc", "cccrcc", "cccccc",
  "cncncn", "nnnnnn", "......", "......", "...c..", "......", "......", "c.....", "......",
  "......", "...c..", "......",
]

fn yarn_at(column: Int, row: Int) -> Yarn {
  if column >= cuff_column - 1 {
    return if row % 2 == 0 { :navy } else { :heather }
  }

  round = chart[(column + 20) % chart.size]
  match round[row % round.size] {
    'c' => :cream
    'n' => :navy
    'r' => :rust
    else => if (column * 7 + row * row * 3) % 5 < 2 { :heather } else { :blue }
  }
}

const nap_colors = Yarn.all.map(yarn => yarn.color(1.25, opacity: 0.8))

// The color of the loose fibers at this place on the sleeve's edge.
pub fn nap_color(spot: cloth.Spot) -> Str {
  nap_colors[Int(yarn_at(spot.column.to_int_clamped(0, column_count), 1))]
}

// `cell` is the side of one stitch's square, in pixels.
pub type Swatch { pub readonly image: HTMLCanvasElement, cell: F64 }

pub fn Swatch.new(scale: F64) -> Swatch {
  cell = (column_width * overlap * scale * 1.2).ceil()
  pen = sheet(vec(F64(Yarn.all.size), F64(row_count)) * cell)
  var rng = random.new(5)
  for yarn in Yarn.all {
    for row in 0..row_count {
      center = (vec(F64(Int(yarn)), F64(row)) + 0.5) * cell
      pen.set_transform(cell / overlap, 0, 0, cell / overlap, center.x, center.y)
      for leg in [1.0, -1.0] { paint_leg(pen, leg, yarn, light_on(row), edit rng) }
      paint_stray_hairs(pen, yarn, light_on(row), edit rng)
    }
  }

  Swatch { image: pen.canvas, cell }
}

// The light comes from above and in front.
fn light_on(row: Int) -> F64 {
  0.5 + 0.52 * ((F64(row) / F64(row_count - 1) - 0.3) * 2.3).cos()
}

fn Yarn.color(self, light: F64, opacity: F64 = 1.0) -> Text {
  "hsl({@hue} {@saturation * min(light * light, 1.0)}% {min(@lightness * light, 96.0)}% / {opacity})"
}

// Paints one half of a stitch's V, in units of a stitch. `leg` is 1 or -1.
fn paint_leg(pen: Pen, leg: F64, yarn: Yarn, light: F64, edit rng: Rng) {
  (from, bend, to) = (vec(-0.5, 0.34 * leg), vec(0.1, 0.33 * leg), vec(0.55, 0.1 * leg))
  curve(pen, from, bend, to, yarn.color(light * 0.45, opacity: 0.7), 0.6)
  curve(pen, from, bend, to, yarn.color(light * 0.86), 0.46)
  curve(pen, from, bend, to, yarn.color(light), 0.3)
  for _ in 0..34 {
    middle = from.mix(to, rng.float()) + vec(0.0, 0.04 * leg + 0.34 * (rng.float() - 0.5))
    twist = vec(0.14 + 0.16 * rng.float(), leg * (0.1 - 0.3 * rng.float()))
    color = yarn.color(light * (0.75 + 0.6 * rng.float()), opacity: 0.6)
    curve(pen, middle - twist, middle + vec(0.0, 0.1 * leg), middle + twist, color, 0.028)
  }
}

fn paint_stray_hairs(pen: Pen, yarn: Yarn, light: F64, edit rng: Rng) {
  for _ in 0..7 {
    points = List.filled_by(3, _ => (vec(rng.float(), rng.float()) - 0.5) * 2.0)
    curve(pen, points[0], points[1], points[2], yarn.color(light * 1.4, opacity: 0.4), 0.024)
  }
}

pub fn paint_sleeve(pen: Pen, camera: Camera, sleeve: Cloth, swatch: Swatch) {
  paint_lining(pen, sleeve)
  for column in reverse 0..column_count - 1 {
    top = Edge.of(sleeve, :top, column)
    bottom = Edge.of(sleeve, :bottom, column)
    for row in 0..row_count {
      share = (row_edges[row] + row_edges[row + 1]) / 2.0
      center = top.middle.mix(bottom.middle, share)
      if not camera.sees(center, 24.0) { continue }
      across = (bottom.middle - top.middle) * (row_edges[row + 1] - row_edges[row])
      set_axes(pen, camera, center, top.along.mix(bottom.along, share), across)
      swatch.stamp(pen, yarn_at(column, row), row)
    }
  }

  look_through(pen, camera)
}

// The piece of an edge that's between two knots.
type Edge { middle: Vec, along: Vec }

fn Edge.of(sleeve: Cloth, side: cloth.Side, column: Int) -> Edge {
  (from, to) = (sleeve.knot(side, column), sleeve.knot(side, column + 1))
  Edge { middle: from.mix(to, 0.5), along: to - from }
}

// How far down the sleeve each row begins. Rows look narrower where the arm curves away.
const row_edges = List.filled_by(row_count + 1, row => foreshortened(F64(row) / F64(row_count)))

fn foreshortened(share: F64) -> F64 { 0.5 * share + 0.25 * (1.0 - (share * pi).cos()) }

fn Swatch.stamp(self, pen: Pen, yarn: Yarn, row: Int) {
  (left, top, corner) = (F64(Int(yarn)) * @cell, F64(row) * @cell, -overlap / 2.0)
  pen.draw_image(@image, left, top, @cell, @cell, corner, corner, overlap, overlap)
}

// This is the dark that shows between the stitches.
fn paint_lining(pen: Pen, sleeve: Cloth) {
  top = List.filled_by(column_count, column => sleeve.knot(:top, column))
  bottom = List.filled_by(column_count, column => sleeve.knot(:bottom, column))
  pen.begin_path()
  for knot in top + bottom.reversed() { pen.line_to(knot.x, knot.y) }
  pen.fill_style = "#17283c"
  pen.fill()
}
