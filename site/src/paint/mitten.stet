// The hand is in a leather mitten, which has nothing for a hook to catch.
import browser
import ../rules/cloth { wrist_x }
import ../rules/plane { vec }
import ./brushes { Pen, curve, glow, stroke }

const wrist_y = 389.0

const outline = "M-14-52C10-52 22-58 36-76C50-96 70-118 92-116C114-112 112-92 98-66C140-74 196-72 216-34C232 0 218 44 172 58C130 70 80 68 48 60C26 54 10 52-14 52Z"
const seam = "M2 42C30 44 50 53 84 56C120 59 150 55 172 47C208 33 220 0 206-29C190-60 140-63 96-55C70-50 48-40 30-44"

pub fn paint_mitten(pen: Pen) {
  pen.save()
  pen.translate(wrist_x, wrist_y)
  pen.rotate(-0.04)
  shape = Path2D(outline)
  leather = pen.create_linear_gradient(0, -115, 0, 68)
  leather.add_color_stop(0, "#cf8f58")
  leather.add_color_stop(0.55, "#a96434")
  leather.add_color_stop(1, "#54301b")
  pen.fill_style = leather
  pen.fill(shape)
  pen.clip(shape)
  glow(pen, vec(140.0, -28.0), 84.0, "255 214 160", 0.3)
  glow(pen, vec(-34.0, 0.0), 92.0, "24 12 6", 0.95)
  paint_creases(pen)
  paint_seam(pen)
  pen.restore()
}

fn paint_creases(pen: Pen) {
  for width in [7.0, 4.0, 1.5] {
    color = "rgb(60 28 10 / 0.13)"
    curve(pen, vec(99.0, -67.0), vec(84.0, -62.0), vec(66.0, -62.0), color, width)
    curve(pen, vec(24.0, -26.0), vec(36.0, 0.0), vec(26.0, 30.0), color, width)
    curve(pen, vec(44.0, -12.0), vec(50.0, 6.0), vec(44.0, 22.0), color, width)
  }
}

fn paint_seam(pen: Pen) {
  pen.set_line_dash([5.0, 6.0])
  pen.stroke_style = "rgb(250 226 184 / 0.7)"
  pen.line_width = 1.6
  pen.stroke(Path2D(seam))
}
