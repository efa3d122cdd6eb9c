// Small helpers for drawing on a canvas in the world's units.
import browser
import math { tau }
import ../rules/camera { Camera }
import ../rules/plane { Vec }

pub type Pen = CanvasRenderingContext2D

// A canvas that's off the page, for something that's painted once and then copied.
pub fn sheet(size: Vec) -> Pen {
  canvas = document.create_element("canvas")
  canvas.width = size.x.ceil()
  canvas.height = size.y.ceil()
  pen = canvas.get_context("2d") else panic("a new canvas has a 2D context")

  // resets.stet tells a wiped sheet by its losing this.
  pen.line_cap = :round
  pen
}

pub fn look_through(pen: Pen, camera: Camera) {
  origin = camera.corner * -camera.scale
  pen.set_transform(camera.scale, 0, 0, camera.scale, origin.x, origin.y)
  pen.line_cap = :round
  pen.line_join = :round
}

// Puts the pen's origin at a point of the world, with its axes along these two vectors.
pub fn set_axes(pen: Pen, camera: Camera, origin: Vec, x_axis: Vec, y_axis: Vec) {
  (x, y, pixel) = (x_axis * camera.scale, y_axis * camera.scale, camera.to_pixel(origin))
  pen.set_transform(x.x, x.y, y.x, y.y, pixel.x, pixel.y)
}

pub fn add_curve(pen: Pen, from: Vec, bend: Vec, to: Vec) {
  pen.move_to(from.x, from.y)
  pen.quadratic_curve_to(bend.x, bend.y, to.x, to.y)
}

pub fn stroke(pen: Pen, color: Str, width: F64) {
  pen.stroke_style = color
  pen.line_width = width
  pen.stroke()
}

pub fn curve(pen: Pen, from: Vec, bend: Vec, to: Vec, color: Str, width: F64) {
  pen.begin_path()
  add_curve(pen, from, bend, to)
  stroke(pen, color, width)
}

pub fn disc(pen: Pen, center: Vec, radius: F64, color: Str) {
  pen.begin_path()
  pen.arc(center.x, center.y, radius, 0, tau)
  pen.fill_style = color
  pen.fill()
}

// A disc that fades to nothing at its rim. `rgb` is three numbers, such as "255 200 0".
pub fn glow(pen: Pen, center: Vec, radius: F64, rgb: Str, opacity: F64, solid_share: F64 = 0.0) {
  fade =
    pen.create_radial_gradient(center.x, center.y, radius * solid_share, center.x, center.y, radius)
  fade.add_color_stop(0, "rgb({rgb} / {opacity})")
  fade.add_color_stop(1, "rgb({rgb} / 0)")
  pen.fill_style = fade
  pen.fill_rect(center.x - radius, center.y - radius, 2.0 * radius, 2.0 * radius)
}
