// Every burr is copied from one picture, whose hooks are where the rules say that they are.
import browser
import math { pi }
import ../rules/burr { Burr, core_radius, reach, tips }
import ../rules/camera { Camera }
import ../rules/plane { Vec, heading, quarter_turn, vec, zero }
import ../rules/world { World }
import ./brushes { Pen, disc, glow, look_through, set_axes, sheet, stroke }

const half_width = reach + 4.0
const crook_radius = 1.25
const facing_spines = 110
const golden_angle = 2.39996

pub fn burr_picture(scale: F64) -> HTMLCanvasElement {
  side = (2.0 * half_width * scale * 1.5).ceil()
  pen = sheet(vec(side, side))
  zoom = side / (2.0 * half_width)
  pen.set_transform(zoom, 0, 0, zoom, side / 2.0, side / 2.0)
  for tip in tips { paint_spine(pen, tip * 0.45, tip, 50.0) }
  disc(pen, zero, core_radius - 1.0, "#3d2711")
  for index in reverse 0..facing_spines {
    // These spines point toward us, so they look shorter the nearer they are to the middle.
    share = ((F64(index) + 0.5) / F64(facing_spines)).sqrt()
    outward = heading(F64(index) * golden_angle)
    lightness = 68.0 - 22.0 * share + 7.0 * (F64(index) * 5.1).sin()
    paint_spine(pen, outward * (share * 14.0), outward * (share * 19.0 + 3.0), lightness)
  }

  pen.canvas
}

// A spine tapers from its base, and its hook curls round the point `tip`.
fn paint_spine(pen: Pen, base: Vec, tip: Vec, lightness: F64) {
  aside = quarter_turn((tip - base).normalize_or_zero())
  neck = tip - aside * crook_radius
  pen.begin_path()
  for corner in [base - aside * 1.1, neck - aside * 0.2, neck + aside * 0.2, base + aside * 1.1] {
    pen.line_to(corner.x, corner.y)
  }

  stroke(pen, "rgb(40 22 6 / 0.55)", 0.6)
  pen.fill_style = "hsl(35 55% {lightness}%)"
  pen.fill()

  start = (-aside.y).atan2(-aside.x)
  pen.begin_path()
  pen.arc(tip.x, tip.y, crook_radius, start, start + pi * 1.1)
  stroke(pen, "hsl(43 78% {lightness + 18.0}%)", 0.5)
}

pub fn paint_burrs(pen: Pen, camera: Camera, scene: World, picture: HTMLCanvasElement) {
  for id, body in scene.burrs {
    size = match scene.stalks[id] {
      :bearing(growth) => 0.2 + 0.8 * growth * (2.0 - growth)
      :bare => 1.0
    }

    if camera.sees(body.position, half_width) { paint_burr(pen, camera, body, size, picture) }
  }
}

// The picture turns with the burr, but the light and shade on it don't.
fn paint_burr(pen: Pen, camera: Camera, body: Burr, size: F64, picture: HTMLCanvasElement) {
  glow(pen, body.position, reach * size, "8 10 8", 0.5, solid_share: 0.5)
  facing = heading(body.angle) * size
  set_axes(pen, camera, body.position, facing, quarter_turn(facing))
  pen.draw_image(picture, -half_width, -half_width, 2.0 * half_width, 2.0 * half_width)
  look_through(pen, camera)
  glow(pen, body.position + vec(-5.0, 9.0) * size, 18.0 * size, "30 14 4", 0.5)
  glow(pen, body.position + vec(5.0, -7.0) * size, 15.0 * size, "255 232 170", 0.3)
}
