// The backdrop: a hedge that's out of focus, and the burdock that the burrs grow on.
import browser
import math { tau }
import random { Rng }
import ../rules/camera { Camera }
import ../rules/plane { Vec, heading, quarter_turn, vec, world_height, world_width }
import ../rules/stalks
import ./brushes { Pen, curve, disc, glow, look_through, sheet }

// A tall canvas shows this much above and below the world.
const margin = 300.0

pub fn paint_hedge(pen: Pen, camera: Camera) {
  var rng = random.new(11)
  pen.fill_style = "#101c14"
  pen.fill_rect(0, 0, camera.size.x, camera.size.y)
  out_of_focus(pen, camera, 9.0, far => paint_thicket(far, edit rng))
  look_through(pen, camera)
  paint_sunlight(pen, edit rng)
  out_of_focus(pen, camera, 3.0, near => paint_hawthorn(near, edit rng))
  look_through(pen, camera)
  for place in stalks.places { paint_stalk(pen, place, edit rng) }
}

// Through the lens, the hedge is only a haze.
pub fn paint_haze(pen: Pen, size: Vec) {
  pen.fill_style = "#101c14"
  pen.fill_rect(0, 0, size.x, size.y)
  glow(pen, vec(size.x * 0.85, 0.0), size.x, "96 112 48", 0.6)
}

// The layer is painted small and stretched, so it's soft even in a browser that has no filters.
fn out_of_focus(pen: Pen, camera: Camera, blur: F64, paint: fn(Pen)) {
  shrink = max(blur * camera.scale, 1.0)
  layer = sheet(camera.size / shrink)
  look_through(layer, Camera { ..camera, scale: camera.scale / shrink })
  paint(layer)
  pen.reset_transform()
  pen.filter = "blur({shrink * 0.7}px)"
  pen.draw_image(layer.canvas, 0, 0, camera.size.x, camera.size.y)
  pen.filter = "none"
}

fn anywhere(edit rng: Rng) -> Vec {
  vec(rng.float() * (world_width + margin), rng.float() * (world_height + 2.0 * margin) - margin)
}

fn paint_thicket(pen: Pen, edit rng: Rng) {
  for _ in 0..1300 {
    base = anywhere(edit rng)
    blade = heading(rng.float() * tau) * (50.0 + 60.0 * rng.float())
    paint_leaf(pen, base, blade, 80.0 + 70.0 * rng.float(), 6.0 + 11.0 * rng.float())
  }
}

fn paint_sunlight(pen: Pen, edit rng: Rng) {
  sun = vec(1260.0, 60.0)
  glow(pen, sun, 760.0, "226 190 88", 0.3)
  for _ in 0..60 {
    place = sun + vec(rng.normal() * 330.0, rng.normal() * 190.0)
    glow(pen, place, 10.0 + 20.0 * rng.float(), "255 226 150", 0.11 * rng.float(), solid_share: 0.8)
  }
}

// Sprays of hawthorn reach in from the top and the bottom, and leave the middle clear.
fn paint_hawthorn(pen: Pen, edit rng: Rng) {
  for spray in 0..26 {
    is_high = spray % 2 == 0 and spray > 11
    tip = vec(F64(spray) * 60.0, (if is_high { 30.0 } else { 650.0 }) + 110.0 * rng.float())
    root = vec(tip.x + 120.0 * rng.normal(), if is_high { -margin } else { world_height + margin })
    curve(pen, root, root.mix(tip, 0.5), tip, "#1d1a10", 4.0)
    for _ in 0..22 {
      node = root.mix(tip, rng.float())
      blade = heading(rng.float() * tau) * (36.0 + 30.0 * rng.float())
      paint_leaf(pen, node, blade, 55.0 + 65.0 * rng.float(), 11.0 + 12.0 * rng.float())
      if rng.chance(0.14) { disc(pen, node + blade * 0.4, 6.0, "#85281c") }
    }
  }
}

fn paint_stalk(pen: Pen, place: Vec, edit rng: Rng) {
  root = root_of(place)
  bend = vec(place.x + (root.x - place.x) * 0.25, place.y + (root.y - place.y) * 0.4)
  curve(pen, root, bend, place, "#2a2012", 7.0)
  curve(pen, root, bend, place, "#6f5a2e", 4.5)
  curve(pen, root + 1.0, bend + 1.0, place, "#a48a4c", 1.2)
  for share in [0.62, 0.82] {
    node = root.mix(bend, share).mix(bend.mix(place, share), share)
    onward = (place - node).normalize_or_zero()
    aside = quarter_turn(onward) * (if rng.chance(0.5) { 1.0 } else { -1.0 })
    blade = (onward * 0.5 + aside) * (130.0 - 110.0 * share)
    paint_leaf(pen, node, blade, 46.0 + 44.0 * rng.float(), 25.0 + 8.0 * rng.float())
  }
}

// Where the plant that bears a burr at this place comes from.
fn root_of(place: Vec) -> Vec {
  if place.y < world_height / 2.0 { return vec(1000.0, -margin) }
  vec(if place.x < 550.0 { 380.0 } else { 860.0 }, world_height + margin)
}

// A leaf is folded along its midrib, so one half catches more light.
fn paint_leaf(pen: Pen, base: Vec, blade: Vec, hue: F64, lightness: F64) {
  for half in [1.0, -1.0] {
    pen.begin_path()
    brushes.add_curve(
      pen,
      base,
      base + blade * 0.3 + quarter_turn(blade) * (0.5 * half),
      base + blade,
    )
    pen.fill_style = "hsl({hue} 38% {lightness * (1.0 + 0.13 * half)}%)"
    pen.fill()
  }

  curve(pen, base, base + blade * 0.5, base + blade * 0.9, "hsl({hue} 34% {lightness * 1.5}%)", 1.0)
}
