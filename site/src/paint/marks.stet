// Marks on the stage that show where the lens is, which burr is chosen, and how it's being held.
import browser
import math { pi, tau }
import ../rules/burr { reach }
import ../rules/camera { Camera }
import ../rules/lens { Lens }
import ../rules/world { World }
import ./brushes { Pen, stroke }

pub fn paint_lens_ring(pen: Pen, glass: Lens) {
  pen.begin_path()
  pen.arc(glass.center.x, glass.center.y, glass.radius, 0, tau)
  pen.set_line_dash([2.0, 5.0])
  stroke(pen, "rgb(255 240 205 / 0.55)", 1.2)
  pen.set_line_dash(List<F64>())
}

// The ring is wide enough to leave every bead in view. A burr that has grown again has none.
pub fn paint_chosen_ring(pen: Pen, camera: Camera, scene: World, chosen: Int) {
  if not scene.is_off_stalk(chosen) { return }
  center = scene.burrs[chosen].position
  width = max(3.5, 2.5 / camera.scale)
  pen.begin_path()
  pen.arc(center.x, center.y, reach + 10.0 + width, 0, tau)
  stroke(pen, "rgb(20 14 4 / 0.6)", 1.7 * width)
  stroke(pen, "#ffd23f", width)
}

// A finger and a thumb, which turn as the burr is rolled.
pub fn paint_fingers(pen: Pen, scene: World) {
  fingers = scene.hand else return
  body = scene.burrs[fingers.burr]
  for middle in [fingers.turn(body), fingers.turn(body) + pi] {
    pen.begin_path()
    pen.arc(body.position.x, body.position.y, reach + 7.0, middle - 0.36, middle + 0.36)
    stroke(pen, "rgb(255 236 214 / 0.75)", 5.0)
  }
}
