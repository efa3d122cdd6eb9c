// Marks on the stage that show where the lens is, and how the fingers are holding a burr.
import browser
import math { pi, tau }
import ../rules/burr { reach }
import ../rules/lens { Lens }
import ../rules/world { World }
import ./brushes { Pen, stroke }

pub fn paint_lens_ring(pen: Pen, glass: Lens) {
  pen.begin_path()
  pen.arc(glass.center.x, glass.center.y, glass.radius, 0, tau)
  pen.set_line_dash([2.0, 5.0])
  stroke(pen, "rgb(255 240 205 / 0.55)", 1.2)
  pen.set_line_dash(List<F64>())
}

// A finger and a thumb, which turn as the burr is rolled.
pub fn paint_fingers(pen: Pen, scene: World) {
  fingers = scene.hand else return
  body = scene.burrs[fingers.burr]
  for middle in [fingers.turn(body), fingers.turn(body) + pi] {
    pen.begin_path()
    pen.arc(body.position.x, body.position.y, reach + 7.0, middle - 0.36, middle + 0.36)
    stroke(pen, "rgb(255 236 214 / 0.75)", 5.0)
  }
}
