// An easel is a canvas on the page, with the pictures that were painted to suit its size. It paints
// them again by itself if the canvas is resized, or if the browser resets its graphics.
import browser
import ../rules/camera { Camera, framing }
import ../rules/meaning { catches_of }
import ../rules/plane { Vec, vec }
import ../rules/play { Play }
import ./brushes { Pen, look_through, sheet }
import ./burrs { burr_picture }
import ./fibers
import ./hedge
import ./knit { Swatch }
import ./marks
import ./mitten
import ./resets

pub type Subject = stage | lens

pub type Easel {
  subject: Subject,
  pen: Pen,
  size: Vec,
  backdrop: HTMLCanvasElement,
  swatch: Swatch,
  burr: HTMLCanvasElement,
  watch: resets.Watch,
}

pub fn Easel.new(canvas: HTMLCanvasElement, subject: Subject) -> Easel {
  resets.listen_to(canvas)
  set_up(canvas, subject)
}

// The size that a canvas should have, to be sharp on this screen.
fn pixel_size(canvas: HTMLCanvasElement) -> Vec {
  size = vec(F64(canvas.client_width), F64(canvas.client_height))
  (size * min(window.device_pixel_ratio, 2.0)).map(side => max(side.round(), 1.0))
}

fn set_up(canvas: HTMLCanvasElement, subject: Subject) -> Easel {
  size = pixel_size(canvas)
  canvas.width = size.x
  canvas.height = size.y
  pen = canvas.get_context("2d") else panic("this canvas is only used in 2D")
  scale = if subject == :stage { framing(size).scale } else { size.x / 90.0 }
  (backdrop, swatch, burr) = (backdrop_for(subject, size), Swatch(scale), burr_picture(scale))
  watch = resets.Watch([backdrop, swatch.image, burr])
  Easel { subject, pen, size, backdrop, swatch, burr, watch }
}

fn backdrop_for(subject: Subject, size: Vec) -> HTMLCanvasElement {
  pen = sheet(size)
  match subject {
    :stage => {
      hedge.paint_hedge(pen, framing(size))
      mitten.paint_mitten(pen)
    }
    :lens => hedge.paint_haze(pen, size)
  }

  pen.canvas
}

// There's no use in painting the pictures again until the browser can draw.
fn Easel.keep_fresh(edit self) {
  is_stale = @watch.has_seen_a_reset() or @size != pixel_size(@pen.canvas)
  if is_stale and resets.can_draw(@pen) { self = set_up(@pen.canvas, @subject) }
}

pub fn Easel.paint_stage(edit self, sitting: Play) {
  // A frame has as many beads as the page counts, and a strand for every catch.
  claim fibers.paint_bead.calls.size == catches_of(sitting.scene.catches.all, sitting.chosen).size
  claim fibers.paint_strand.calls.size == sitting.scene.catches.all.size

  @keep_fresh()
  camera = framing(@size)
  @clear(camera)
  @paint_scene(camera, sitting)
  marks.paint_lens_ring(@pen, sitting.lens)
  marks.paint_chosen_ring(@pen, camera, sitting.scene, sitting.chosen)
  marks.paint_fingers(@pen, sitting.scene)
}

pub fn Easel.paint_lens(edit self, sitting: Play) {
  claim fibers.paint_bead.calls.size == catches_of(sitting.scene.catches.all, sitting.chosen).size
  claim fibers.paint_strand.calls.size == sitting.scene.catches.all.size

  @keep_fresh()
  camera = sitting.lens.camera(@size)
  @clear(camera)
  mitten.paint_mitten(@pen)
  @paint_scene(camera, sitting)
}

fn Easel.clear(self, camera: Camera) {
  @pen.reset_transform()
  @pen.draw_image(@backdrop, 0, 0)
  look_through(@pen, camera)
}

fn Easel.paint_scene(self, camera: Camera, sitting: Play) {
  claim before fibers.paint_strands(_, _, scene) { identical(scene, sitting.scene) }

  // The beads go on the chosen burr's catches, and on no others.
  claim before fibers.paint_beads(_, _, counted) {
    counted.map(strand => strand.caught) == catches_of(sitting.scene.catches.all, sitting.chosen)
  }

  knit.paint_sleeve(@pen, camera, sitting.scene.sleeve, @swatch)
  fibers.paint_nap(@pen, camera, sitting.scene)
  burrs.paint_burrs(@pen, camera, sitting.scene, @burr)
  fibers.paint_strands(@pen, camera, sitting.scene)
  fibers.paint_beads(@pen, camera, sitting.held_strands())
}
