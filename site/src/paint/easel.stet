// An easel is a canvas on the page, with the pictures that were painted to suit its size.
import browser
import ../rules/camera { Camera, framing }
import ../rules/meaning { catches_of }
import ../rules/plane { Vec, vec }
import ../rules/play { Play }
import ./brushes { Pen, is_wiped, look_through, sheet }
import ./burrs { burr_picture }
import ./fibers
import ./hedge
import ./knit { Swatch }
import ./marks
import ./mitten

// How many times the browser has given one of the page's canvases its context back.
var resets = 0

pub fn listen_for_resets(canvas: HTMLCanvasElement) { canvas.on_contextrestored(_ => @resets += 1) }

pub type Easel {
  pen: Pen,
  size: Vec,
  backdrop: HTMLCanvasElement,
  swatch: Swatch,
  burr: HTMLCanvasElement,
  resets_seen: Int,
}

// The size that a canvas should have, to be sharp on this screen.
fn pixel_size(canvas: HTMLCanvasElement) -> Vec {
  size = vec(F64(canvas.client_width), F64(canvas.client_height))
  (size * min(window.device_pixel_ratio, 2.0)).map(side => max(side.round(), 1.0))
}

pub fn for_stage(canvas: HTMLCanvasElement) -> Easel {
  camera = framing(pixel_size(canvas))
  backdrop = sheet(camera.size)
  hedge.paint_hedge(backdrop, camera)
  mitten.paint_mitten(backdrop)
  set_up(canvas, backdrop, camera.scale)
}

pub fn for_lens(canvas: HTMLCanvasElement) -> Easel {
  size = pixel_size(canvas)
  backdrop = sheet(size)
  hedge.paint_haze(backdrop, size)
  set_up(canvas, backdrop, size.x / 90.0)
}

fn set_up(canvas: HTMLCanvasElement, backdrop: Pen, scale: F64) -> Easel {
  size = pixel_size(canvas)
  canvas.width = size.x
  canvas.height = size.y
  pen = canvas.get_context("2d") else panic("this canvas is only used in 2D")
  Easel {
    pen,
    size,
    backdrop: backdrop.canvas,
    swatch: Swatch(scale),
    burr: burr_picture(scale),
    resets_seen: @resets,
  }
}

// Whether it's time for a new easel. There's no use in painting one until the browser can draw.
pub fn Easel.is_stale(self) -> Bool {
  was_reset = @resets_seen != easel.resets or [@backdrop, @swatch.image, @burr].any(is_wiped)
  if not was_reset and @size == pixel_size(@pen.canvas) { return false }

  // Not every browser can be asked.
  not (@pen.is_context_lost() catch _ { false })
}

pub fn Easel.paint_stage(self, sitting: Play) {
  // A frame has as many beads as the page counts, and a strand for every catch.
  claim fibers.paint_bead.calls.size == catches_of(sitting.scene.catches.all, sitting.chosen).size
  claim fibers.paint_strand.calls.size == sitting.scene.catches.all.size

  camera = framing(@size)
  @clear(camera)
  @paint_scene(camera, sitting)
  marks.paint_lens_ring(@pen, sitting.lens)
  marks.paint_chosen_ring(@pen, camera, sitting.scene, sitting.chosen)
  marks.paint_fingers(@pen, sitting.scene)
}

pub fn Easel.paint_lens(self, sitting: Play) {
  claim fibers.paint_bead.calls.size == catches_of(sitting.scene.catches.all, sitting.chosen).size
  claim fibers.paint_strand.calls.size == sitting.scene.catches.all.size

  camera = sitting.lens.camera(@size)
  @clear(camera)
  mitten.paint_mitten(@pen)
  @paint_scene(camera, sitting)
}

fn Easel.clear(self, camera: Camera) {
  @pen.reset_transform()
  @pen.draw_image(@backdrop, 0, 0)
  look_through(@pen, camera)
}

fn Easel.paint_scene(self, camera: Camera, sitting: Play) {
  claim before fibers.paint_strands(_, _, scene) { identical(scene, sitting.scene) }

  // The beads go on the chosen burr's catches, and on no others.
  claim before fibers.paint_beads(_, _, counted) {
    counted.map(strand => strand.caught) == catches_of(sitting.scene.catches.all, sitting.chosen)
  }

  knit.paint_sleeve(@pen, camera, sitting.scene.sleeve, @swatch)
  fibers.paint_nap(@pen, camera, sitting.scene)
  burrs.paint_burrs(@pen, camera, sitting.scene, @burr)
  fibers.paint_strands(@pen, camera, sitting.scene)
  fibers.paint_beads(@pen, camera, sitting.held_strands())
}
