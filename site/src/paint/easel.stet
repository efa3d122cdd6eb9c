// An easel is a canvas on the page, with the pictures that were painted to suit its size.
import browser
import ../rules/camera { Camera, framing }
import ../rules/plane { Vec, vec }
import ../rules/play { Play }
import ./burrs
import ./fibers
import ./hedge
import ./knit { Swatch }
import ./mitten
import ./brushes { Pen, look_through, sheet }

pub type Easel {
  pen: Pen,
  pub readonly camera: Camera,
  backdrop: HTMLCanvasElement,
  swatch: Swatch,
  burr_picture: HTMLCanvasElement,
}

// The size that a canvas should have, to be sharp on this screen.
pub fn pixel_size(canvas: HTMLCanvasElement) -> Vec {
  size = vec(F64(canvas.client_width), F64(canvas.client_height))
  (size * min(window.device_pixel_ratio, 2.0)).map(side => max(side.round(), 1.0))
}

pub fn for_stage(canvas: HTMLCanvasElement) -> Easel {
  camera = framing(pixel_size(canvas))
  backdrop = sheet(camera.size)
  hedge.paint_hedge(backdrop, camera)
  mitten.paint_mitten(backdrop)
  set_up(canvas, camera, backdrop)
}

fn set_up(canvas: HTMLCanvasElement, camera: Camera, backdrop: Pen) -> Easel {
  canvas.width = camera.size.x
  canvas.height = camera.size.y
  pen = canvas.get_context("2d") else panic("this canvas is only used in 2D")
  Easel {
    pen,
    camera,
    backdrop: backdrop.canvas,
    swatch: Swatch(camera.scale),
    burr_picture: burrs.burr_picture(camera.scale),
  }
}

pub fn Easel.fits(self) -> Bool { @camera.size == pixel_size(@pen.canvas) }

pub fn Easel.paint(self, sitting: Play) {
  scene = sitting.scene
  @pen.reset_transform()
  @pen.draw_image(@backdrop, 0, 0)
  look_through(@pen, @camera)
  knit.paint_sleeve(@pen, @camera, scene.sleeve, @swatch)
  fibers.paint_nap(@pen, @camera, scene)
  burrs.paint_burrs(@pen, @camera, scene, @burr_picture)
  fibers.paint_catches(@pen, @camera, scene, sitting.chosen)
}
