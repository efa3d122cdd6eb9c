import browser
import ./paint/easel
import ./rules/world { World }

var scene = World(1)

fn animate(canvas: HTMLCanvasElement) {
  var stage = easel.for_stage(canvas)
  loop {
    if not stage.fits() { stage = easel.for_stage(canvas) }
    stage.paint(@scene)
    _ = await Window.next_frame()
  }
}

view Page() {
  <canvas
    id="stage"
    role="img"
    aria-label="A woolly sleeve"
    on.mount={await animate(element)}
  ></canvas>
}
