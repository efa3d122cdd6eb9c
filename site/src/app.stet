import browser
import ./game
import ./paint/easel

// A hidden tab gets no frames, so the time between two of them has to be limited.
const longest_frame_ms = 100.0

fn animate(canvas: HTMLCanvasElement) {
  var stage = easel.for_stage(canvas)
  var last_frame = await Window.next_frame()
  loop {
    if not stage.fits() { stage = easel.for_stage(canvas) }
    stage.paint(game.sitting)
    now = await Window.next_frame()
    game.advance(min(now - last_frame, longest_frame_ms) / 1000.0)
    last_frame = now
  }
}

view Page() {
  <canvas
    id="stage"
    role="img"
    aria-label="A woolly sleeve in a hedge full of burrs"
    class.over-burr={game.is_over_burr}
    class.holding={game.sitting.scene.hand is not none}
    on.mount={await animate(element)}
    on.pointerdown={game.pointer_down(event)}
    on.pointermove={game.pointer_move(event)}
    on.pointerup={game.pointer_up(event)}
    on.pointercancel={game.interrupt()}
  ></canvas>
}
