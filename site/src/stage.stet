// The two canvases. The stage's frames also drive the simulation.
import browser
import widgets/shortcuts
import ./game
import ./paint/easel { Easel }
import ./rules/plane { Vec, vec }

// A hidden tab gets no frames, so the time between two of them has to be limited.
const longest_frame_ms = 125.0

fn animate_stage(canvas: HTMLCanvasElement) {
  // Neither canvas skips a frame, which would leave it showing catches that have gone.
  claim before Window.next_frame() { Easel.paint_stage.calls.size == Window.next_frame.calls.size }

  var stand = Easel(canvas, :stage)
  var last_frame = await Window.next_frame()
  loop {
    stand.paint_stage(game.sitting)
    now = await Window.next_frame()
    game.advance(min(now - last_frame, longest_frame_ms) / 1000.0)
    last_frame = now
  }
}

fn animate_lens(canvas: HTMLCanvasElement) {
  claim before Window.next_frame() { Easel.paint_lens.calls.size == Window.next_frame.calls.size }

  var stand = Easel(canvas, :lens)
  loop {
    _ = await Window.next_frame()
    stand.paint_lens(game.sitting)
  }
}

pub view Stage() {
  <canvas
    id="stage"
    role="img"
    aria-label="A woolly sleeve in a hedge full of burrs"
    class.over-burr={game.is_over_burr}
    class.holding={game.sitting.scene.hand is not none}
    on.mount={await animate_stage(element)}
    on.pointerdown={game.pointer_down(event)}
    on.pointermove={game.pointer_move(event)}
    on.pointerup={game.pointer_up(event)}
    on.pointercancel={game.pointer_cancel(event)}
  ></canvas>
}

// While the lens has the focus, these keys do what a pointer can do on the stage.
type LensKey = move(direction: Vec) | tap

const lens_step = 20.0

const lens_keys: List<shortcuts.Command<LensKey>> = [
  shortcuts.Command { id: LensKey.move(vec(-1.0, 0.0)), label: "Look left", keys: "left" },
  shortcuts.Command { id: LensKey.move(vec(1.0, 0.0)), label: "Look right", keys: "right" },
  shortcuts.Command { id: LensKey.move(vec(0.0, -1.0)), label: "Look up", keys: "up" },
  shortcuts.Command { id: LensKey.move(vec(0.0, 1.0)), label: "Look down", keys: "down" },
  shortcuts.Command { id: LensKey.tap, label: "Tap this burr", keys: "enter" },
]

pub view Magnifier() {
  var listener = shortcuts.Listener()

  fn press_key(event: KeyEvent) {
    command = @listener.press(event, lens_keys) else return
    match command {
      :move(direction) => game.move_lens(direction * lens_step)
      :tap => game.tap_under_lens()
    }
  }

  <div
    class="magnifier"
    role="group"
    aria-label="Lens"
    data-tip="Tab here, and the arrow keys move the lens. Enter taps a burr in it."
    tabindex="0"
    on.keydown={press_key(event)}
  >
    <canvas
      id="lens"
      role="img"
      aria-label="A magnified view of the hooks and the wool"
      on.mount={await animate_lens(element)}
    ></canvas>
  </div>
}
