// The page's state, and all the ways to change it.
import storage
import ./rules/bests { Bests }
import ./rules/burr
import ./rules/camera { Camera, framing }
import ./rules/gesture { Move }
import ./rules/hedges { Hedge }
import ./rules/plane { Vec, vec }
import ./rules/play { Play }
import ./sound

// However small the stage is, a burr can be taken from this many pixels away.
const fingertip_radius = 28.0

const slow_motion_rate = 0.25

pub var sitting = Play(1)
pub var is_over_burr = false
pub var is_slow = false
pub var is_choosing = false

// Whether the latest walk set a new best.
pub var is_new_best = false

pub live tally = @sitting.tally()

live saved = storage.slot("bests", Bests(), shows_notice: false)
pub live best_wins = @saved.value
pub live is_unsaved = @saved.has_failed

pub fn advance(seconds: F64) {
  rate = if @is_slow { slow_motion_rate } else { 1.0 }
  @sitting.advance(seconds * rate)
  sound.crackle(@sitting.snaps, rate)
}

task record_result {
  run while @sitting.walk?.phase == :over

  trip = @sitting.walk else panic("only a walk can be over")
  @is_new_best = @saved.change(it => it.record(trip.hedge, trip.score()))
}

pub fn toggle_slow_motion() { @is_slow = not @is_slow }

pub fn start_over() { @sitting = Play(Random.below(1_000_000)) }

pub fn open_chooser() { @is_choosing = true }

pub fn close_chooser() { @is_choosing = false }

pub fn walk_home(hedge: Hedge) {
  close_chooser()
  @is_new_best = false
  @sitting = play.walk_home(hedge)
}

pub fn throw_next() { @sitting.throw_next() }

pub fn perform(move: Move) { @sitting.perform(move) }

pub fn put_back() { @sitting.put_back() }

pub fn move_lens(step: Vec) { @sitting.move_lens(step) }

pub fn tap_under_lens() { @sitting.tap_under_lens() }

fn camera_of(event: PointerEvent) -> Camera { framing(vec(event.width, event.height)) }

fn point_of(event: PointerEvent) -> Vec { camera_of(event).to_world(vec(event.x, event.y)) }

fn grab_radius(event: PointerEvent) -> F64 {
  max(burr.reach + 6.0, fingertip_radius / camera_of(event).scale)
}

pub fn pointer_down(event: PointerEvent) {
  if event.button == 0 {
    @sitting.pointer_down(event.id, point_of(event), grab_radius(event))
  }
}

pub fn pointer_move(event: PointerEvent) {
  @sitting.pointer_move(event.id, point_of(event))
  @is_over_burr = @sitting.scene.burr_near(point_of(event), grab_radius(event)) is not none
}

pub fn pointer_up(event: PointerEvent) { @sitting.pointer_up(event.id) }

pub fn pointer_cancel(event: PointerEvent) { @sitting.pointer_cancel(event.id) }

// A pointer that's lifted in another window is never reported.
task let_go_on_blur {
  loop {
    await Window.wait_for(["blur"])
    @sitting.lose_focus()
  }
}
