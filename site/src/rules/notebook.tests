import ./gesture { Move }
import ./helpers { greatest_lift }
import ./plane { Vec, step_time, vec }
import ./play { Play }

fn pressed(seed: Int) -> Play {
  var sitting = Play(seed)
  sitting.advance(1.5)
  sitting.perform(:press)
  sitting.advance(2.0)
  sitting
}

test "a removal is noted under its own style, with its peak strain, its lift and its hooks" {
  (move, style) = each((Move.pull, Style.straight), (Move.roll, Style.rolled))
  var sitting = pressed(each(0..4))
  hooks = sitting.tally().catches
  releases_before = sitting.notes.trace.sum(sample => sample.releases)
  var peak_load = 0.0, peak_lift = 0.0
  sitting.perform(move)
  while sitting.tally().catches > 0 {
    sitting.advance(step_time)
    peak_load = max(peak_load, sitting.held_strands().sum(strand => strand.load))
    peak_lift = max(peak_lift, greatest_lift(sitting.scene.sleeve))
  }

  sitting.advance(2.0)
  expect sitting.notes.latest.keys() == [style]
  removal = sitting.notes.latest[style]
  expect removal.hooks == hooks
  expect removal.newtons.is_near(peak_load / 25_000.0, 1e-9)
  expect sitting.notes.trace.sum(sample => sample.releases) == releases_before + hooks
  expect sitting.notes.trace.any(sample => sample.newtons == removal.newtons)
  match style {
    :straight => expect removal.millimeters.is_near(peak_lift / 3.0, 1.0)
    :rolled => expect removal.millimeters < 4.0
  }
}

test "a pull that's given up isn't noted" {
  var sitting = pressed(1)
  sitting.perform(:pull)
  sitting.advance(0.8)
  sitting.interrupt()
  sitting.advance(2.0)
  expect sitting.notes.latest.size == 0
}

test "the trace keeps to its length, and stands still when nothing is held" {
  var sitting = pressed(1)
  before = copy sitting.notes.trace
  sitting.advance(1.0)
  expect sitting.notes.trace == before
  sitting.pointer_down(1, sitting.scene.burrs[3].position, 40.0)
  sitting.advance(5.0)
  expect sitting.notes.trace.size == 120
}

// Takes hold of the burr and drags it this far, again and again, until it's off the sleeve.
fn work_off(edit sitting: Play, id: Int, stroke: Vec) {
  for _ in 0..20 {
    start = sitting.scene.burrs[id].position
    sitting.pointer_down(1, start, 40.0)
    sitting.pointer_move(1, start + stroke)
    for _ in 0..60 {
      sitting.advance(1.0 / 60.0)
      if sitting.scene.footing(id) is none { return }
    }

    sitting.pointer_up(1)
    sitting.advance(0.2)
  }
}

test "a burr that's rolled off in short strokes isn't noted as a straight pull" {
  var sitting = Play(1)
  sitting.advance(1.5)
  work_off(edit sitting, 6, vec(-30.0, 0.0))
  expect sitting.notes.latest.keys() == [Style.rolled]
}
