// A tap or a look does no harm, tried on the rules.
import math { tau }
import random { Rng }
import ./helpers { after_throws, at_the_start }
import ./plane { Vec, distance, heading, vec }
import ./play { Play }
import ./stalks

const finger = 1

// Holds a finger on this place for a second, and moves it about by up to `wobble`.
fn hold(edit sitting: Play, place: Vec, radius: F64, wobble: F64, edit rng: Rng) {
  sitting.pointer_down(finger, place, radius)
  for _ in 0..5 {
    sitting.pointer_move(finger, place + heading(tau * rng.float()) * wobble)
    sitting.advance(0.2)
  }

  sitting.pointer_up(finger)
  sitting.advance(0.5)
}

test "on any screen, a tap that wobbles is the same as a still one, and changes no catch" {
  set_time_limit(120s)
  seed = each(0..5)
  var sitting = if seed == 0 { at_the_start(:thicket) } else { after_throws(seed, 6) }
  var rng = random.new(seed)
  sitting.advance(3.0)
  var untouched = copy sitting
  untouched.advance(1.5)
  for id in sitting.scene.stuck_burrs() {
    (place, radius) = (sitting.scene.burrs[id].position, 38.0 + 40.0 * rng.float())
    var still = copy sitting, wobbly = copy sitting
    hold(edit still, place, radius, 0.0, edit rng)
    hold(edit wobbly, place, radius, 0.39 * radius, edit rng)
    expect wobbly.scene.burrs == still.scene.burrs and wobbly.chosen == id
    expect wobbly.scene.catches == untouched.scene.catches and not wobbly.can_put_back()
  }
}

test "in free play, a burr on its stalk or in the air follows the pointer at once" {
  var sitting = after_throws(1, 0)
  if each(false, true) {
    sitting.pointer_down(finger, stalks.places[0], 40.0)
    sitting.pointer_up(finger)
    sitting.advance(0.02)
  }

  start = copy sitting.scene.burrs[0].position
  sitting.pointer_down(finger, start, 40.0)
  sitting.pointer_move(finger, start + vec(10.0, 0.0))
  sitting.advance(0.5)
  expect distance(sitting.scene.burrs[0].position, start + vec(10.0, 0.0)) < 0.5
}
