// Taps and drags. A touch that takes no burr is in lens.tests.
import math { tau }
import random { Rng }
import ./burr
import ./helpers { after_throws, at_the_start, drag, finger, place_of, settled, tap, touch }
import ./plane { Vec, distance, heading, vec }
import ./play { Play }
import ./stalks

const stray_finger = finger + 1

fn take_from_stalk(edit sitting: Play, id: Int) { touch(edit sitting, stalks.places[id]) }

test "a tap throws any burr in the hedge onto the sleeve" {
  var sitting = settled(1)
  id = each(0, 1, 2, 4, 5, 7, 8, 9, 10, 11, 13)
  take_from_stalk(edit sitting, id)
  sitting.advance(0.1)
  sitting.pointer_up(finger)
  sitting.advance(1.0)
  expect sitting.chosen == id and sitting.scene.footing(id) is not none
}

// Holds a finger on this place for a second, and moves it about by up to `wobble`.
fn hold(edit sitting: Play, place: Vec, radius: F64, wobble: F64, edit rng: Rng) {
  sitting.pointer_down(finger, place, radius)
  for _ in 0..5 {
    sitting.pointer_move(finger, place + heading(tau * rng.float()) * wobble)
    sitting.advance(0.2)
  }

  sitting.pointer_up(finger)
  sitting.advance(0.5)
}

test "on any screen, a tap that wobbles is the same as a still one, and changes no catch" {
  set_time_limit(120s)
  seed = each(0..5)
  var sitting = if seed == 0 { at_the_start(:thicket) } else { after_throws(seed, 6) }
  var rng = random.new(seed)
  sitting.advance(3.0)
  var untouched = copy sitting
  untouched.advance(1.5)
  for id in sitting.scene.stuck_burrs() {
    (place, radius) = (place_of(sitting, id), 38.0 + 40.0 * rng.float())
    var still = copy sitting, wobbly = copy sitting
    hold(edit still, place, radius, 0.0, edit rng)
    hold(edit wobbly, place, radius, 0.39 * radius, edit rng)
    expect wobbly.scene.burrs == still.scene.burrs and wobbly.chosen == id
    expect wobbly.scene.catches == untouched.scene.catches and not wobbly.can_put_back()
  }
}

test "in free play, a burr on its stalk or in the air follows the pointer at once" {
  var sitting = after_throws(1, 0)
  if each(false, true) {
    tap(edit sitting, stalks.places[0])
    sitting.advance(0.02)
  }

  start = place_of(sitting, 0)
  drag(edit sitting, start, vec(10.0, 0.0))
  sitting.advance(0.5)
  expect distance(place_of(sitting, 0), start + vec(10.0, 0.0)) < 0.5
}

test "a burr that's dropped, or whose drag is interrupted, falls and isn't thrown" {
  var sitting = settled(1)
  take_from_stalk(edit sitting, 0)
  if each(true, false) {
    sitting.empty_hand()
  } else {
    sitting.pointer_move(finger, vec(740.0, 634.0))
  }

  sitting.advance(0.5)
  sitting.pointer_up(finger)
  sitting.advance(0.2)
  expect sitting.scene.is_free(0) and sitting.scene.burrs[0].velocity.y > 0.19 * burr.gravity.y
}

test "a burr that's pulled off and let go follows a parabola by the clock" {
  var sitting = settled(1)
  start = place_of(sitting, 3)
  drag(edit sitting, start, vec(0.0, -200.0))
  sitting.advance(2.0)
  sitting.pointer_move(finger, start - vec(400.0, 300.0))
  sitting.advance(0.03)
  sitting.pointer_up(finger)

  thrown = copy sitting.scene.burrs[3]
  expect thrown.velocity.x < -100.0 and thrown.velocity.y < -20.0
  for _ in 0..15 { sitting.advance(1.0 / 60.0) }
  expected = thrown.position + thrown.velocity * 0.25 + vec(0.0, 850.0 * 0.25 * 0.25 / 2.0)
  expect distance(place_of(sitting, 3), expected) < 0.5
}

test "a second finger can't take, move or drop what the first is holding" {
  var sitting = settled(1)
  take_from_stalk(edit sitting, 0)
  touch(edit sitting, stalks.places[1], pointer: stray_finger)
  sitting.pointer_move(stray_finger, vec(100.0, 100.0))
  sitting.pointer_up(stray_finger)
  sitting.advance(0.5)
  expect sitting.scene.hand?.burr == 0 and not sitting.scene.is_off_stalk(1)
  expect distance(place_of(sitting, 0), stalks.places[0]) < 1.0
}
