// A tap or a look does no harm, tried on the rules.
import math { tau }
import random { Rng }
import ./gesture { Move }
import ./helpers { after_throws, at_the_start, drag, finger, grab_radius, place_of, tap, touch }
import ./plane { Vec, distance, heading, vec }
import ./play { Play }
import ./stalks

// Holds a finger on this place for a second, and moves it about by up to `wobble`.
fn hold(edit sitting: Play, place: Vec, radius: F64, wobble: F64, edit rng: Rng) {
  sitting.pointer_down(finger, place, radius)
  for _ in 0..5 {
    sitting.pointer_move(finger, place + heading(tau * rng.float()) * wobble)
    sitting.advance(0.2)
  }

  sitting.pointer_up(finger)
  sitting.advance(0.5)
}

test "on any screen, a tap that wobbles is the same as a still one, and changes no catch" {
  set_time_limit(120s)
  seed = each(0..5)
  var sitting = if seed == 0 { at_the_start(:thicket) } else { after_throws(seed, 6) }
  var rng = random.new(seed)
  sitting.advance(3.0)
  var untouched = copy sitting
  untouched.advance(1.5)
  for id in sitting.scene.stuck_burrs() {
    (place, radius) = (place_of(sitting, id), 38.0 + 40.0 * rng.float())
    var still = copy sitting, wobbly = copy sitting
    hold(edit still, place, radius, 0.0, edit rng)
    hold(edit wobbly, place, radius, 0.39 * radius, edit rng)
    expect wobbly.scene.burrs == still.scene.burrs and wobbly.chosen == id
    expect wobbly.scene.catches == untouched.scene.catches and not wobbly.can_put_back()
  }
}

test "in free play, a burr on its stalk or in the air follows the pointer at once" {
  var sitting = after_throws(1, 0)
  if each(false, true) {
    tap(edit sitting, stalks.places[0])
    sitting.advance(0.02)
  }

  start = place_of(sitting, 0)
  drag(edit sitting, start, vec(10.0, 0.0))
  sitting.advance(0.5)
  expect distance(place_of(sitting, 0), start + vec(10.0, 0.0)) < 0.5
}

// Does any one of the things that only concern the lens. In a walk, that includes touching a burr
// on its stalk.
fn look_about(edit sitting: Play, edit rng: Rng) {
  var place = vec(1400.0 * rng.float(), 800.0 * rng.float())
  if sitting.walk is not none and rng.chance(0.3) { place = stalks.places[13] }
  pointer = rng.below(2)
  match rng.below(7) {
    0 => if is_clear_of_burrs(sitting, place, grab_radius) {
      touch(edit sitting, place, pointer: pointer)
    }
    1 => sitting.pointer_move(pointer, place)
    2 => sitting.pointer_up(pointer)
    3 => sitting.pointer_cancel(pointer)
    4 => sitting.lose_focus()
    5 => sitting.move_lens(place - sitting.lens.place())
    else => if is_clear_of_burrs(sitting, sitting.lens.place(), 150.0) { sitting.tap_under_lens() }
  }
}

fn is_clear_of_burrs(sitting: Play, place: Vec, radius: F64) -> Bool {
  sitting.scene.ids().all(id => {
    distance(place_of(sitting, id), place) > radius
      or (sitting.walk is not none and not sitting.scene.is_off_stalk(id))
  })
}

test "however the player looks about, the buttons' moves go just as they would have" {
  set_time_limit(120s)
  seed = each(0..6)
  var plain = if seed < 2 { at_the_start(:thicket) } else { after_throws(seed, 6) }
  var curious = copy plain, rng = random.new(seed)
  for frame in 0..100 {
    if frame % 25 == 0 {
      move = Move.all[rng.below(3)]
      plain.perform(move)
      curious.perform(move)
    }

    for _ in 0..3 { look_about(edit curious, edit rng) }
    plain.advance(0.1)
    curious.advance(0.1)
    expect curious.scene.burrs == plain.scene.burrs and curious.scene.catches == plain.scene.catches
    expect curious.notes.latest == plain.notes.latest and curious.walk == plain.walk
  }
}

test "a finger goes on moving the lens after the move has ended, until the tab is left" {
  var sitting = after_throws(1, 0)
  sitting.perform(:pull)
  touch(edit sitting, vec(300.0, 100.0))
  sitting.advance(3.0)
  sitting.pointer_move(finger, vec(200.0, 100.0))
  expect sitting.tally().stuck == 2 and sitting.lens.place() == vec(200.0, 100.0)
  sitting.lose_focus()
  sitting.pointer_move(finger, vec(100.0, 100.0))
  expect sitting.lens.place() == vec(200.0, 100.0)
}
