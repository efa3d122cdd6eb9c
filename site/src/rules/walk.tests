import ./gesture { Move }
import ./helpers { at_the_start, walk_of }
import ./plane { Vec, vec }
import ./play { Play }
import ./stalks

const finger = 1

// Leaves the pointer down.
fn drag(edit sitting: Play, from: Vec, by: Vec) {
  sitting.pointer_down(finger, from, 40.0)
  sitting.pointer_move(finger, from + by)
}

fn tap(edit sitting: Play, place: Vec) {
  sitting.pointer_down(finger, place, 40.0)
  sitting.pointer_up(finger)
}

test "neither the frame rate nor anything that the player does changes how the burrs arrive" {
  frame = 1.0 / each(10.0, 60.0)
  var sitting = play.walk_home(:thicket), frames = 0
  while sitting.scene.time < 3.49 {
    place = copy sitting.scene.burrs[frames % 14].position
    sitting.perform(Move.all[frames % 3])
    sitting.throw_next()
    sitting.tap_under_lens()
    tap(edit sitting, place)
    drag(edit sitting, place, vec(30.0, -90.0))
    expect sitting.scene.hand is none
    sitting.advance(frame)
    frames += 1
  }

  while walk_of(sitting).phase == :arriving { sitting.advance(plane.step_time) }
  untouched = at_the_start(:thicket).scene
  expect sitting.scene.burrs == untouched.burrs and sitting.scene.catches == untouched.catches
}

test "in a walk, nothing takes a burr from its stalk" {
  var sitting = at_the_start(:gap)
  sitting.throw_next()
  tap(edit sitting, stalks.places[0])
  drag(edit sitting, stalks.places[0], vec(0.0, -100.0))
  sitting.advance(0.5)
  sitting.pointer_up(finger)
  sitting.move_lens(stalks.places[0] - sitting.lens.place())
  sitting.tap_under_lens()
  sitting.advance(1.0)
  expect sitting.scene.ids().filter(id => sitting.scene.is_picked(id)) == [5, 7, 8, 10]
  expect not sitting.can_throw()
}
