import random { Rng }
import ./gesture { Move }
import ./helpers { after_throws, at_the_start, finger, grab_radius, place_of, settled, touch }
import ./plane { Vec, distance, vec }
import ./play { Play }
import ./stalks

test "the lens keeps every catch in sight through a pull, and then stays on the fuzz" {
  var sitting = settled(each(0..4))
  start = place_of(sitting, each(3, 6))
  touch(edit sitting, start)
  sitting.pointer_move(finger, vec(start.x, if start.y < 400.0 { 0.0 } else { 800.0 }))
  for _ in 0..120 {
    sitting.advance(1.0 / 60.0)
    for strand in sitting.held_strands() {
      expect distance(strand.tip, sitting.lens.center) < sitting.lens.radius
    }
  }

  expect sitting.held_strands().is_empty()
  in_sight = sitting.scene.loops.filter(
    it => distance(it.root(sitting.scene.sleeve), sitting.lens.center) < 35.0
  )
  expect in_sight.count(it => it.is_standing()) >= 3
}

test "a drag that misses every burr moves the lens, until a burr is touched" {
  var sitting = settled(1)
  touch(edit sitting, vec(800.0, 400.0))
  sitting.pointer_move(finger, vec(420.0, 310.0))
  sitting.pointer_up(finger)
  sitting.pointer_move(finger, vec(100.0, 100.0))
  sitting.advance(1.0)
  expect distance(sitting.lens.center, vec(420.0, 310.0)) < 1.0
  touch(edit sitting, place_of(sitting, 6))
  sitting.advance(1.0)
  expect distance(sitting.lens.center, place_of(sitting, 6)) < 35.0
}

test "the keys can't lose the lens, and don't stop a move or take a burr from the pointer" {
  var sitting = settled(1)
  sitting.perform(:pull)
  for _ in 0..200 { sitting.move_lens(vec(20.0, -20.0)) }
  expect sitting.lens.place() == vec(1400.0, 0.0) and sitting.scene.hand?.burr == 3

  touch(edit sitting, place_of(sitting, 6))
  sitting.move_lens(place_of(sitting, 12) - sitting.lens.place())
  sitting.tap_under_lens()
  expect sitting.scene.hand?.burr == 6
}

test "a tap under the lens throws a burr from the hedge, or does nothing if there's none" {
  var sitting = settled(1)
  for (place, stuck) in [(vec(300.0, 100.0), 3), (vec(790.0, 180.0), 4)] {
    sitting.move_lens(place - sitting.lens.place())
    sitting.tap_under_lens()
    sitting.advance(1.0)
    expect sitting.tally().stuck == stuck and sitting.scene.hand is none
  }
}

fn shows_fuzz_of(sitting: Play, freed: [Int]) -> Bool {
  freed.any(index => {
    fiber = sitting.scene.loops[index]
    fiber.is_standing()
      and distance(fiber.root(sitting.scene.sleeve), sitting.lens.center) < sitting.lens.radius
  })
}

fn loops_held_by_clump(scene: World, id: Int) -> List<Int> {
  clump = scene.catches.clump_of(id)
  scene.catches.all.filter_map(caught => {
    if clump.has(caught.hook.burr) and caught.anchor is :wool(index) { index } else { none }
  })
}

fn run_for(edit sitting: Play, seconds: Int) {
  for _ in 0..seconds * 30 { sitting.advance(1.0 / 30.0) }
}

test "when a clump is pulled off by its outer burr, the lens shows the fuzz that the clump left" {
  var sitting = Play(45)
  run_for(edit sitting, 1)
  sitting.throw_next()
  run_for(edit sitting, 1)
  expect sitting.scene.catches.clump_of(sitting.chosen) == [11, 6]
  expect sitting.scene.catches.loops_held_by(11) == 0

  held = loops_held_by_clump(sitting.scene, 11)
  sitting.perform(:pull)
  run_for(edit sitting, 6)
  expect sitting.scene.stuck_burrs() == [3, 12]
  expect shows_fuzz_of(sitting, held)
}

test "whichever burr a clump is taken off by, the lens ends on fuzz that has just been raised" {
  set_time_limit(120s)
  var by_inner_burr = 0, by_outer_burr = 0
  for seed in 0..90 {
    var sitting = Play(seed), rng = random.new(seed)
    for _ in 0..2 + rng.below(6) {
      sitting.advance(0.5)
      sitting.throw_next()
    }

    run_for(edit sitting, 1)
    sitting.perform(if rng.chance(0.7) { :pull } else { :roll })
    if sitting.scene.catches.tangles_of(sitting.chosen) == 0 { continue }
    before = copy sitting.scene
    run_for(edit sitting, 6)

    // A burr that's only torn from its clump raises no fuzz, and one that sticks again is followed.
    raised = List
      .filled_by(before.loops.size, index => index)
      .filter(index => sitting.scene.loops[index].fuzz > before.loops[index].fuzz)
    is_off = loops_held_by_clump(before, sitting.chosen).all(index => raised.has(index))
    if not is_off or not sitting.held_strands().is_empty() { continue }

    expect shows_fuzz_of(sitting, raised)
    if before.catches.loops_held_by(sitting.chosen) > 0 {
      by_inner_burr += 1
    } else {
      by_outer_burr += 1
    }
  }

  expect by_inner_burr >= 3 and by_outer_burr >= 3
}

// Does any one of the things that only concern the lens. In a walk, that includes touching a burr
// on its stalk.
fn look_about(edit sitting: Play, edit rng: Rng) {
  var place = vec(1400.0 * rng.float(), 800.0 * rng.float())
  if sitting.walk is not none and rng.chance(0.3) { place = stalks.places[13] }
  pointer = rng.below(2)
  match rng.below(7) {
    0 => if is_clear_of_burrs(sitting, place, grab_radius) {
      touch(edit sitting, place, pointer: pointer)
    }
    1 => sitting.pointer_move(pointer, place)
    2 => sitting.pointer_up(pointer)
    3 => sitting.pointer_cancel(pointer)
    4 => sitting.lose_focus()
    5 => sitting.move_lens(place - sitting.lens.place())
    else => if is_clear_of_burrs(sitting, sitting.lens.place(), 150.0) { sitting.tap_under_lens() }
  }
}

fn is_clear_of_burrs(sitting: Play, place: Vec, radius: F64) -> Bool {
  sitting.scene.ids().all(id => {
    distance(place_of(sitting, id), place) > radius
      or (sitting.walk is not none and not sitting.scene.is_off_stalk(id))
  })
}

test "however the player looks about, the buttons' moves go just as they would have" {
  set_time_limit(120s)
  seed = each(0..6)
  var plain = if seed < 2 { at_the_start(:thicket) } else { after_throws(seed, 6) }
  var curious = copy plain, rng = random.new(seed)
  for frame in 0..100 {
    if frame % 25 == 0 {
      move = Move.all[rng.below(3)]
      plain.perform(move)
      curious.perform(move)
    }

    for _ in 0..3 { look_about(edit curious, edit rng) }
    plain.advance(0.1)
    curious.advance(0.1)
    expect curious.scene.burrs == plain.scene.burrs and curious.scene.catches == plain.scene.catches
    expect curious.notes.latest == plain.notes.latest and curious.walk == plain.walk
  }
}

test "a finger goes on moving the lens after the move has ended, until the tab is left" {
  var sitting = after_throws(1, 0)
  sitting.perform(:pull)
  touch(edit sitting, vec(300.0, 100.0))
  sitting.advance(3.0)
  sitting.pointer_move(finger, vec(200.0, 100.0))
  expect sitting.tally().stuck == 2 and sitting.lens.place() == vec(200.0, 100.0)
  sitting.lose_focus()
  sitting.pointer_move(finger, vec(100.0, 100.0))
  expect sitting.lens.place() == vec(200.0, 100.0)
}
