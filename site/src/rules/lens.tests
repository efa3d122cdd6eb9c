import random
import ./helpers { finger, place_of, settled, touch }
import ./play { Play }

test "the lens keeps every catch in sight through a pull, and then stays on the fuzz" {
  var sitting = settled(each(0..4))
  start = place_of(sitting, each(3, 6))
  touch(edit sitting, start)
  sitting.pointer_move(finger, vec(start.x, if start.y < 400.0 { 0.0 } else { 800.0 }))
  for _ in 0..120 {
    sitting.advance(1.0 / 60.0)
    for strand in sitting.held_strands() {
      expect distance(strand.tip, sitting.lens.center) < sitting.lens.radius
    }
  }

  expect sitting.held_strands().is_empty()
  in_sight = sitting.scene.loops.filter(
    it => distance(it.root(sitting.scene.sleeve), sitting.lens.center) < 35.0
  )
  expect in_sight.count(it => it.is_standing()) >= 3
}

test "a drag that misses every burr moves the lens, until a burr is touched" {
  var sitting = settled(1)
  touch(edit sitting, vec(800.0, 400.0))
  sitting.pointer_move(finger, vec(420.0, 310.0))
  sitting.pointer_up(finger)
  sitting.pointer_move(finger, vec(100.0, 100.0))
  sitting.advance(1.0)
  expect distance(sitting.lens.center, vec(420.0, 310.0)) < 1.0
  touch(edit sitting, place_of(sitting, 6))
  sitting.advance(1.0)
  expect distance(sitting.lens.center, place_of(sitting, 6)) < 35.0
}

test "the keys can't lose the lens, and don't stop a move or take a burr from the pointer" {
  var sitting = settled(1)
  sitting.perform(:pull)
  for _ in 0..200 { sitting.move_lens(vec(20.0, -20.0)) }
  expect sitting.lens.place() == vec(1400.0, 0.0) and sitting.scene.hand?.burr == 3

  touch(edit sitting, place_of(sitting, 6))
  sitting.move_lens(place_of(sitting, 12) - sitting.lens.place())
  sitting.tap_under_lens()
  expect sitting.scene.hand?.burr == 6
}

test "a tap under the lens throws a burr from the hedge, or does nothing if there's none" {
  var sitting = settled(1)
  for (place, stuck) in [(vec(300.0, 100.0), 3), (vec(790.0, 180.0), 4)] {
    sitting.move_lens(place - sitting.lens.place())
    sitting.tap_under_lens()
    sitting.advance(1.0)
    expect sitting.tally().stuck == stuck and sitting.scene.hand is none
  }
}

fn shows_fuzz_of(sitting: Play, freed: [Int]) -> Bool {
  freed.any(index => {
    fiber = sitting.scene.loops[index]
    fiber.is_standing()
      and distance(fiber.root(sitting.scene.sleeve), sitting.lens.center) < sitting.lens.radius
  })
}

fn loops_held_by_clump(scene: World, id: Int) -> List<Int> {
  clump = scene.catches.clump_of(id)
  scene.catches.all.filter_map(caught => {
    if clump.has(caught.hook.burr) and caught.anchor is :wool(index) { index } else { none }
  })
}

fn run_for(edit sitting: Play, seconds: Int) {
  for _ in 0..seconds * 30 { sitting.advance(1.0 / 30.0) }
}

test "when a clump is pulled off by its outer burr, the lens shows the fuzz that the clump left" {
  var sitting = Play(45)
  run_for(edit sitting, 1)
  sitting.throw_next()
  run_for(edit sitting, 1)
  expect sitting.scene.catches.clump_of(sitting.chosen) == [11, 6]
  expect sitting.scene.catches.loops_held_by(11) == 0

  held = loops_held_by_clump(sitting.scene, 11)
  sitting.perform(:pull)
  run_for(edit sitting, 6)
  expect sitting.scene.stuck_burrs() == [3, 12]
  expect shows_fuzz_of(sitting, held)
}

test "whichever burr a clump is taken off by, the lens ends on fuzz that has just been raised" {
  set_time_limit(120s)
  var by_inner_burr = 0, by_outer_burr = 0
  for seed in 0..90 {
    var sitting = Play(seed), rng = random.new(seed)
    for _ in 0..2 + rng.below(6) {
      sitting.advance(0.5)
      sitting.throw_next()
    }

    run_for(edit sitting, 1)
    sitting.perform(if rng.chance(0.7) { :pull } else { :roll })
    if sitting.scene.catches.tangles_of(sitting.chosen) == 0 { continue }
    before = copy sitting.scene
    run_for(edit sitting, 6)

    // A burr that's only torn from its clump raises no fuzz, and one that sticks again is followed.
    raised = List
      .filled_by(before.loops.size, index => index)
      .filter(index => sitting.scene.loops[index].fuzz > before.loops[index].fuzz)
    is_off = loops_held_by_clump(before, sitting.chosen).all(index => raised.has(index))
    if not is_off or not sitting.held_strands().is_empty() { continue }

    expect shows_fuzz_of(sitting, raised)
    if before.catches.loops_held_by(sitting.chosen) > 0 {
      by_inner_burr += 1
    } else {
      by_outer_burr += 1
    }
  }

  expect by_inner_burr >= 3 and by_outer_burr >= 3
}
