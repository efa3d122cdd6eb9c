import ./camera { framing }
import ./helpers { drag, finger, greatest_lift, make, place_of, pressed, settled, touch }

test "the three opening burrs all stick" {
  var sitting = settled(each(0..10))
  expect [3, 6, 12].map(id => sitting.scene.footing(id)) == [some(cloth.Side.top), :bottom, :bottom]
}

test "an upright tablet shows all three of the opening burrs" {
  scene = settled(1).scene
  tablet = framing(vec(704.0, 1220.0))
  expect scene.stuck_burrs().count(id => tablet.sees(scene.burrs[id].position, 0.0)) == 3
}

test "the frame rate makes no difference" {
  var smooth = Play(1), jerky = Play(1)
  for _ in 0..143 { smooth.advance(1.0 / 128.0) }
  jerky.advance(143.0 / 128.0)
  expect smooth.scene.burrs == jerky.scene.burrs
}

test "each hook that lets go is heard once" {
  var sitting = settled(1)
  hooks = sitting.tally().catches
  make(edit sitting, :pull, 3.0)
  expect sitting.snaps.size == hooks
  expect sitting.snaps.all(snap => 0.0 < snap.delay < 3.0 and 0.0 < snap.force <= 1.0)
  sitting.advance(0.1)
  expect sitting.snaps.is_empty()
}

test "fuzz that a burr is pressed back into no longer counts as left standing" {
  var sitting = settled(1)
  place = place_of(sitting, 3)
  drag(edit sitting, place, vec(0.0, -200.0))
  sitting.advance(2.0)
  pulled = sitting.tally().standing
  sitting.pointer_move(finger, place + vec(0.0, 20.0))
  sitting.advance(2.0)
  expect sitting.tally().standing < pulled
}

test "the loops left standing are just those that a hook has let go, and none has taken since" {
  set_time_limit(120s)
  var taken_again = 0
  for seed in 0..6 {
    var sitting = Play(seed), rng = random.new(seed), left = Set<Int>()
    for step in 0..12 * plane.steps_per_second {
      if step % 400 == 0 and rng.chance(0.5) { sitting.perform(Move.all[rng.below(3)]) }
      if step % 400 == 0 and sitting.scene.hand is none { sitting.throw_next() }
      for strand in sitting.step() {
        if strand.caught.anchor is :wool(index) { left.add(index) }
      }

      for caught in sitting.scene.catches.all {
        if caught.anchor is :wool(index) and left.has(index) {
          left.swap_remove(index)
          taken_again += 1
        }
      }

      if step % 20 == 0 { expect sitting.tally().standing == left.size }
    }
  }

  expect taken_again >= 10
}

test "the burr that was pressed in draws out 42 mm of wool if it's pulled, and 12 if it's peeled" {
  (move, millimeters) = each((Move.pull, 42.0), (Move.roll, 12.0))
  var sitting = pressed(1), drawn = 0.0
  before = sitting.scene.loops.sum(fiber => fiber.length())
  sitting.perform(move)
  for _ in 0..3 * plane.steps_per_second {
    _ = sitting.step()
    drawn += sitting.scene.just_drawn
  }

  expect drawn.is_near(sitting.scene.loops.sum(fiber => fiber.length()) - before, 1e-6)
  expect (drawn / plane.units_per_millimeter).round() == millimeters
}

// Throws, makes a move, or drags a burr wildly about, even off the stage.
fn act_roughly(edit sitting: Play, edit rng: Rng) {
  match rng.below(4) {
    0 => sitting.throw_next()
    1 => sitting.perform(Move.all[rng.below(3)])
    else => {
      touch(edit sitting, place_of(sitting, rng.below(14)))
      for _ in 0..3 {
        sitting.pointer_move(finger, vec(800.0, 400.0) + vec(rng.normal(), rng.normal()) * 250.0)
        sitting.advance(0.7 * rng.float())
      }

      sitting.pointer_up(finger)
    }
  }

  sitting.advance(0.5 * rng.float())
}

test "after rough play everything comes to rest, and no burr is in the arm or in midair" {
  set_time_limit(120s)
  seed = each(0..40)
  var sitting = Play(seed), rng = random.new(seed)
  for _ in 0..25 { act_roughly(edit sitting, edit rng) }
  sitting.advance(15.0)

  scene = sitting.scene
  expect greatest_lift(scene.sleeve) < 40.0
  for id in scene.ids().filter(it => scene.is_off_stalk(it)) {
    expect scene.footing(id) is not none
    expect scene.burrs[id].velocity.length() < 20.0
    expect (scene.sleeve.bearing(scene.burrs[id].position)?.height else 99.0) > 10.0
  }
}
