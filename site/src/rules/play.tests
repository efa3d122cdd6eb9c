import ./burr
import ./camera { framing }
import ./helpers { greatest_lift }
import ./stalks

const mouse = 1
const stray_finger = 2

fn settled() -> Play {
  var play = Play(1)
  play.advance(1.5)
  play
}

fn take_from_stalk(edit play: Play, id: Int) { play.pointer_down(mouse, stalks.places[id], 40.0) }

test "the three opening burrs all stick" {
  var play = Play(each(0..10))
  play.advance(1.5)
  expect [3, 6, 12].map(id => play.scene.footing(id)) == [some(cloth.Side.top), :bottom, :bottom]
}

test "an upright tablet shows all three of the opening burrs" {
  scene = settled().scene
  tablet = framing(vec(704.0, 1220.0))
  expect scene.stuck_burrs().count(id => tablet.sees(scene.burrs[id].position, 0.0)) == 3
}

test "whatever the page throws for the player lands where the narrowest stage shows it" {
  set_time_limit(120s)
  narrowest = framing(vec(300.0, 1000.0))
  var thrown = Set<Int>()
  for seed in 0..100 {
    var play = Play(seed)
    play.throw_next()
    play.advance(0.8)
    for id in play.scene.stuck_burrs() {
      expect narrowest.sees(play.scene.burrs[id].position, -burr.core_radius)
      thrown.add(id)
    }
  }

  expect thrown.size == stalks.places.size
}

test "the frame rate makes no difference" {
  var smooth = Play(1), jerky = Play(1)
  for _ in 0..143 { smooth.advance(1.0 / 128.0) }
  jerky.advance(143.0 / 128.0)
  expect smooth.scene.burrs == jerky.scene.burrs
}

test "a tap throws any burr in the hedge onto the sleeve" {
  var play = settled()
  id = each(0, 1, 2, 4, 5, 7, 8, 9, 10, 11, 13)
  take_from_stalk(edit play, id)
  play.advance(0.1)
  play.pointer_up(mouse)
  play.advance(1.0)
  expect play.chosen == id and play.scene.footing(id) is not none
}

test "a burr that's dropped, or whose drag is interrupted, falls and isn't thrown" {
  var play = settled()
  take_from_stalk(edit play, 0)
  if each(true, false) { play.empty_hand() } else { play.pointer_move(mouse, vec(740.0, 634.0)) }
  play.advance(0.5)
  play.pointer_up(mouse)
  play.advance(0.2)
  expect play.scene.is_free(0) and play.scene.burrs[0].velocity.y > 0.19 * burr.gravity.y
}

test "a burr that's pulled off and let go follows a parabola by the clock" {
  var play = settled()
  start = play.scene.burrs[3].position
  play.pointer_down(mouse, start, 40.0)
  play.pointer_move(mouse, start - vec(0.0, 200.0))
  play.advance(2.0)
  play.pointer_move(mouse, start - vec(400.0, 300.0))
  play.advance(0.03)
  play.pointer_up(mouse)

  thrown = copy play.scene.burrs[3]
  expect thrown.velocity.x < -100.0 and thrown.velocity.y < -20.0
  for _ in 0..15 { play.advance(1.0 / 60.0) }
  expected = thrown.position + thrown.velocity * 0.25 + vec(0.0, 850.0 * 0.25 * 0.25 / 2.0)
  expect distance(play.scene.burrs[3].position, expected) < 0.5
}

test "a second finger can't take, move or drop what the first is holding" {
  var play = settled()
  take_from_stalk(edit play, 0)
  play.pointer_down(stray_finger, stalks.places[1], 40.0)
  play.pointer_move(stray_finger, vec(100.0, 100.0))
  play.pointer_up(stray_finger)
  play.advance(0.5)
  expect play.scene.hand?.burr == 0 and not play.scene.is_off_stalk(1)
  expect distance(play.scene.burrs[0].position, stalks.places[0]) < 1.0
}

test "each hook that lets go is heard once" {
  var sitting = settled()
  hooks = sitting.tally().catches
  sitting.perform(:pull)
  sitting.advance(3.0)
  expect sitting.snaps.size == hooks
  expect sitting.snaps.all(snap => 0.0 < snap.delay < 3.0 and 0.0 < snap.force <= 1.0)
  sitting.advance(0.1)
  expect sitting.snaps.is_empty()
}

test "fuzz that a burr is pressed back into no longer counts as left standing" {
  var sitting = settled()
  place = sitting.scene.burrs[3].position
  sitting.pointer_down(mouse, place, 40.0)
  sitting.pointer_move(mouse, place - vec(0.0, 200.0))
  sitting.advance(2.0)
  pulled = sitting.tally().standing
  sitting.pointer_move(mouse, place + vec(0.0, 20.0))
  sitting.advance(2.0)
  expect sitting.tally().standing < pulled
}

test "the loops left standing are just those that a hook has let go, and none has taken since" {
  set_time_limit(120s)
  var taken_again = 0
  for seed in 0..6 {
    var sitting = Play(seed), rng = random.new(seed), left = Set<Int>()
    for step in 0..12 * plane.steps_per_second {
      if step % 400 == 0 and rng.chance(0.5) { sitting.perform(Move.all[rng.below(3)]) }
      if step % 400 == 0 and sitting.scene.hand is none { sitting.throw_next() }
      for strand in sitting.step() {
        if strand.caught.anchor is :wool(index) { left.add(index) }
      }

      for caught in sitting.scene.catches.all {
        if caught.anchor is :wool(index) and left.has(index) {
          left.swap_remove(index)
          taken_again += 1
        }
      }

      if step % 20 == 0 { expect sitting.tally().standing == left.size }
    }
  }

  expect taken_again >= 10
}

test "the burr that was pressed in draws out 42 mm of wool if it's pulled, and 12 if it's peeled" {
  (move, millimeters) = each((Move.pull, 42.0), (Move.roll, 12.0))
  var sitting = settled(), drawn = 0.0
  sitting.perform(:press)
  sitting.advance(2.0)
  before = sitting.scene.loops.sum(fiber => fiber.length())
  sitting.perform(move)
  for _ in 0..3 * plane.steps_per_second {
    _ = sitting.step()
    drawn += sitting.scene.just_drawn
  }

  expect drawn.is_near(sitting.scene.loops.sum(fiber => fiber.length()) - before, 1e-6)
  expect (drawn / plane.units_per_millimeter).round() == millimeters
}

// Throws, makes a move, or drags a burr wildly about, even off the stage.
fn act_roughly(edit sitting: Play, edit rng: Rng) {
  match rng.below(4) {
    0 => sitting.throw_next()
    1 => sitting.perform(Move.all[rng.below(3)])
    else => {
      sitting.pointer_down(mouse, sitting.scene.burrs[rng.below(14)].position, 40.0)
      for _ in 0..3 {
        sitting.pointer_move(mouse, vec(800.0, 400.0) + vec(rng.normal(), rng.normal()) * 250.0)
        sitting.advance(0.7 * rng.float())
      }

      sitting.pointer_up(mouse)
    }
  }

  sitting.advance(0.5 * rng.float())
}

test "after rough play everything comes to rest, and no burr is in the arm or in midair" {
  set_time_limit(120s)
  seed = each(0..40)
  var sitting = Play(seed), rng = random.new(seed)
  for _ in 0..25 { act_roughly(edit sitting, edit rng) }
  sitting.advance(15.0)

  scene = sitting.scene
  expect greatest_lift(scene.sleeve) < 40.0
  for id in scene.ids().filter(it => scene.is_off_stalk(it)) {
    expect scene.footing(id) is not none
    expect scene.burrs[id].velocity.length() < 20.0
    expect (scene.sleeve.bearing(scene.burrs[id].position)?.height else 99.0) > 10.0
  }
}
