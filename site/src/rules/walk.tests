import random
import ./gesture { Move }
import ./helpers { at_the_start, drag, finger, make, place_of, tap, touch, walk_of }
import ./plane { vec }
import ./play { Play }
import ./stalks

// The burrs left, the wool and the picks.
fn figures(sitting: Play) -> (Int, Int, Int) {
  now = walk_of(sitting).score()
  (now.burrs_left, now.spent.wool, now.spent.picks)
}

fn picks(sitting: Play) -> Int { walk_of(sitting).score().spent.picks }

test "neither the frame rate nor anything that the player does changes how the burrs arrive" {
  frame = 1.0 / each(10.0, 60.0)
  var sitting = play.walk_home(:thicket), frames = 0
  while sitting.scene.time < 3.49 {
    place = place_of(sitting, frames % 14)
    sitting.perform(Move.all[frames % 3])
    sitting.throw_next()
    sitting.tap_under_lens()
    tap(edit sitting, place)
    drag(edit sitting, place, vec(30.0, -90.0))
    expect sitting.scene.hand is none
    sitting.advance(frame)
    frames += 1
  }

  while walk_of(sitting).phase is :arriving(_) { sitting.advance(plane.step_time) }
  untouched = at_the_start(:thicket).scene
  expect sitting.scene.burrs == untouched.burrs and sitting.scene.catches == untouched.catches
  expect figures(sitting) == (12, 0, 0)
}

test "in a walk, nothing takes a burr from its stalk" {
  var sitting = at_the_start(:gap)
  sitting.throw_next()
  tap(edit sitting, stalks.places[0])
  drag(edit sitting, stalks.places[0], vec(0.0, -100.0))
  sitting.advance(0.5)
  sitting.pointer_up(finger)
  sitting.move_lens(stalks.places[0] - sitting.lens.place())
  sitting.tap_under_lens()
  sitting.advance(1.0)
  expect sitting.scene.ids().filter(id => sitting.scene.is_off_stalk(id)) == [5, 7, 8, 10]
  expect not sitting.can_throw() and figures(sitting) == (4, 0, 0)
}

test "left alone, the Gap is lost after just 20 seconds, and nothing changes that afterward" {
  var sitting = at_the_start(:gap)
  expect walk_of(sitting).seconds_left() == 20 and figures(sitting) == (4, 0, 0)
  sitting.advance(19.999)
  expect walk_of(sitting).phase == :walking and walk_of(sitting).seconds_left() == 1
  sitting.advance(0.002)
  ended = walk_of(sitting)
  expect ended.phase == :over and ended.seconds_left() == 0 and ended.progress() == 1.0
  expect figures(sitting) == (4, 0, 0) and ended.score().stars() == 0

  sitting.perform(:roll)
  drag(edit sitting, place_of(sitting, 7), vec(0.0, -100.0))
  sitting.advance(3.0)
  expect walk_of(sitting) == ended and sitting.tally().stuck == 4
}

test "a move or a drag is one pick, and a tap, a repeat or a look is none" {
  var sitting = at_the_start(:gap)
  place = place_of(sitting, 5)
  tap(edit sitting, place)
  sitting.tap_under_lens()
  drag(edit sitting, vec(800.0, 400.0), vec(100.0, 0.0))
  sitting.pointer_up(finger)
  expect picks(sitting) == 0

  for _ in 0..9 { make(edit sitting, :press, 0.1) }
  expect picks(sitting) == 1
  drag(edit sitting, place, vec(100.0, 0.0))
  for offset in [0.0, 100.0, 0.0] {
    sitting.advance(0.1)
    sitting.pointer_move(finger, place + vec(offset, 0.0))
    sitting.perform(:pull)
  }

  sitting.pointer_up(finger)
  expect picks(sitting) == 2

  // A move that takes over from another has started too.
  sitting.perform(:pull)
  sitting.perform(:roll)
  expect picks(sitting) == 4
}

test "taps that wobble choose a burr, and can't work it loose for free" {
  var sitting = at_the_start(:gap)
  for _ in 0..20 {
    drag(edit sitting, place_of(sitting, 8), vec(15.0, 3.0))
    sitting.advance(0.3)
    sitting.pointer_up(finger)
  }

  expect sitting.chosen == 8 and figures(sitting) == (4, 0, 0)
}

test "a second finger neither adds a pick nor ends the first one's drag" {
  var sitting = at_the_start(:gap)
  drag(edit sitting, place_of(sitting, 7), vec(30.0, 0.0))
  touch(edit sitting, place_of(sitting, 8), pointer: finger + 1)
  sitting.pointer_move(finger + 1, vec(100.0, 100.0))
  sitting.pointer_up(finger + 1)
  expect picks(sitting) == 1 and sitting.scene.hand?.burr == 7
}

// This one is on the top edge.
const last_burr = 7

// The Gap, nine seconds after its clock started.
fn with_one_left() -> Play {
  var sitting = at_the_start(:gap)
  for id in [5, 8, 10] {
    tap(edit sitting, place_of(sitting, id))
    make(edit sitting, :roll, 3.0)
  }

  expect sitting.scene.stuck_burrs() == [last_burr]
  sitting
}

// Stops in the step that frees the burr's last hook, with the burr still in the hand.
fn lift_last_burr(edit sitting: Play) {
  drag(edit sitting, place_of(sitting, last_burr), vec(0.0, -180.0))
  while sitting.scene.catches.holds(last_burr) { sitting.advance(plane.step_time) }
}

test "a burr that's dropped back on the sleeve has to come off again" {
  var sitting = with_one_left()
  lift_last_burr(edit sitting)
  sitting.advance(1.0)
  held = walk_of(sitting).score()
  expect held.burrs_left == 0 and walk_of(sitting).phase == :walking

  sitting.pointer_up(finger)
  sitting.advance(1.5)
  dropped = walk_of(sitting).score()
  expect dropped.burrs_left == 1 and walk_of(sitting).phase == :walking
  expect dropped.spent.wool >= held.spent.wool > 0

  sitting.perform(:roll)
  while sitting.scene.is_off_stalk(last_burr) {
    expect walk_of(sitting).phase == :walking
    sitting.advance(plane.step_time)
  }

  ended = walk_of(sitting)
  expect ended.phase == :over and ended.score().is_won() and ended.seconds_left() > 0
}

test "a burr that's held clear until time is up wins, even though it then lands on the sleeve" {
  var sitting = with_one_left()
  lift_last_burr(edit sitting)
  while walk_of(sitting).phase == :walking { sitting.advance(plane.step_time) }
  ended = walk_of(sitting)
  expect ended.score().is_won() and ended.seconds_left() == 0 and sitting.scene.hand is none
  sitting.advance(2.0)
  expect sitting.tally().stuck == 1 and walk_of(sitting) == ended
}

test "the last hook has to let go 0.15 seconds before time is up, which is when its card changes" {
  set_time_limit(120s)
  (steps_to_spare, is_won) = each((48, false), (71, false), (72, true))
  var sitting = with_one_left()
  lift_last_burr(edit sitting)

  // The world goes on as it was, beside a copy of its walk whose clock has been put forward.
  var late = Walk { ..walk_of(sitting), steps_walked: 20 * 480 - steps_to_spare }
  for _ in 0..steps_to_spare {
    sitting.advance(plane.step_time)
    late.observe(sitting.scene)
  }

  expect late.phase == :over and late.score().burrs_left == if is_won { 0 } else { 1 }
  expect late.score().is_won() == is_won and sitting.notes.latest.has(:straight) == is_won
}

test "Put back returns a burr to a walk at once, and refunds no wool, pick or second" {
  var sitting = at_the_start(:gap)
  before = copy sitting.scene
  make(edit sitting, :pull, 5.5)
  (left, wool, _) = figures(sitting)
  expect left == 3 and wool > 0 and sitting.scene.stalks.count(stalk => stalk is :bare) == 3

  sitting.put_back()
  expect sitting.scene.catches == before.catches and sitting.scene.loops == before.loops
  expect figures(sitting) == (4, wool, 1) and walk_of(sitting).seconds_left() == 15

  // The second try costs as much as the first.
  drawn = walk_of(sitting).drawn
  make(edit sitting, :pull, 5.5)
  expect walk_of(sitting).drawn.is_near(2.0 * drawn, 1e-9) and picks(sitting) == 2
}

test "a walk has nothing to put back until its first move, and a refused throw takes nothing away" {
  var sitting = play.walk_home(:gap)
  while walk_of(sitting).phase is :arriving(_) {
    sitting.perform(:pull)
    sitting.advance(plane.step_time)
    expect not sitting.can_put_back()
  }

  sitting.perform(:press)
  sitting.throw_next()
  tap(edit sitting, stalks.places[0])
  expect sitting.can_put_back()
}

test "a last burr that's put back just before time is up loses the walk" {
  var sitting = with_one_left()
  lift_last_burr(edit sitting)
  while walk_of(sitting).steps_walked < 20 * 480 - 1 { sitting.advance(plane.step_time) }
  expect walk_of(sitting).burrs_left() == 0
  sitting.put_back()
  sitting.advance(0.1)
  expect walk_of(sitting).phase == :over and walk_of(sitting).burrs_left() == 1
}

test "once a walk is over, its last move stays made" {
  var sitting = with_one_left()
  make(edit sitting, :roll, 6.0)
  ended = walk_of(sitting)
  expect ended.phase == :over and not sitting.can_put_back()
  sitting.put_back()
  expect walk_of(sitting) == ended and sitting.tally().stuck == 0
}

fn act_at_random(edit sitting: Play, edit rng: random.Rng) {
  place = place_of(sitting, rng.below(14))
  match rng.below(7) {
    0 | 1 => sitting.perform(Move.all[rng.below(3)])
    2 => drag(edit sitting, place, vec(rng.normal(), rng.normal()) * 200.0)
    3 => tap(edit sitting, place)
    4 => sitting.throw_next()
    else => sitting.pointer_up(finger)
  }
}

test "through rough play, the figures and the ending agree with a model" {
  set_time_limit(120s)
  (hedge, seed) = (each(Hedge.all), each(0..3))
  var sitting = at_the_start(hedge), rng = random.new(seed), steps = 0
  first = copy sitting.scene
  var freed_at = first.ids().map(id => if first.is_off_stalk(id) { 1 } else { -72 })
  while walk_of(sitting).phase == :walking {
    (before, stalks_before) = (walk_of(sitting).score().spent, copy sitting.scene.stalks)
    if rng.chance(0.003) { act_at_random(edit sitting, edit rng) }
    sitting.advance(plane.step_time)
    steps += 1

    scene = sitting.scene
    for id in scene.ids() {
      if scene.footing(id) is not none { freed_at[id] = steps + 1 }
      expect stalks_before[id] is :bare or not scene.is_off_stalk(id)
    }

    now = walk_of(sitting).score()
    is_over = steps == hedge.seconds * 480 or not scene.stalks.has(:bare)
    expect (walk_of(sitting).phase == :over) == is_over
    expect now.burrs_left == freed_at.count(step => steps - step < 72)
    expect now.spent.wool >= before.wool and now.spent.picks >= before.picks
    if steps % 100 != 0 and not is_over { continue }
    longer = scene.loops.sum(fiber => fiber.length()) - first.loops.sum(fiber => fiber.length())
    expect F64(now.spent.wool) == (longer / 3.0).round()
  }
}
