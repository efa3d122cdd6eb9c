// Put back, tried on the rules.
import random { Rng }
import ./gesture { Move }
import ./helpers {
  after_throws, at_the_start, drag, finger, make, place_of, pressed, pull_clear, tap, touch,
}
import ./plane { Vec, distance, step_time, vec }
import ./play { Play }
import ./stalks
import ./stroke { Style }
import ./world { World }

// Two waits of the same length can differ by a step, so tries are compared by the world's clock.
fn make_until(edit sitting: Play, move: Move, time: F64) {
  sitting.perform(move)
  while sitting.scene.time < time { sitting.advance(step_time) }
}

// This burr's catches, the burrs on the sleeve and the loops left standing.
fn notes(sitting: Play) -> (Int, Int, Int) {
  tally = sitting.tally()
  (tally.catches, tally.stuck, tally.standing)
}

fn is_alike(a: World, b: World) -> Bool {
  (a.burrs, a.stalks, a.catches) == (b.burrs, b.stalks, b.catches)
    and (a.loops, a.sleeve, a.hand) == (b.loops, b.sleeve, b.hand)
}

fn card(sitting: Play, style: Style) -> Text {
  removal = sitting.notes.latest.get(style) else return "empty"
  "{removal.newtons.to_fixed(2)} N, {removal.hooks} hooks"
}

test "a pull is put back, though its burr has grown again, and a peel is tried in its place" {
  var sitting = pressed(1)
  before = copy sitting.scene
  make(edit sitting, :pull, 6.0)
  expect notes(sitting) == (0, 2, 22) and not sitting.scene.is_off_stalk(3)

  pulled = copy sitting
  sitting.put_back()
  expect notes(sitting) == (19, 3, 3)
    and is_alike(sitting.scene, before)
    and not sitting.can_put_back()
  expect card(sitting, :straight) == "1.44 N, 19 hooks"
  expect sitting.notes.trace == pulled.notes.trace and sitting.learned == pulled.learned

  make(edit sitting, :roll, 6.0)
  expect notes(sitting) == (0, 2, 22)
  expect Style.all.map(style => card(sitting, style)) == ["1.44 N, 19 hooks", "0.23 N, 19 hooks"]

  sitting.put_back()
  make_until(edit sitting, :pull, pulled.scene.time)
  expect card(sitting, :straight) == "1.44 N, 19 hooks" and is_alike(sitting.scene, pulled.scene)
}

test "a tap and a look aren't moves, so the press goes back, with the lens on its burr" {
  var sitting = pressed(1)
  tap(edit sitting, place_of(sitting, 6))
  touch(edit sitting, vec(200.0, 400.0))
  sitting.advance(1.0)
  sitting.put_back()
  expect sitting.chosen == 3 and notes(sitting) == (7, 3, 1)

  // The finger that was moving the lens is still down.
  sitting.pointer_move(finger, vec(100.0, 400.0))
  sitting.advance(0.1)
  expect sitting.held_strands()
    .all(it => distance(it.tip, sitting.lens.center) < sitting.lens.radius)
}

test "a move that's put back halfway ends with the hand empty, and fills no card" {
  var sitting = pressed(1)
  make(edit sitting, :pull, 0.5)
  sitting.put_back()
  expect sitting.scene.hand is none and notes(sitting) == (19, 3, 3)
  sitting.advance(5.0)
  expect notes(sitting) == (19, 3, 3) and sitting.notes.latest.size == 0
  expect sitting.snaps.is_empty()
}

test "only the last move goes back, and only once" {
  var sitting = pressed(1)
  for _ in 0..2 { make(edit sitting, :pull, 6.0) }
  expect notes(sitting) == (0, 1, 27)
  sitting.put_back()
  expect notes(sitting) == (5, 2, 22)
  once = copy sitting
  sitting.put_back()
  expect is_alike(sitting.scene, once.scene) and sitting.chosen == once.chosen
}

test "a move can be put back on a clean sleeve, where the buttons start no other" {
  var sitting = pressed(1)
  for _ in 0..4 { make(edit sitting, :pull, 6.0) }
  expect sitting.tally().stuck == 0 and sitting.can_put_back()
  sitting.put_back()
  expect sitting.tally().stuck == 1 and sitting.tally().standing == 27
}

test "a held key's repeats aren't moves, and a move that another took over from stands" {
  var sitting = pressed(1)
  make(edit sitting, :pull, 1.2)
  var before = copy sitting.scene
  before.let_go()
  expect 0 < sitting.tally().catches < 19
  for _ in 0..5 { make(edit sitting, :roll, 0.02) }
  sitting.put_back()
  expect is_alike(sitting.scene, before) and not sitting.can_put_back()
}

// Moves the pointer straight up from this place, at 85 units a second, and leaves it down.
fn slide_up(edit sitting: Play, from: Vec, frames: Int) {
  for frame in 1..=frames {
    sitting.pointer_move(finger, from - vec(0.0, 8.5 * F64(frame)))
    sitting.advance(0.1)
  }
}

test "a drag goes back to when the pointer went down, and that pointer then moves nothing" {
  var sitting = pressed(1)
  (before, start) = (copy sitting.scene, place_of(sitting, 3))
  touch(edit sitting, start)
  slide_up(edit sitting, start, frames: 5)
  sitting.put_back()
  expect is_alike(sitting.scene, before) and sitting.scene.hand is none
  expect notes(sitting) == (19, 3, 3)

  slide_up(edit sitting, start - vec(0.0, 42.5), frames: 50)
  sitting.pointer_up(finger)
  expect notes(sitting) == (19, 3, 3) and sitting.notes.latest.size == 0
}

test "a drag that has ended goes back too, and its burr is chosen" {
  var sitting = pressed(1)
  (before, start) = (copy sitting.scene, place_of(sitting, 6))
  drag(edit sitting, start, vec(0.0, 200.0))
  sitting.advance(2.0)
  sitting.pointer_up(finger)
  sitting.advance(3.0)
  tap(edit sitting, place_of(sitting, 12))
  expect not sitting.scene.is_off_stalk(6) and sitting.chosen == 12
  sitting.put_back()
  expect is_alike(sitting.scene, before) and sitting.chosen == 6
}

test "a pointer that's down on a burr, but has only wobbled, hasn't made a move" {
  var sitting = pressed(1)
  start = place_of(sitting, 6)
  drag(edit sitting, start, vec(15.0, 0.0))
  sitting.advance(0.3)
  sitting.put_back()
  sitting.pointer_move(finger, start + vec(100.0, 0.0))
  expect notes(sitting) == (7, 3, 1) and sitting.scene.hand is none and not sitting.can_put_back()
}

test "catching a burr in the air isn't a move, so the pull that freed it goes back" {
  var sitting = pressed(1)
  before = copy sitting.scene
  pull_clear(edit sitting)
  sitting.advance(0.3)
  start = place_of(sitting, 3)
  touch(edit sitting, start)
  slide_up(edit sitting, start, frames: 5)
  expect sitting.scene.hand?.burr == 3
  sitting.put_back()
  expect is_alike(sitting.scene, before)
}

type Taking = throw | tap | hold | carry | enter

test "there's nothing to put back at first, or once a burr has been thrown or taken from its stalk" {
  expect not Play(1).can_put_back()
  var sitting = pressed(1)
  expect sitting.can_put_back()
  match each(Taking.all) {
    :throw => sitting.throw_next()
    :tap => tap(edit sitting, stalks.places[0])
    :hold => touch(edit sitting, stalks.places[0])
    :carry => {
      touch(edit sitting, stalks.places[4])
      slide_up(edit sitting, stalks.places[4], frames: 25)
      expect sitting.scene.footing(4) is not none
    }
    :enter => {
      sitting.move_lens(stalks.places[0] - sitting.lens.place())
      sitting.tap_under_lens()
    }
  }

  before = copy sitting
  sitting.put_back()
  expect not before.can_put_back() and is_alike(sitting.scene, before.scene)
}

test "among clumps, a move that's made again goes the same way, even if it took over from another" {
  set_time_limit(120s)
  (seed, move, seconds) = (each(0..4), each(Move.all), each(0.0, 0.3, 4.0))
  var sitting = after_throws(seed, 6)
  make(edit sitting, if move == :pull { :roll } else { :pull }, 0.3 * F64(seed))
  sitting.perform(move)
  var unbroken = copy sitting
  unbroken.advance(4.0)

  sitting.advance(seconds)
  sitting.put_back()
  make_until(edit sitting, move, unbroken.scene.time)
  expect sitting.chosen == unbroken.chosen and is_alike(sitting.scene, unbroken.scene)
  expect sitting.notes.latest == unbroken.notes.latest
}

test "a removal that's put back within its 0.15 seconds isn't noted" {
  var sitting = pressed(1)
  pull_clear(edit sitting)
  sitting.advance(0.14)
  sitting.put_back()
  sitting.advance(1.0)
  expect card(sitting, :straight) == "empty" and not sitting.learned.has(:pull)
}

test "an earlier removal that was still waiting for its note gets it, 0.15 seconds from its start" {
  var sitting = pressed(1)
  pull_clear(edit sitting)
  make(edit sitting, :roll, 0.1)
  sitting.put_back()
  for _ in 0..71 { sitting.advance(step_time) }
  expect card(sitting, :straight) == "empty"
  sitting.advance(step_time)
  expect card(sitting, :straight) == "1.44 N, 19 hooks"
}

test "an earlier removal that has had its note isn't noted again, over a later one" {
  var sitting = pressed(1)
  pull_clear(edit sitting)
  sitting.empty_hand()
  make(edit sitting, :pull, 4.0)
  shown = card(sitting, :straight)
  sitting.put_back()
  sitting.advance(1.0)
  expect card(sitting, :straight) == shown and shown != "1.44 N, 19 hooks"
}

// What Put back should restore, kept from outside. `last` has the world as the last move began, and
// its burr. `touched` has the same for a pointer that's down on a burr on the sleeve, and hasn't
// yet strayed.
type Model {
  last: (World, Int)? = none,
  touched: (World, Int)? = none,
  button: Move? = none,
  returns: Int = 0,
}

fn unhanded(sitting: Play) -> World {
  var scene = copy sitting.scene
  scene.let_go()
  scene
}

fn Model.act(edit self, edit sitting: Play, edit rng: Rng) {
  before = unhanded(sitting)
  if sitting.scene.hand is none { @button = none }
  is_dragging = sitting.scene.hand is not none and @button is none
  match rng.below(10) {
    0 => sitting.throw_next()
    1 | 2 => {
      move = Move.all[rng.below(3)]
      sitting.perform(move)
      if not is_dragging and @button != move and not before.stuck_burrs().is_empty() {
        @last = (before, sitting.chosen)
        @button = move
      }
    }
    3 | 4 => {
      id = rng.below(14)
      touch(edit sitting, before.burrs[id].position)
      @button = none
      @touched = if before.stuck_burrs().has(id) { (before, id) } else { none }
    }
    5 | 6 => {
      sitting.pointer_move(
        finger,
        vec(1400.0 * rng.float(), if rng.chance(0.5) { 0.0 } else { 800.0 }),
      )
      if @touched is not none { @last = @touched.take() }
    }
    7 => {
      sitting.pointer_up(finger)
      @touched = none
    }
    else => {
      @put_back(edit sitting)
      return
    }
  }

  if before.ids().any(id => sitting.scene.is_off_stalk(id) and not before.is_off_stalk(id)) {
    @last = none
  }
}

fn Model.put_back(edit self, edit sitting: Play) {
  before = copy sitting
  sitting.put_back()
  expect sitting.notes.trace == before.notes.trace and sitting.notes.latest == before.notes.latest
  expect sitting.learned == before.learned
  expect sitting.walk?.score().spent == before.walk?.score().spent
  (scene, id) = @last.take() else {
    expect is_alike(sitting.scene, before.scene)
    return
  }

  expect is_alike(sitting.scene, scene) and sitting.chosen == id
  expect scene.ids().all(other => scene.is_off_stalk(other) or not before.scene.is_off_stalk(other))
  @touched = none
  @returns += 1
}

test "through rough play, in a walk or not, Put back agrees with a model" {
  set_time_limit(120s)
  is_walk = each(false, true)
  var returns = 0
  for seed in 0..8 {
    var sitting = if is_walk { at_the_start(:thicket) } else { after_throws(seed, 6) }
    var rng = random.new(seed), model = Model {}
    for _ in 0..80 {
      if not sitting.is_open() { break }
      model.act(edit sitting, edit rng)
      expect sitting.can_put_back() == (model.last is not none)
      if rng.chance(0.7) { sitting.advance(0.6 * rng.float()) }
    }

    returns += model.returns
  }

  expect returns >= 30
}
