// Which removals are noted, when, and on which card. card_figures.tests has what the cards say.
import random { Rng }
import ./attempts { Removal }
import ./gesture { Move }
import ./helpers { after_throws, drag, finger, make, place_of, pressed, pull_clear, settled, touch }
import ./plane { Vec, heading, step_time, steps_per_second, vec }
import ./play { Play }
import ./stroke { Style }

test "among clumps, Pull straight and Roll off each fill just their own card" {
  (seed, throws, move, style) = each(
    (13, 3, Move.pull, Style.straight),
    (8, 4, Move.pull, Style.straight),
    (132, 1, Move.roll, Style.rolled),
  )
  var sitting = after_throws(seed, throws)
  make(edit sitting, move, 6.0)
  expect sitting.notes.latest.keys() == [style]
}

test "Press on a burr that hangs from another fills neither card" {
  var sitting = after_throws(53, 1)
  make(edit sitting, :press, 3.0)
  expect sitting.notes.latest.size == 0
}

test "when one move takes over from another, the removal belongs to the one that ends it" {
  var sitting = pressed(1)
  sitting.perform(:pull)
  while sitting.held_strands().any(strand => strand.holds()) { sitting.advance(step_time) }

  // The last hook is overloaded, and so goes in the next step, whatever is done.
  move = each(Move.all)
  make(edit sitting, move, 0.2)
  expect sitting.scene.footing(3) is none
  expect sitting.notes.latest.has(:straight) == (move == :pull)
  expect sitting.notes.latest.has(:rolled) == (move == :roll)
}

test "a peel is noted while the burr is still in the hand" {
  var sitting = pressed(1)
  start = place_of(sitting, 3)
  touch(edit sitting, start)
  for frame in 1..=60 {
    sitting.pointer_move(finger, start + vec(280.0, -40.0) * (F64(frame) / 60.0))
    sitting.advance(1.0 / 60.0)
  }

  expect sitting.scene.hand?.burr == 3 and sitting.notes.latest.keys() == [Style.rolled]
  peel = sitting.notes.latest[:rolled]
  expect peel.newtons.is_near(0.27, 0.01) and peel.hooks == 19
}

test "a burr that's swiped along the sleeve, and skips but stays on, isn't noted" {
  var sitting = pressed(1), clear_steps = 0, longest_skip = 0
  start = place_of(sitting, 3)
  drag(edit sitting, start, vec(-280.0, 0.0))
  for _ in 0..4 * steps_per_second {
    sitting.advance(step_time)
    clear_steps = if sitting.scene.footing(3) is none { clear_steps + 1 } else { 0 }
    longest_skip = max(longest_skip, clear_steps)
  }

  expect 0.0 < F64(longest_skip) * step_time <= 0.12 and clear_steps == 0
  expect sitting.notes.latest.size == 0
}

type Meanwhile = hold_on | let_go | throw | press | roll | take_another

test "a removal is noted after 0.15 seconds, whatever the hand does meanwhile" {
  var sitting = pressed(1)
  pull_clear(edit sitting)
  match each(Meanwhile.all) {
    :hold_on => {}
    :let_go => sitting.empty_hand()
    :throw => sitting.throw_next()
    :press => sitting.perform(:press)
    :roll => sitting.perform(:roll)
    :take_another => touch(edit sitting, place_of(sitting, 6))
  }

  for _ in 1..least_clear_steps { sitting.advance(step_time) }
  expect sitting.notes.latest.size == 0 and not sitting.learned.has(:pull)
  sitting.advance(step_time)
  expect sitting.notes.latest.keys() == [Style.straight] and sitting.learned.has(:pull)
  expect sitting.notes.latest[:straight].hooks == 19
}

test "a note stays when its burr lands on the sleeve again" {
  var sitting = pressed(1)
  pull_clear(edit sitting)
  sitting.empty_hand()
  sitting.advance(3.0)
  expect sitting.scene.footing(3) == :top
  expect sitting.notes.latest[:straight].hooks == 19
}

test "a pull that's given up isn't noted" {
  var sitting = pressed(1)
  make(edit sitting, :pull, 0.8)
  sitting.empty_hand()
  sitting.advance(2.0)
  expect sitting.notes.latest.size == 0
}

test "a burr whose last hook slips once it has been let go is noted, by its last stroke" {
  var sitting = pressed(1)
  sitting.perform(:pull)
  while sitting.held_strands().any(strand => strand.holds()) { sitting.advance(step_time) }
  sitting.empty_hand()
  if each(false, true) { touch(edit sitting, place_of(sitting, 3)) }

  sitting.advance(0.2)
  expect sitting.notes.latest.keys() == [Style.straight]
  expect sitting.notes.latest[:straight].hooks == 19
}

// Takes hold of the burr and drags it this far, again and again, until it's off the sleeve. Each
// stroke takes this many frames.
fn work_off(edit sitting: Play, id: Int, stroke: Vec, frames: Int = 1) {
  var clear_frames = 0
  for _ in 0..20 {
    start = place_of(sitting, id)
    touch(edit sitting, start)
    for frame in 1..=60 {
      sitting.pointer_move(finger, start + stroke * min(F64(frame) / F64(frames), 1.0))
      sitting.advance(1.0 / 60.0)
      clear_frames = if sitting.scene.footing(id) is none { clear_frames + 1 } else { 0 }
      if clear_frames == 2 { return carry_away(edit sitting, start) }
    }

    sitting.pointer_up(finger)
    sitting.advance(0.2)
  }
}

// Lifts the burr well away from the arm, since one that takes hold again at once hasn't come off.
fn carry_away(edit sitting: Play, from: Vec) {
  sitting.pointer_move(finger, from + vec(0.0, if from.y < 400.0 { -200.0 } else { 200.0 }))
  sitting.advance(0.2)
}

test "a burr that's rolled off in short strokes isn't noted as a straight pull" {
  var sitting = settled(1)
  (id, length) = each((6, 30.0), (3, 25.0))
  work_off(edit sitting, id, vec(-length, 0.0))
  expect sitting.notes.latest.keys() == [Style.rolled]
}

test "a removal is noted by the way that the burr was dragged, however long the strokes are" {
  set_time_limit(120s)
  style = each(Style.all)
  var noted = 0
  for seed in 0..64 {
    var sitting = settled(seed), rng = random.new(seed)
    (id, outward) = [(3, -1.0), (6, 1.0), (12, 1.0)][rng.below(3)]

    // A roll rises by up to 35 degrees, and a pull strays by up to 10.
    (slope, length) = match style {
      :rolled => (35.0 * rng.float(), 18.0 + 100.0 * rng.float().pow(3.0))
      :straight => (80.0 + 10.0 * rng.float(), 120.0 + 60.0 * rng.float())
    }

    way = heading(slope.to_radians()) * vec(if rng.chance(0.5) { 1.0 } else { -1.0 }, outward)
    work_off(edit sitting, id, way * length, frames: 1 + rng.below(40))
    expect sitting.notes.latest.keys().all(other => other == style)
    noted += sitting.notes.latest.size
  }

  // The rest came off by one last hook, which isn't worth a note.
  expect noted >= 40
}

// A burr that has been in the hand lost its last hold on the sleeve in this step.
// `clear_for` is the number of steps that went by before it next had one, or the session ended.
data Parting { burr: Int, step: Int, button: Move?, clear_for: Int = 0, is_over: Bool = false }

// A card changed in this step, or its hint came to count as tried.
data Entry { style: Style, step: Int }

// A drawn sitting, and what was seen of it from outside the notebook. `button` is the one that last
// took a burr, unless the pointer has taken one since, and `handled` has the same for each burr.
data Session {
  button: Move? = none,
  handled: Map<Int, Move?> = Map(),
  partings: List<Parting> = [],
  entries: List<Entry> = [],
}

const least_clear_steps = 15 * steps_per_second / 100

// Whatever the pointer was doing, it lets go first.
fn Session.act(edit self, edit sitting: Play, edit rng: Rng) {
  sitting.pointer_up(finger)
  match rng.below(6) {
    0 => {}
    1 => sitting.throw_next()
    2 | 3 => {
      move = Move.all[rng.below(3)]
      if sitting.tally().stuck > 0 { @button = move }
      sitting.perform(move)
    }
    else => {
      id = rng.choice(sitting.scene.stuck_burrs()) else return
      @button = none
      start = place_of(sitting, id)
      drag(edit sitting, start, vec(200.0 * rng.normal(), 60.0 * rng.normal()))
    }
  }
}

fn card(sitting: Play, style: Style) -> (Removal?, Bool) {
  (
    sitting.notes.latest.get(style),
    sitting.learned.has(if style == :rolled { :roll } else { :pull }),
  )
}

fn draw_session(seed: Int) -> Session {
  var sitting = Play(seed), rng = random.new(seed), session = Session {}
  for _ in 0..rng.below(7) {
    sitting.advance(0.4)
    sitting.throw_next()
  }

  for step in 0..10 * steps_per_second {
    // The player is quick to do something else just after a burr has come clear.
    is_hasty = session.partings.any(it => step - it.step < least_clear_steps)
    if rng.chance(if is_hasty { 0.01 } else { 0.002 }) { session.act(edit sitting, edit rng) }

    (cards, was_stuck) = (Style.all.map(style => card(sitting, style)), sitting.scene.stuck_burrs())
    sitting.advance(step_time)
    stuck = sitting.scene.stuck_burrs()
    for edit parting in session.partings {
      if stuck.has(parting.burr) { parting.is_over = true }
      if not parting.is_over { parting.clear_for += 1 }
    }

    if sitting.scene.hand?.burr is some(held) {
      for id in sitting.scene.catches.clump_of(held) {
        if id == held or session.handled.has(id) { session.handled[id] = session.button }
      }
    }

    is_performing = sitting.scene.hand is not none and session.button is not none
    for id in was_stuck.filter(it => session.handled.has(it) and not stuck.has(it)) {
      button = if is_performing { session.button } else { session.handled[id] }
      session.partings.push(Parting { burr: id, step, button })
    }

    for index, style in Style.all {
      if card(sitting, style) != cards[index] { session.entries.push(Entry { style, step }) }
    }
  }

  session
}

// The parting whose burr has really come off just as this entry is made, if there is one.
fn Session.cause_of(self, entry: Entry) -> Parting? {
  @partings.first_where(
    it => it.step + least_clear_steps == entry.step and it.clear_for >= least_clear_steps
  )
}

test "a card or its hint changes only as a burr completes 0.15 seconds clear of the sleeve" {
  set_time_limit(120s)
  var entries = 0, skips = 0
  for seed in 0..40 {
    session = draw_session(seed)
    for entry in session.entries { expect session.cause_of(entry) is not none }
    entries += session.entries.size
    skips += session.partings.count(it => it.is_over and it.clear_for < least_clear_steps)
  }

  expect entries >= 30 and skips >= 30
}

test "whatever is stuck where, a button fills no card but its own, and Press has none" {
  set_time_limit(120s)
  var buttons = List<Move?>()
  for seed in 0..40 {
    session = draw_session(seed)
    for entry in session.entries {
      parting = session.cause_of(entry) else panic("a card changed, and nothing came off")
      own_button = if entry.style == :straight { Move.pull } else { Move.roll }
      expect parting.button is none or parting.button == own_button
      buttons.push(parting.button)
    }
  }

  expect [Move.pull, Move.roll].all(move => buttons.count(it => it == move) >= 5)
}
