// A sitting with the sleeve: the world, and what the player is doing to it.
import random { Rng }
import ./burr
import ./checkpoint { Checkpoint }
import ./cloth { wrist_x }
import ./control { Control, Drag }
import ./gesture { Gesture, Move }
import ./grip
import ./hedges { Hedge }
import ./lens { Lens }
import ./lessons { Lesson }
import ./meaning { catches_of, goes_on, holds_wool, is_as_it_was, is_clean, none_left_its_stalk }
import ./notebook { Notebook }
import ./plane { Vec, distance, step_time, vec }
import ./strands { Strand }
import ./walk { Walk }
import ./world { World }

// A pointer has tapped, and not dragged, if it strays no further than this share of the distance
// from which it can take a burr. That suits a finger's wobble on a screen of any size.
const tap_share = 0.4

// A browser gives no pointer this id.
const keyboard = -2

// A hook that let go `delay` seconds into the latest advance. Its force is from 0 to 1.
pub data Snap { delay: F64, force: F64 }

pub type Play {
  pub readonly scene: World,
  // The burr that was last thrown or touched.
  pub readonly chosen: Int,
  pub readonly lens: Lens,
  pub readonly notes: Notebook = Notebook(),
  pub readonly learned: Set<Lesson> = Set(),
  pub readonly snaps: List<Snap> = [],
  // This is none in free play.
  pub readonly walk: Walk? = none,
  // The burr that the player last took from the hedge.
  last_off_stalk: Int? = none,
  // This is none if there's nothing to put back.
  last_move: Checkpoint? = none,
  control: Control = :idle,
  // The pointer that's moving the lens, which needs no hand.
  looking: Int? = none,
  unspent_time: F64 = 0.0,
  rng: Rng,
}
  // The hand has the chosen burr during a drag or a move, and is empty at all other times.
  claim match @control {
    :dragging(_) | :performing(_) => @scene.hand?.burr == @chosen
    :idle => @scene.hand is none
  }
  // No burr is held while a walk's burrs arrive, or once it's over.
  claim if @walk is some(trip) and trip.phase != :walking { @scene.hand is none }

// Three burrs are already in the air, so that there's something to pull from the start.
pub fn Play.new(seed: Int) -> Play {
  var scene = World(seed)
  for (id, x) in [(12, 620.0), (6, 900.0), (3, 650.0)] { scene.throw(id, on_the_arm(x)) }
  Play { scene, chosen: 3, lens: Lens(vec(650.0, 300.0)), rng: random.stream(seed, 1) }
}

pub fn walk_home(hedge: Hedge) -> Play {
  (first, x) = hedge.throws()[0]
  Play {
    scene: World(hedge.seed),
    chosen: first,
    lens: Lens(on_the_arm(x)),
    walk: Walk(hedge),
    rng: random.stream(hedge.seed, 1),
  }
}

// Whether the player may take hold of burrs. In a walk, that's only while the clock runs.
pub fn Play.is_open(self) -> Bool { @walk is none or @walk?.phase == :walking }

fn on_the_arm(x: F64) -> Vec { vec(min(x, wrist_x - 110.0), 405.0) }

pub fn Play.advance(edit self, seconds: F64) {
  claim goes_on(old @walk, @walk)

  // Time doesn't change what Put back would restore.
  claim identical(@last_move, old @last_move)
  claim if @control is :dragging(_) { identical(@control, old @control) }

  @snaps.clear()
  start = @scene.time
  @unspent_time += seconds
  while @unspent_time >= step_time {
    @unspent_time -= step_time
    for strand in @step() {
      @snaps.push(Snap { delay: @scene.time - start, force: min(strand.load / grip.firmest, 1.0) })
    }
  }

  @lens.glide(@held_strands(), seconds)
  @mark_lessons()
}

fn Play.mark_lessons(edit self) {
  for lesson in Lesson.all {
    if @learned.has(lesson) or not lesson.is_met(@scene, @notes, @last_off_stalk) { continue }
    @learned.add(lesson)
  }
}

pub fn Play.next_lesson(self) -> Lesson? {
  Lesson.all.first_where(lesson => not @learned.has(lesson))
}

// Returns the strands that slipped.
fn Play.step(edit self) -> List<Strand> {
  // The notes are told which button has the hand.
  claim before Notebook.observe(_, scene, _, told) {
    if old @control is :performing(begun) and scene.hand is not none {
      told is :performing(motion) and motion.move == begun.move
    }
  }

  claim goes_on(old @walk, @walk)
  claim if @control is :dragging(_) { identical(@control, old @control) }

  if @walk?.due_throw() is some((id, x)) { @scene.throw(id, on_the_arm(x)) }
  @steer_gesture()
  slipped = @scene.step()
  @notes.observe(@scene, slipped, @control)
  for strand in slipped { @lead_lens_to_fuzz(strand) }
  @follow_walk()
  slipped
}

// The hand lets go as the walk ends.
fn Play.follow_walk(edit self) {
  claim goes_on(old @walk, @walk)
  claim if old @walk?.phase != :over and @walk is some(trip) and trip.phase == :over {
    if trip.burrs_left() == 0 { is_clean(@scene.catches.all) }
  }

  if edit @walk is some(trip) { trip.observe(@scene) }
  if @walk?.phase == :over and @scene.hand is not none { @empty_hand() }
}

// A burr may hold the wool only through its clump, so the whole clump's fuzz counts as its own.
fn Play.lead_lens_to_fuzz(edit self, slipped: Strand) {
  :wool(index) = slipped.caught.anchor else return
  if not @scene.catches.clump_of(@chosen).has(slipped.caught.hook.burr) { return }
  spot = @scene.loops[index].spot
  @lens.note_fuzz(cloth.resting_place(spot.side, spot.column) + vec(0.0, 8.0 * spot.side.outward))
}

fn Play.steer_gesture(edit self) {
  if edit @control is :performing(motion) {
    motion.step(@scene.footing(@chosen) is not none)
    @scene.drag(motion.target)
    if motion.is_over() { @empty_hand() }
  }
}

// The chosen burr's catches, which are drawn with a bead each.
pub fn Play.held_strands(self) -> List<Strand> {
  claim result.map(strand => strand.caught) == catches_of(@scene.catches.all, @chosen)

  @scene.strands().filter(strand => strand.caught.involves(@chosen))
}

pub data Tally { catches: Int, stuck: Int, standing: Int }

pub fn Play.tally(self) -> Tally {
  // The count on the page is the number of beads, and also the number of catches that the burr has.
  claim result.catches == @held_strands().size
  claim result.catches == catches_of(@scene.catches.all, @chosen).size

  Tally {
    catches: @held_strands().size,
    stuck: @scene.stuck_burrs().size,
    standing: @scene.fuzz_count(),
  }
}

// `radius` is how far from a burr's center the pointer may be and still take it.
pub fn Play.pointer_down(edit self, pointer: Int, point: Vec, radius: F64) {
  claim identical(@walk, old @walk)
  claim if @walk is not none { none_left_its_stalk(old @scene.stalks, @scene.stalks) }

  // It isn't a move yet, but a drag of a burr on the sleeve remembers how things stood.
  claim @last_move is none or identical(@last_move, old @last_move)
  claim if @control is :dragging(held) and held.pointer == pointer {
    if held.checkpoint is some(saved) {
      saved.burr == @chosen and is_as_it_was(old @scene, saved.scene)
    }
  }

  // A touch that takes no burr is only a look.
  claim if old @burr_to_take(point, radius) is none { is_undisturbed(old self, self) }

  if @control is :dragging(drag) and drag.pointer != pointer { return }
  id = @burr_to_take(point, radius) else {
    @lose_focus()
    @looking = pointer
    @lens.move_to(point)
    return
  }

  @empty_hand()
  @choose(id)
  was_on_stalk = not @scene.is_off_stalk(id)
  checkpoint: Checkpoint? = if @scene.footing(id) is none { none } else { @checkpoint() }
  tap_radius = tap_share * radius
  @control = :dragging(Drag { pointer, start: point, tap_radius, was_on_stalk, checkpoint })
  @scene.grab(id, point)
}

fn Play.burr_to_take(self, point: Vec, radius: F64) -> Int? {
  id = try @scene.burr_near(point, radius)
  if @is_open() and (@walk is none or @scene.is_off_stalk(id)) { id } else { none }
}

fn Play.choose(edit self, id: Int) {
  proved require @scene.hand is none

  if not @scene.is_off_stalk(id) {
    @last_off_stalk = id
    @last_move = none
  }

  @chosen = id
  @looking = none
  @lens.follow_burr()
}

// Unless a burr was being dragged, the world is just as it was, and so is any button's move.
spec fn is_undisturbed(before: Play, after: Play) -> Bool {
  if before.control is :dragging(_) { return true }
  identical(after.scene, before.scene)
    and after.chosen == before.chosen
    and (before.control is not :performing(_) or identical(after.control, before.control))
}

pub fn Play.pointer_move(edit self, pointer: Int, point: Vec) {
  claim goes_on(old @walk, @walk) and is_undisturbed(old self, self)
  claim identical(@last_move, old @last_move)
    or (old @control is :dragging(held) and identical(@last_move, held.checkpoint))

  // A tap doesn't steer a burr that's on the sleeve, whether or not it was when the tap began.
  claim if @control is :dragging(held) and held.is_tap and old @scene.footing(@chosen) is not none {
    identical(@scene, old @scene)
  }

  if @looking == pointer { @lens.move_to(point) }
  if edit @control is :dragging(drag) and drag.pointer == pointer {
    if drag.is_tap and distance(point, drag.start) > drag.tap_radius {
      drag.is_tap = false
      if drag.checkpoint.take() is some(earlier) { @last_move = earlier }
      if edit @walk is some(trip) { trip.count_pick() }
    }

    // A tap can't be put back, and is free in a walk, so it mustn't be able to work a burr loose.
    if not drag.is_tap or (@walk is none and @scene.footing(@chosen) is none) { @scene.drag(point) }
  }
}

pub fn Play.pointer_up(edit self, pointer: Int) {
  // Lifting the pointer that's dragging a burr always lets go of it, and lifting another never
  // does.
  claim if old @control is :dragging(held) { (@scene.hand is none) == (held.pointer == pointer) }
  claim identical(@walk, old @walk) and identical(@last_move, old @last_move)
  claim is_undisturbed(old self, self)

  if @control is :dragging(drag) and drag.pointer == pointer and drag.is_tap and drag.was_on_stalk {
    target = on_the_arm(drag.start.x)
    @empty_hand()
    @scene.throw(@chosen, target)
  } else {
    @pointer_cancel(pointer)
  }
}

// Ends whatever this pointer was doing, without counting it as a tap.
pub fn Play.pointer_cancel(edit self, pointer: Int) {
  claim if old @control is :dragging(held) { (@scene.hand is none) == (held.pointer == pointer) }
  claim is_undisturbed(old self, self)

  if @looking == pointer { @looking = none }
  if @control is :dragging(drag) and drag.pointer == pointer { @empty_hand() }
}

// The window has lost the focus, which ends whatever any pointer was doing, but no button's move.
pub fn Play.lose_focus(edit self) {
  claim if old @control is :dragging(_) { @scene.hand is none }
  claim is_undisturbed(old self, self)

  @looking = none
  if @control is :dragging(_) { @empty_hand() }
}

pub fn Play.move_lens(edit self, step: Vec) {
  claim identical(self, Play { ..old self, lens: @lens })

  @lens.move_by(step)
}

// Taps the nearest burr that the lens shows any of.
pub fn Play.tap_under_lens(edit self) {
  @pointer_down(keyboard, @lens.place(), @lens.radius + burr.reach)
  @pointer_up(keyboard)
}

pub fn Play.can_throw(self) -> Bool {
  @walk is none and @scene.ids().any(id => not @scene.is_off_stalk(id))
}

// Throws any burr from the hedge at the part of the sleeve that every screen shows.
pub fn Play.throw_next(edit self) {
  claim if old @walk is not none { identical(self, old self) }

  if @control is :dragging(_) or @walk is not none { return }
  id = @rng.choice(@scene.ids().filter(id => not @scene.is_off_stalk(id))) else return
  @empty_hand()
  @choose(id)
  @scene.throw(id, on_the_arm(630.0 + 320.0 * @rng.float()))
}

// Makes a move with the chosen burr or, if that's not on the sleeve, with one that is.
pub fn Play.perform(edit self, move: Move) {
  // Press only ever takes a burr that holds wool itself.
  claim if move == :press and not identical(self, old self) {
    @scene.hand?.burr == @chosen and holds_wool(@scene.catches.all, @chosen)
  }

  // No move leaves the chosen burr's clump while that's on the sleeve.
  claim if old @scene.stuck_burrs().has(old @chosen) {
    @chosen == old @chosen or old @scene.catches.clump_of(old @chosen).has(@chosen)
  }

  // Starting a move makes and ends no catch. That's left to the world's steps.
  claim identical(@scene.catches, old @scene.catches)
  claim goes_on(old @walk, @walk)

  // A move that starts remembers how things stood, and which burr it took.
  claim identical(self, old self)
    or (@last_move is some(saved)
      and saved.burr == @chosen
      and is_as_it_was(old @scene, saved.scene))

  if @control is :dragging(_) or not @is_open() { return }

  // A key that's held down repeats, and a move that kept starting again would get nowhere.
  if @control is :performing(motion) and motion.move == move { return }
  stuck = @scene.stuck_burrs()
  wanted = if stuck.has(@chosen) { @chosen } else { stuck.first() else return }
  id = if move == :press { @nearest_in_wool(wanted) } else { wanted }
  side = @scene.footing(id) else panic("a stuck burr has a footing")
  start = @scene.burrs[id].position
  @empty_hand()
  @choose(id)
  @last_move = @checkpoint()
  @control = :performing(Gesture(move, start, side, @way_to_roll(start)))
  @scene.grab(id, start)
  if edit @walk is some(trip) { trip.count_pick() }
}

// The burr of this one's clump that's nearest to it and holds wool, which may be itself. Pressing
// one that only hangs there would drive it into its neighbor, and could knock them both off.
fn Play.nearest_in_wool(self, id: Int) -> Int {
  holders = @scene.catches.clump_of(id).filter(member => @scene.catches.loops_held_by(member) > 0)
  center = @scene.burrs[id].position
  holders.min_by(member => distance(@scene.burrs[member].position, center))
    else panic("a stuck burr's clump holds wool")
}

// A burr is rolled to the right, unless it would run into another there.
fn Play.way_to_roll(self, start: Vec) -> F64 {
  if @scene.burr_near(start + vec(80.0, 0.0), 70.0) is none { 1.0 } else { -1.0 }
}

fn Play.checkpoint(self) -> Checkpoint {
  proved require @scene.hand is none

  Checkpoint(@chosen, @scene, @notes, @walk)
}

pub fn Play.can_put_back(self) -> Bool { @is_open() and @last_move is not none }

// The world's random numbers go back with the rest of it, so a move that's made again goes the same
// way.
pub fn Play.put_back(edit self) {
  claim if old @last_move is some(saved) and old @is_open() {
    identical(@scene, saved.scene) and @chosen == saved.burr and @scene.hand is none
  } else {
    identical(self, old self)
  }

  claim not @can_put_back()

  // It wipes no chart, card or hint, adds nothing to be heard, and refunds nothing in a walk.
  claim identical(@notes.trace, old @notes.trace) and identical(@notes.latest, old @notes.latest)
  claim identical(@learned, old @learned) and identical(@snaps, old @snaps)
  claim goes_on(old @walk, @walk)

  if not @is_open() { return }
  earlier = @last_move.take() else return
  @control = :idle
  @scene = earlier.scene
  @notes.put_back(earlier.notes)
  if edit @walk is some(trip) and earlier.walk is some(begun) { trip.put_back(begun) }
  @choose(earlier.burr)
}

// Only the proof below calls these two.
fn after_move(take sitting: Play, move: Move) -> Play {
  sitting.perform(move)
  sitting
}

fn after_retry(take sitting: Play, move: Move) -> Play {
  sitting.put_back()
  sitting.perform(move)
  sitting
}

// `later` is the sitting at any time while this move is still the last. Made again after Put back,
// the move starts from the very same world, with the hand steered in the same way. Press is only
// tested, since its choice of burr goes by distances.
pub proof fn a_move_starts_again_as_it_did(before: Play, move: Move, later: Play) {
  claim if after_move(before, move) returns first {
    if after_retry(later, move) returns second {
      if not identical(first, before)
          and identical(later.last_move, first.last_move)
          and later.is_open()
          and move != :press {
        identical(second.scene, first.scene) and identical(second.control, first.control)
      }
    }
  }
}

// Ends whatever the hand is doing, and leaves the burr where it is.
pub fn Play.empty_hand(edit self) {
  claim @scene.hand is none

  @control = :idle
  @scene.let_go()
}
