// A sitting with the sleeve: the world, and what the player is doing to it. This file has the state
// and the clock, and its parts have what the player can do.
import random { Rng }
import ./burr
import ./checkpoint { Checkpoint }
import ./cloth { wrist_x }
import ./control { Control, Drag }
import ./gesture { Gesture, Move }
import ./grip
import ./hedges { Hedge }
import ./lens { Lens }
import ./lessons { Lesson }
import ./meaning { catches_of, goes_on, holds_wool, is_as_it_was, is_clean, none_left_its_stalk }
import ./notebook { Notebook }
import ./plane { Vec, distance, step_time, vec }
import ./strands { Strand }
import ./walk { Walk }
import ./world { World }

part buttons, pointer, put_back, retry_proof

// A hook that let go `delay` seconds into the latest advance. Its force is from 0 to 1.
pub data Snap { delay: F64, force: F64 }

pub type Play {
  pub readonly scene: World,
  // The burr that was last thrown or touched.
  pub readonly chosen: Int,
  pub readonly lens: Lens,
  pub readonly notes: Notebook = Notebook(),
  pub readonly learned: Set<Lesson> = Set(),
  pub readonly snaps: List<Snap> = [],
  // This is none in free play.
  pub readonly walk: Walk? = none,
  // The burr that the player last took from the hedge.
  last_off_stalk: Int? = none,
  // This is none if there's nothing to put back.
  last_move: Checkpoint? = none,
  control: Control = :idle,
  // The pointer that's moving the lens, which needs no hand.
  looking: Int? = none,
  unspent_time: F64 = 0.0,
  rng: Rng,
}
  // The hand has the chosen burr during a drag or a move, and is empty at all other times.
  claim match @control {
    :dragging(_) | :performing(_) => @scene.hand?.burr == @chosen
    :idle => @scene.hand is none
  }
  // No burr is held while a walk's burrs arrive, or once it's over.
  claim if @walk is some(trip) and trip.phase != :walking { @scene.hand is none }

// Three burrs are already in the air, so that there's something to pull from the start.
pub fn Play.new(seed: Int) -> Play {
  var scene = World(seed)
  for (id, x) in [(12, 620.0), (6, 900.0), (3, 650.0)] { scene.throw(id, on_the_arm(x)) }
  Play { scene, chosen: 3, lens: Lens(vec(650.0, 300.0)), rng: random.stream(seed, 1) }
}

pub fn walk_home(hedge: Hedge) -> Play {
  (first, x) = hedge.throws()[0]
  Play {
    scene: World(hedge.seed),
    chosen: first,
    lens: Lens(on_the_arm(x)),
    walk: Walk(hedge),
    rng: random.stream(hedge.seed, 1),
  }
}

// Whether the player may take hold of burrs. In a walk, that's only while the clock runs.
pub fn Play.is_open(self) -> Bool { @walk is none or @walk?.phase == :walking }

fn on_the_arm(x: F64) -> Vec { vec(min(x, wrist_x - 110.0), 405.0) }

pub fn Play.advance(edit self, seconds: F64) {
  claim goes_on(old @walk, @walk)

  // Time doesn't change what Put back would restore.
  claim identical(@last_move, old @last_move)
  claim if @control is :dragging(_) { identical(@control, old @control) }

  @snaps.clear()
  start = @scene.time
  @unspent_time += seconds
  while @unspent_time >= step_time {
    @unspent_time -= step_time
    for strand in @step() {
      @snaps.push(Snap { delay: @scene.time - start, force: min(strand.load / grip.firmest, 1.0) })
    }
  }

  @lens.glide(@held_strands(), seconds)
  @mark_lessons()
}

fn Play.mark_lessons(edit self) {
  for lesson in Lesson.all {
    if @learned.has(lesson) or not lesson.is_met(@scene, @notes, @last_off_stalk) { continue }
    @learned.add(lesson)
  }
}

pub fn Play.next_lesson(self) -> Lesson? {
  Lesson.all.first_where(lesson => not @learned.has(lesson))
}

// Returns the strands that slipped.
fn Play.step(edit self) -> List<Strand> {
  // The notes are told which button has the hand.
  claim before Notebook.observe(_, scene, _, told) {
    if old @control is :performing(begun) and scene.hand is not none {
      told is :performing(motion) and motion.move == begun.move
    }
  }

  claim goes_on(old @walk, @walk)
  claim if @control is :dragging(_) { identical(@control, old @control) }

  if @walk?.due_throw() is some((id, x)) { @scene.throw(id, on_the_arm(x)) }
  @steer_gesture()
  slipped = @scene.step()
  @notes.observe(@scene, slipped, @control)
  for strand in slipped { @lead_lens_to_fuzz(strand) }
  @follow_walk()
  slipped
}

// The hand lets go as the walk ends.
fn Play.follow_walk(edit self) {
  claim goes_on(old @walk, @walk)
  claim if old @walk?.phase != :over and @walk is some(trip) and trip.phase == :over {
    if trip.burrs_left() == 0 { is_clean(@scene.catches.all) }
  }

  // No burr may be held once the walk is over, so it's set aside until the hand is empty.
  var trip = @walk.take() else return
  trip.observe(@scene)
  if trip.phase == :over { @empty_hand() }
  @walk = trip
}

// A burr may hold the wool only through its clump, so the whole clump's fuzz counts as its own.
fn Play.lead_lens_to_fuzz(edit self, slipped: Strand) {
  :wool(index) = slipped.caught.anchor else return
  if not @scene.catches.clump_of(@chosen).has(slipped.caught.hook.burr) { return }
  spot = @scene.loops[index].spot
  @lens.note_fuzz(cloth.resting_place(spot.side, spot.column) + vec(0.0, 8.0 * spot.side.outward))
}

// The chosen burr's catches, which are drawn with a bead each.
pub fn Play.held_strands(self) -> List<Strand> {
  claim result.map(strand => strand.caught) == catches_of(@scene.catches.all, @chosen)

  @scene.strands().filter(strand => strand.caught.involves(@chosen))
}

pub data Tally { catches: Int, stuck: Int, standing: Int }

pub fn Play.tally(self) -> Tally {
  // The count on the page is the number of beads, and also the number of catches that the burr has.
  claim result.catches == @held_strands().size
  claim result.catches == catches_of(@scene.catches.all, @chosen).size

  Tally {
    catches: @held_strands().size,
    stuck: @scene.stuck_burrs().size,
    standing: @scene.fuzz_count(),
  }
}

fn Play.choose(edit self, id: Int) {
  proved require @scene.hand is none

  if not @scene.is_off_stalk(id) {
    @last_off_stalk = id
    @last_move = none
  }

  @chosen = id
  @looking = none
  @lens.follow_burr()
}

// A drag or a button's move has begun. It's a pick in a walk, and can be put back if it began on
// the sleeve, which is when it has a checkpoint.
fn Play.record_move(edit self, take earlier: Checkpoint?) {
  if earlier is not none { @last_move = earlier }
  if edit @walk is some(trip) { trip.count_pick() }
}

// Ends whatever the hand is doing, and leaves the burr where it is.
pub fn Play.empty_hand(edit self) {
  claim @scene.hand is none

  @control = :idle
  @scene.let_go()
}
