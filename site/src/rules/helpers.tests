import ./cloth { Cloth, Side, Spot }
import ./gesture { Move }
import ./hedges { Hedge }
import ./plane { Vec, step_time, steps_per_second, vec }
import ./play { Play }
import ./walk { Walk }
import ./world { World }

// Burrs with even ids grow below the sleeve, and most of those with odd ids above it.
pub const from_below = 0
pub const from_above = 1

pub fn run(edit scene: World, time: Duration) {
  for _ in 0..time.ms() * steps_per_second / 1000 { _ = scene.step() }
}

// A world in which this burr has been thrown at the sleeve, and has come to rest.
pub fn after_throw(seed: Int, id: Int, x: F64 = 740.0) -> World {
  var scene = World(seed)
  scene.throw(id, vec(x, 400.0))
  run(edit scene, 1500ms)
  scene
}

// The same, after the burr has also been pressed in for a second.
pub fn after_press(seed: Int, id: Int) -> World {
  var scene = after_throw(seed, id)
  start = scene.burrs[id].position
  scene.grab(id, start)
  scene.drag(vec(start.x, 400.0))
  run(edit scene, 1s)
  scene.drag(start)
  run(edit scene, 200ms)
  scene.let_go()
  run(edit scene, 500ms)
  scene
}

// A sitting whose opening burrs have landed. Those are 3, which is chosen, 6 and 12.
pub fn settled(seed: Int) -> Play {
  var sitting = Play(seed)
  sitting.advance(1.5)
  sitting
}

// The same, after burr 3 has been pressed in.
pub fn pressed(seed: Int) -> Play {
  var sitting = settled(seed)
  make(edit sitting, :press, 2.0)
  sitting
}

// A sitting in which the player has thrown this many burrs, 0.6 s apart, and then waited 1.6 s.
pub fn after_throws(seed: Int, throws: Int) -> Play {
  var sitting = settled(seed)
  for _ in 0..throws {
    sitting.throw_next()
    sitting.advance(0.6)
  }

  sitting.advance(1.0)
  sitting
}

pub fn walk_of(sitting: Play) -> Walk { sitting.walk else panic("this sitting is a walk") }

// A walk whose clock has just started.
pub fn at_the_start(hedge: Hedge) -> Play {
  var sitting = play.walk_home(hedge)
  while walk_of(sitting).phase is :arriving(_) { sitting.advance(step_time) }
  sitting
}

pub const finger = 1

// How far from a burr's center a test's pointer can take it.
pub const grab_radius = 40.0

pub fn place_of(sitting: Play, id: Int) -> Vec { sitting.scene.burrs[id].position }

// Leaves the pointer down.
pub fn touch(edit sitting: Play, place: Vec, pointer: Int = finger) {
  sitting.pointer_down(pointer, place, grab_radius)
}

pub fn tap(edit sitting: Play, place: Vec) {
  touch(edit sitting, place)
  sitting.pointer_up(finger)
}

// Leaves the pointer down.
pub fn drag(edit sitting: Play, from: Vec, by: Vec) {
  touch(edit sitting, from)
  sitting.pointer_move(finger, from + by)
}

// Starts a button's move, and waits.
pub fn make(edit sitting: Play, move: Move, seconds: F64) {
  sitting.perform(move)
  sitting.advance(seconds)
}

// Starts Pull straight, and stops in the step that frees the burr's last hook.
pub fn pull_clear(edit sitting: Play) {
  sitting.perform(:pull)
  while sitting.scene.footing(sitting.chosen) is not none { sitting.advance(step_time) }
}

pub fn greatest_lift(sleeve: Cloth) -> F64 {
  var greatest = 0.0
  for side in Side.all {
    for column in 0..cloth.column_count {
      greatest = max(greatest, sleeve.lift(Spot { side, column: F64(column) }))
    }
  }

  greatest
}

pub data Effort { peak_pull: F64 = 0.0, peak_lift: F64 = 0.0, release_steps: List<Int> = [] }

// Drags a burr at a steady velocity until it holds no wool, or for three seconds at most.
pub fn drag_off(edit scene: World, id: Int, velocity: Vec) -> Effort {
  start = scene.burrs[id].position
  scene.grab(id, start)
  var effort = Effort {}
  for step in 0..3 * steps_per_second {
    scene.drag(start + velocity * (F64(step) * step_time))
    for _ in scene.step() { effort.release_steps.push(step) }
    effort.peak_pull = max(effort.peak_pull, scene.strands().sum(strand => strand.load))
    effort.peak_lift = max(effort.peak_lift, greatest_lift(scene.sleeve))
    if scene.catches.loops_held_by(id) == 0 { break }
  }

  effort
}
