import ./cloth { Cloth, Side, Spot }
import ./hedges { Hedge }
import ./plane { Vec, step_time, steps_per_second, vec }
import ./play { Play }
import ./walk { Walk }
import ./world { World }

// Burrs with even ids grow below the sleeve, and most of those with odd ids above it.
pub const from_below = 0
pub const from_above = 1

pub fn run(edit scene: World, time: Duration) {
  for _ in 0..time.ms() * steps_per_second / 1000 { _ = scene.step() }
}

// A world in which this burr has been thrown at the sleeve, and has come to rest.
pub fn after_throw(seed: Int, id: Int, x: F64 = 740.0) -> World {
  var scene = World(seed)
  scene.throw(id, vec(x, 400.0))
  run(edit scene, 1500ms)
  scene
}

// The same, after the burr has also been pressed in for a second.
pub fn after_press(seed: Int, id: Int) -> World {
  var scene = after_throw(seed, id)
  start = scene.burrs[id].position
  scene.grab(id, start)
  scene.drag(vec(start.x, 400.0))
  run(edit scene, 1s)
  scene.drag(start)
  run(edit scene, 200ms)
  scene.let_go()
  run(edit scene, 500ms)
  scene
}

// A sitting in which the player has thrown this many burrs, 0.6 s apart, and then waited 1.6 s.
pub fn after_throws(seed: Int, throws: Int) -> Play {
  var sitting = Play(seed)
  sitting.advance(1.5)
  for _ in 0..throws {
    sitting.throw_next()
    sitting.advance(0.6)
  }

  sitting.advance(1.0)
  sitting
}

pub fn walk_of(sitting: Play) -> Walk { sitting.walk else panic("this sitting is a walk") }

// A walk whose clock has just started.
pub fn at_the_start(hedge: Hedge) -> Play {
  var sitting = play.walk_home(hedge)
  while walk_of(sitting).phase is :arriving(_) { sitting.advance(step_time) }
  sitting
}

pub fn greatest_lift(sleeve: Cloth) -> F64 {
  var greatest = 0.0
  for side in Side.all {
    for column in 0..cloth.column_count {
      greatest = max(greatest, sleeve.lift(Spot { side, column: F64(column) }))
    }
  }

  greatest
}

pub data Effort { peak_pull: F64 = 0.0, peak_lift: F64 = 0.0, release_steps: List<Int> = [] }

// Drags a burr at a steady velocity until it holds no wool, or for three seconds at most.
pub fn drag_off(edit scene: World, id: Int, velocity: Vec) -> Effort {
  start = scene.burrs[id].position
  scene.grab(id, start)
  var effort = Effort {}
  for step in 0..3 * steps_per_second {
    scene.drag(start + velocity * (F64(step) * step_time))
    for _ in scene.step() { effort.release_steps.push(step) }
    effort.peak_pull = max(effort.peak_pull, scene.strands().sum(strand => strand.load))
    effort.peak_lift = max(effort.peak_lift, greatest_lift(scene.sleeve))
    if scene.catches.loops_held_by(id) == 0 { break }
  }

  effort
}
