import ./plane { steps_per_second, vec }
import ./world { World }

// Burrs with even ids grow below the sleeve, and most of those with odd ids above it.
pub const from_below = 0
pub const from_above = 1

pub fn run(edit scene: World, time: Duration) {
  for _ in 0..time.ms() * steps_per_second / 1000 { _ = scene.step() }
}

// A world in which this burr has been thrown at the sleeve, and has come to rest.
pub fn after_throw(seed: Int, id: Int, x: F64 = 740.0) -> World {
  var scene = World(seed)
  scene.throw(id, vec(x, 400.0))
  run(edit scene, 1500ms)
  scene
}
