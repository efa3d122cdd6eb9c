import ./helpers { after_press, from_above, from_below, run }
import ./plane { vec }
import ./world { World }

const second = 2

// One burr hangs under the sleeve, and a second has been pushed up against it.
fn hanging_pair(seed: Int) -> World {
  var scene = after_press(seed, from_below)
  under = scene.burrs[from_below].position
  scene.grab(second, scene.burrs[second].position)
  for drop in [120.0, 46.0] {
    scene.drag(under + vec(0.0, drop))
    run(edit scene, 400ms)
  }

  scene.let_go()
  run(edit scene, 2s)
  scene
}

test "a burr hangs from another without touching the wool" {
  scene = hanging_pair(each(0..4))
  expect scene.catches.clump_of(from_below) == [from_below, second]
  expect scene.catches.loops_held_by(second) == 0
  expect scene.footing(second) == :bottom
}

test "a clump that's carried off and dropped falls together, and leaves no catches behind" {
  var scene = hanging_pair(1)
  start = scene.burrs[from_below].position
  scene.grab(from_below, start)
  scene.drag(start + vec(0.0, 190.0))
  run(edit scene, 1500ms)
  expect scene.footing(from_below) is none
  scene.let_go()
  run(edit scene, 200ms)
  expect scene.catches.clump_of(from_below) == [from_below, second]
  expect scene.burrs[second].velocity.y.is_near(850.0 * 0.2, 25.0)
  run(edit scene, 2s)
  expect scene.catches.all.is_empty()
  expect not scene.is_off_stalk(from_below) and not scene.is_off_stalk(second)
}

test "the burrs of a falling clump tug at each other, but together feel only their weight" {
  var scene = hanging_pair(1)
  start = scene.burrs[from_below].position
  scene.grab(from_below, start)
  scene.drag(start + vec(0.0, 190.0))
  run(edit scene, 1500ms)
  scene.drag(start + vec(15.0, 180.0))
  run(edit scene, 25ms)
  scene.let_go()
  expect scene.footing(from_below) is none and scene.strands().any(strand => strand.load > 0.0)

  before = scene.burrs[from_below].velocity + scene.burrs[second].velocity
  run(edit scene, 200ms)
  after = scene.burrs[from_below].velocity + scene.burrs[second].velocity
  expect plane.distance(after - before, vec(0.0, 2.0 * 850.0 * 0.2)) < 1e-6
}

test "the whole hedge, thrown at one place, settles into clumps" {
  var scene = World(each(0..3))
  for id in 0..scene.burrs.size {
    scene.throw(id, vec(780.0, 400.0))
    run(edit scene, 400ms)
  }

  run(edit scene, 5s)
  expect any id in 0..scene.burrs.size { scene.catches.clump_of(id).size >= 4 }
  for body in scene.burrs { expect body.velocity.length() < 10.0 }
}
