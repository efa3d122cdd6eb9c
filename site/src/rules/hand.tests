import ./cloth
import ./helpers { after_press, after_throw, drag_off, from_above, from_below, run }
import ./plane { vec }
import ./world { World }

const sides = [(from_above, Side.top), (from_below, Side.bottom)]

test "pressing a burr catches more loops than throwing it" {
  (seed, id) = (each(0..4), each(from_above, from_below))
  expect after_press(seed, id).catches.all.size >= after_throw(seed, id).catches.all.size + 3
}

test "a straight pull lifts the cloth, and a rolling peel comes away easily" {
  (id, side) = each(sides)
  var pulled = after_press(each(0..4), id)
  var rolled = copy pulled
  pull = drag_off(edit pulled, id, vec(0.0, 140.0 * side.outward))
  peel = drag_off(edit rolled, id, vec(each(-90.0, 90.0), 15.0 * side.outward))
  expect pulled.catches.all.is_empty() and rolled.catches.all.is_empty()
  expect pull.peak_lift > 35.0 and peel.peak_lift < 20.0
  expect pull.peak_pull > 2.0 * peel.peak_pull
}

test "a steady pull frees hooks in little avalanches, and not all at once" {
  var scene = after_press(each(0..4), from_above)
  steps = drag_off(edit scene, from_above, vec(0.0, -70.0)).release_steps
  expect steps[steps.size - 1] - steps[0] > plane.steps_per_second
  expect any i in 2..steps.size { steps[i] - steps[i - 2] < plane.steps_per_second / 25 }
}

test "the loops that were pulled are left standing, and those far away aren't" {
  var scene = after_press(1, from_above)
  pulled = copy scene.catches.all
  _ = drag_off(edit scene, from_above, vec(0.0, -140.0))
  for caught in pulled {
    expect caught.anchor is :wool(index) and scene.loops[index].is_standing()
  }

  for standing in scene.loops.filter(it => it.is_standing()) {
    expect standing.spot.side == :top
    expect standing.root(scene.sleeve).x.is_near(scene.burrs[from_above].position.x, 50.0)
  }
}

test "a burr can't be pushed through the arm" {
  var scene = World(each(0..4))
  start = scene.burrs[from_below].position
  scene.grab(from_below, start)
  scene.drag(vec(start.x, 0.0))
  run(edit scene, 2s)
  expect scene.footing(from_below) == :bottom
  expect scene.burrs[from_below].position.y > 480.0
}

test "a burr that's let go on the move flies on and sticks" {
  var scene = World(1)
  start = scene.burrs[4].position
  scene.grab(4, start)
  scene.drag(start + vec(0.0, -80.0))
  run(edit scene, 50ms)
  scene.let_go()
  expect scene.footing(4) is none
  run(edit scene, 1s)
  expect scene.footing(4) == :bottom
}

// A burr is pressed on near one end of the sleeve, rolled along to `x`, and left there.
fn left_at(seed: Int, side: Side, from_x: F64, x: F64) -> World {
  var scene = World(seed)
  id = if side == :top { from_above } else { from_below }
  edge = cloth.resting_place(side, (from_x - cloth.shoulder_x) / cloth.column_width)
  scene.grab(id, scene.burrs[id].position)
  for target in [edge + vec(0.0, 110.0 * side.outward), edge, vec(x, edge.y)] {
    scene.drag(target)
    run(edit scene, 800ms)
  }

  scene.let_go()
  run(edit scene, 6s)
  scene
}

test "a burr that's rolled over the shoulder's end doesn't rattle there for ever" {
  scene = left_at(0, :top, 0.0, -62.0)
  expect scene.burrs[from_above].velocity.length() < 10.0
}

test "a burr that's left at either end of the sleeve drops off, or rests outside the arm" {
  set_time_limit(120s)
  (end, onward) = each((cloth.shoulder_x, -1.0), (cloth.wrist_x, 1.0))
  (id, side) = each(sides)
  var stayed = 0
  for seed in 0..8 {
    scene = left_at(seed, side, end - 45.0 * onward, end + (5.0 * F64(seed) - 15.0) * onward)
    body = scene.burrs[id]
    expect body.velocity.length() < 10.0
    if scene.footing(id) is none { continue }
    edge = cloth.resting_place(side, (end - cloth.shoulder_x) / cloth.column_width)
    expect (body.position.y - edge.y) * side.outward > 10.0
    stayed += 1
  }

  expect stayed >= 3
}
