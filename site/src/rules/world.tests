import ./helpers { after_throw, from_above, from_below, run }

test "nothing falls off the hedge by itself" {
  var scene = World(1)
  run(edit scene, 1s)
  expect scene.burrs == World(1).burrs
}

test "a thrown burr sticks to the side of the sleeve that it hits" {
  (id, side) = each((from_above, cloth.Side.top), (from_below, cloth.Side.bottom))
  scene = after_throw(each(0..12), id)
  bearing = scene.sleeve.bearing(scene.burrs[id].position) else panic("it's by the sleeve")
  expect scene.catches.loops_held_by(id) >= 2
  expect bearing.spot.side == side and 20.0 < bearing.height < 45.0
  expect scene.burrs[id].velocity.length() < 10.0
}

test "a burr that's thrown past the cuff is lost, and grows again" {
  var scene = World(1)
  scene.throw(11, vec(1250.0, 300.0))
  run(edit scene, 500ms)
  expect scene.is_picked(11) and scene.catches.all.is_empty()
  run(edit scene, 4s)
  expect scene.stalks[11] == :bearing(1.0)
  expect scene.burrs[11].position == stalks.places[11]
}
