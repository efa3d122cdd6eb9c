import ./play { Play }

test "the lens keeps every catch in sight through a pull, and then stays on the fuzz" {
  var sitting = Play(each(0..4))
  sitting.advance(1.5)
  start = sitting.scene.burrs[each(3, 6)].position
  sitting.pointer_down(1, start, 40.0)
  sitting.pointer_move(1, vec(start.x, if start.y < 400.0 { 0.0 } else { 800.0 }))
  for _ in 0..120 {
    sitting.advance(1.0 / 60.0)
    for strand in sitting.held_strands() {
      expect distance(strand.tip, sitting.lens.center) < sitting.lens.radius
    }
  }

  expect sitting.held_strands().is_empty()
  in_sight = sitting.scene.loops.filter(
    it => distance(it.root(sitting.scene.sleeve), sitting.lens.center) < 35.0
  )
  expect in_sight.count(it => it.is_standing()) >= 3
}

test "a drag that misses every burr moves the lens, until a burr is touched" {
  var sitting = Play(1)
  sitting.advance(1.5)
  sitting.pointer_down(1, vec(800.0, 400.0), 40.0)
  sitting.pointer_move(1, vec(420.0, 310.0))
  sitting.pointer_up(1)
  sitting.pointer_move(1, vec(100.0, 100.0))
  sitting.advance(1.0)
  expect distance(sitting.lens.center, vec(420.0, 310.0)) < 1.0
  sitting.pointer_down(1, sitting.scene.burrs[6].position, 40.0)
  sitting.advance(1.0)
  expect distance(sitting.lens.center, sitting.scene.burrs[6].position) < 35.0
}
