test "left alone for a second, a burr follows a parabola and keeps its spin" {
  var burr = Burr { position: zero, velocity: vec(100.0, -200.0), spin: 3.0 }
  for _ in 0..plane.steps_per_second { burr = burr.moved(Push {}) }
  expect burr.position.x.is_near(100.0, 1e-6)
  expect burr.position.y.is_near(-200.0 + 850.0 / 2.0, 1.5)
  expect burr.angle.is_near(3.0, 1e-6)
}

test "spines turn with the burr" {
  burr = Burr { position: vec(10.0, 20.0), angle: tau / 4.0 }
  expect plane.distance(burr.tip(0), vec(10.0, 52.0)) < 1e-9
}

test "a downward push on the right side turns a burr clockwise" {
  var push = Push {}
  push.add(vec(0.0, 100.0), vec(30.0, 0.0))
  expect Burr { position: zero }.moved(push).spin > 0.0
}
