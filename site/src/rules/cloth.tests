const middle = Spot { side: :top, column: 40.0 }

fn loaded(force: Vec) -> Cloth {
  var cloth = Cloth()
  for _ in 0..2 * plane.steps_per_second {
    cloth.push(middle, force)
    cloth.step()
  }

  cloth
}

fn rise(cloth: Cloth, side: Side, column: Int) -> F64 {
  Cloth().knot(side, column).y - cloth.knot(side, column).y
}

test "a pull raises a tent, and draws the underside up after it" {
  cloth = loaded(vec(0.0, -40000.0))
  expect cloth.lift(middle).is_near(rise(cloth, :top, 40), 1e-9)
  expect rise(cloth, :top, 40) > 60.0 > rise(cloth, :top, 45) > rise(cloth, :top, 50) > 5.0
  expect rise(cloth, :bottom, 40) > 5.0
}

test "the arm stops a press from going as far as a pull" {
  expect -35.0 < rise(loaded(vec(0.0, 40000.0)), :top, 40) < -7.0
}

test "cloth that's let go settles where it began" {
  var cloth = loaded(vec(9000.0, -40000.0))
  for _ in 0..3 * plane.steps_per_second { cloth.step() }
  expect plane.distance(cloth.place(middle), Cloth().place(middle)) < 0.01
}

test "a bearing is taken from the nearer edge, and there's none past the cuff" {
  cloth = Cloth()
  side = each(Side.top, Side.bottom)
  height = each(-20.0, 50.0)
  point = cloth.knot(side, 40) + vec(0.0, side.outward * height)
  bearing = cloth.bearing(point) else panic("the point is by the sleeve")
  expect bearing.spot == Spot { side, column: 40.0 }
  expect bearing.height.is_near(height, 1.0)
  expect cloth.bearing(vec(wrist_x + 1.0, point.y)) is none
}
