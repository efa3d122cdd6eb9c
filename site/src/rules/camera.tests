import ./stalks

test "whatever its shape, a canvas shows a dozen burrs to pick and no end to the arm" {
  camera = framing(vec(each(320.0, 390.0, 900.0, 2400.0), each(260.0, 440.0, 1300.0)))
  expect stalks.places.count(place => camera.sees(place, -30.0)) >= 12
  expect camera.corner.x >= 0.0
}

test "pixels and points convert both ways" {
  camera = framing(vec(450.0, 400.0))
  expect camera.to_world(vec(100.0, 50.0)) == vec(555.0, 100.0)
  expect camera.to_pixel(vec(555.0, 100.0)) == vec(100.0, 50.0)
}
