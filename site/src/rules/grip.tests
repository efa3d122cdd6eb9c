test "the same load is held straight on, and slips from the side" {
  expect holds(5000.0, 0.0)
  expect holds(5000.0, 27.0)
  expect not holds(5000.0, 28.0)
  expect not holds(5000.0, 170.0)
}

test "turning a hook further never makes it stronger" {
  angle = F64(each(0..180))
  expect strength(angle + 1.0) <= strength(angle)
}
