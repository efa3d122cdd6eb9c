import ./plane { steps_per_second }

const burr = 3

test "a burr has come off 0.15 seconds after its last hook, and one that lands starts again" {
  var clearance = Clearance.stuck
  for _ in 0..each(1, 72, 100) { clearance.observe(burr, [6]) }
  clearance.observe(burr, [6, burr])
  expect clearance == :stuck

  for steps in 0..15 * steps_per_second / 100 {
    clearance.observe(burr, [6])
    expect clearance == :clear(steps)
  }

  for _ in 0..2 {
    clearance.observe(burr, [6])
    expect clearance == :off
  }
}
