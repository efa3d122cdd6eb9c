fn in_wool(burr: Int, index: Int, wool: Int) -> Catch {
  Catch { hook: Spine { burr, index }, anchor: :wool(wool) }
}

fn tangle(burr: Int, other: Int) -> Catch {
  Catch { hook: Spine { burr, index: other }, anchor: :spine(Spine { burr: other, index: burr }) }
}

test "a hook takes no second loop, and a loop no second hook, until they part" {
  var catches = Catches()
  expect catches.add(in_wool(0, 3, 70))
  expect not catches.add(in_wool(0, 3, 71))
  expect not catches.add(in_wool(1, 5, 70))
  expect not catches.add(tangle(0, 3))
  catches.release([in_wool(0, 3, 70)])
  expect not catches.holds(0)
  expect catches.add(in_wool(0, 3, 71))
  expect catches.add(in_wool(1, 5, 70))
}

test "loops and tangles are counted apart, and a tangle counts for both burrs" {
  var catches = Catches()
  for caught in [in_wool(0, 8, 70), in_wool(0, 9, 71), tangle(0, 1)] { expect catches.add(caught) }
  expect [0, 1, 2].map(burr => catches.loops_held_by(burr)) == [2, 0, 0]
  expect [0, 1, 2].map(burr => catches.tangles_of(burr)) == [1, 1, 0]
  expect [0, 1, 2].map(burr => catches.holds(burr)) == [true, true, false]
}

test "a clump follows tangles in both directions, and not through the wool" {
  var catches = Catches()
  for caught in [tangle(0, 1), tangle(2, 1), tangle(4, 5), in_wool(0, 9, 1), in_wool(4, 9, 2)] {
    expect catches.add(caught)
  }

  expect catches.clump_of(0) == [0, 1, 2]
  expect catches.clump_of(5) == [5, 4]
  expect catches.clump_of(3) == [3]
}
