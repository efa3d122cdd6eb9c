import math { tau }
import ./catches { Spine }
import ./cloth { Spot }
import ./plane { vec }

const lone_loop = Loop {
  spot: Spot { side: :top, column: 40.0 },
  depth: 2.0,
  knitted_length: 10.0,
  lean: 0.0,
}

// The strand of a hook that points straight down, and whose tip is at this offset from the root.
fn strand_at(offset: Vec, held: Loop = lone_loop) -> Strand {
  hanging = Burr { position: held.root(Cloth()) + offset - vec(0.0, 32.0), angle: tau / 4.0 }
  measure(Catch { hook: Spine { burr: 0, index: 0 }, anchor: :wool(0) }, [hanging], [held], Cloth())
}

test "a loop bears nothing until it's taut" {
  expect strand_at(vec(0.0, -9.0)).load == 0.0
  expect distance(strand_at(vec(0.0, -14.0)).pull(), vec(0.0, 1000.0)) < 1e-6
}

test "the same stretch holds along the shank, and slips across it" {
  along = strand_at(vec(0.0, -28.0))
  across = strand_at(vec(28.0, 0.0))
  expect along.load.is_near(4500.0, 1e-6) and across.load.is_near(4500.0, 1e-6)
  expect along.angle.is_near(0.0, 1e-6) and across.angle.is_near(90.0, 1e-6)
  expect along.strain().is_near(0.5, 1e-6)
  expect along.holds() and not across.holds()
}

// The same hook, holding a spine that points left, with its tip at this offset from the waist.
fn tangle_at(offset: Vec) -> Strand {
  held = Burr { position: vec(119.84, 200.0), angle: tau / 2.0 }
  hanging = Burr { position: vec(100.0, 200.0) + offset - vec(0.0, 32.0), angle: tau / 4.0 }
  anchor = Spine { burr: 0, index: 0 }
  caught = Catch { hook: Spine { burr: 1, index: 0 }, anchor: :spine(anchor) }
  measure(caught, [held, hanging], [], Cloth())
}

test "a hook on another burr's spine goes by its own angle too" {
  (offset, load, angle, is_held) = each(
    (vec(0.0, -10.0), 0.0, 0.0, true),
    (vec(0.0, -15.0), 3600.0, 0.0, true),
    (vec(9.0, -12.0), 3600.0, 36.87, true),
    (vec(-12.0, -9.0), 3600.0, 53.13, false),
    (vec(15.0, 0.0), 3600.0, 90.0, false),
    (vec(0.0, 15.0), 3600.0, 180.0, false),
    (vec(0.0, -22.0), 9900.0, 0.0, false),
  )

  strand = tangle_at(offset)
  expect strand.load.is_near(load, 1e-6) and strand.angle.is_near(angle, 0.01)
  expect strand.holds() == is_held
}

test "a loop that has been pulled stands up and is longer, but only up to a point" {
  var teased = lone_loop
  expect not teased.is_standing()
  teased.tease(4500.0, 1.0)
  expect teased.is_standing() and teased.length() == 16.5
  expect strand_at(vec(0.0, -16.0), held: teased).load == 0.0
  teased.tease(9000.0, 2.0)
  expect teased.sway(2.03) > 0.5 and teased.sway(4.0).abs() < 0.001
  expect teased.length() == 23.0
}
