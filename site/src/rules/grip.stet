// When a hook lets go. Its angle is the one between its shank and the fiber that it holds, in
// degrees: 0 is a pull straight along the shank, which seats the fiber deepest in the crook.

// Loads are in the simulation's own units, in which a burr weighs 850.
pub const firmest = 9000.0
pub const weakest = 1100.0

// From this angle on, the fiber is sliding out of the crook and only friction keeps it there.
const sliding_angle = 55.0

// The greatest load that a hook can bear at this angle.
pub fn strength(angle: F64) -> F64 {
  seated = (1.0 - angle / sliding_angle).clamp(0.0, 1.0)
  weakest + (firmest - weakest) * seated
}

pub fn holds(load: F64, angle: F64) -> Bool {
  // No hook drops a light load, and none holds on so hard that its burr can't be pulled off.
  claim if 0.0 <= angle <= 180.0 and load <= 1100.0 { result }
  claim if load > 9000.0 { not result }

  // A straight pull needs all of a hook's strength, and a pull from the side very little.
  claim if angle == 0.0 { result == (load <= 9000.0) }
  claim if 55.0 <= angle <= 180.0 { result == (load <= 1100.0) }

  // In between, its strength falls evenly, give or take some rounding.
  claim if 0.0 <= angle <= 55.0 and load <= 8999.99 - 7900.0 * angle / 55.0 { result }
  claim if 0.0 <= angle <= 55.0 and load >= 9000.01 - 7900.0 * angle / 55.0 { not result }

  load <= strength(angle)
}

pub proof fn easing_off_never_frees_a_hook(load: F64, lighter: F64, angle: F64) {
  claim if holds(load, angle) and lighter <= load { holds(lighter, angle) }
}
