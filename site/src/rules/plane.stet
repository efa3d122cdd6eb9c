// The flat world that everything happens in. As on a canvas, y runs downward, so a positive angle
// turns clockwise. Time is in seconds, and a burr's mass is 1.
import vectors

pub const world_width = 1400.0
pub const world_height = 800.0

// This makes a burr about 2 cm across.
pub const units_per_millimeter = 3.0

// The simulation always takes steps of this length, whatever the screen's frame rate.
pub const steps_per_second = 480
pub const step_time = 1.0 / 480.0

pub type Vec = vectors.Vec2<F64>

pub const zero = vec(0.0, 0.0)

pub fn vec(x: F64, y: F64) -> Vec { vectors.vec2(x, y) }

// The vector of length 1 at this angle, in radians.
pub fn heading(angle: F64) -> Vec { vec(angle.cos(), angle.sin()) }

pub fn quarter_turn(v: Vec) -> Vec { vec(-v.y, v.x) }

pub fn distance(a: Vec, b: Vec) -> F64 { (a - b).length() }

pub fn at_most(v: Vec, longest: F64) -> Vec {
  length = v.length()
  if length > longest { v * (longest / length) } else { v }
}

// From 0 to 180.
pub fn degrees_between(a: Vec, b: Vec) -> F64 { a.cross(b).abs().atan2(a.dot(b)).to_degrees() }

expect at_most(vec(30.0, 40.0), 25.0) == vec(15.0, 20.0)
expect at_most(vec(3.0, 4.0), 25.0) == vec(3.0, 4.0)
expect degrees_between(vec(0.0, 2.0), vec(5.0, 5.0)).is_near(45.0, 1e-9)
expect degrees_between(vec(0.0, 2.0), vec(-5.0, -5.0)).is_near(135.0, 1e-9)
