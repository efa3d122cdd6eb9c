// The fingers that hold a burr. They follow a target, such as the pointer, and drag the burr after
// them on a spring. Moving along the sleeve rolls the burr, as it would under a real fingertip.
import ./burr { Burr, Push, gravity }
import ./cloth { Side }
import ./plane { Vec, at_most, step_time, zero }

const stiffness = 2200.0
const drag = 55.0
const twist_stiffness = 4_000_000.0
const twist_drag = 50_000.0

// This is a little less than the height that a burr rests at. Any more, and the burr would skid.
const rolling_radius = 23.0

// The fingers slow down while they're working against the wool, so that even a yank can be seen.
const free_speed = 2200.0
const working_speed = 330.0
const eagerness = 30.0

// How far the fingers can get from the burr limits how hard they can pull, press and twist.
const longest_lead = 90.0
const deepest_press = 16.0
const furthest_twist = 0.8

// `offset` leads from the target to the burr's center, so that a burr doesn't jump when it's taken.
pub type Hand {
  pub readonly burr: Int,
  pub readonly position: Vec,
  angle: F64,
  first_angle: F64,
  target: Vec,
  offset: Vec,
}

pub fn Hand.new(id: Int, body: Burr, target: Vec) -> Hand {
  Hand {
    burr: id,
    position: body.position,
    angle: body.angle,
    first_angle: body.angle,
    target,
    offset: body.position - target,
  }
}

// How far the burr has turned since it was taken, in radians.
pub fn Hand.turn(self, body: Burr) -> F64 { body.angle - @first_angle }

pub fn Hand.aim(edit self, target: Vec) { @target = target }

// `footing` is the side of the sleeve that the burr is stuck to, if it is.
pub fn Hand.follow(edit self, body: Burr, footing: Side?) {
  speed = if footing is none { free_speed } else { working_speed }
  stride = at_most((@target + @offset - @position) * eagerness, speed) * step_time
  var lead = at_most(@position + stride - body.position, longest_lead)
  if footing is some(side) {
    lead.y = max(lead.y * side.outward, -deepest_press) * side.outward
    turned = @angle - side.outward * roll(stride)
    @angle = turned.clamp(body.angle - furthest_twist, body.angle + furthest_twist)
  }

  @position = body.position + lead
}

// Nobody pulls perfectly straight, so a stride that's mostly up or down hardly rolls the burr.
fn roll(stride: Vec) -> F64 {
  sideways = stride.normalize_or_zero().x
  stride.x * min(2.0 * sideways * sideways, 1.0) / rolling_radius
}

// How hard the burr is being pushed in this direction, where 1 is a firm press.
pub fn Hand.pressure(self, body: Burr, direction: Vec) -> F64 {
  ((@position - body.position).dot(direction) / deepest_press).clamp(0.0, 1.0)
}

pub fn Hand.push(self, body: Burr) -> Push {
  Push {
    force: (@position - body.position) * stiffness - body.velocity * drag - gravity,
    torque: (@angle - body.angle) * twist_stiffness - body.spin * twist_drag,
  }
}
