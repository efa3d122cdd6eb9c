// A burr is a stiff ball of hooked spines.
import math { tau }
import ./meaning { has_fallen }
import ./plane { Vec, heading, quarter_turn, step_time, vec, world_height, zero }

pub const spine_count = 56
pub const core_radius = 17.0
pub const reach = 32.0
pub const gravity = vec(0.0, 850.0)

const inertia = 400.0

// The tips of the spines of a burr that hasn't turned. They're uneven, as a real burr's are.
pub const tips = List.filled_by(spine_count, index => uneven_tip(F64(index)))

fn uneven_tip(index: F64) -> Vec {
  angle = (index + 0.3 * (index * 7.3).sin()) * tau / F64(spine_count)
  heading(angle) * (reach - 5.0 * (index * 0.618).floor_mod(1.0))
}

pub data Burr { position: Vec, velocity: Vec = zero, angle: F64 = 0.0, spin: F64 = 0.0 }

// All that's pushing and twisting one burr, apart from gravity.
pub data Push { force: Vec = zero, torque: F64 = 0.0 }

// `arm` leads from the burr's center to the point that the force acts on.
pub fn Push.add(edit self, force: Vec, arm: Vec) {
  @force += force
  @torque += arm.cross(force)
}

// The vector from the center to the tip of a spine.
pub fn Burr.shank(self, index: Int) -> Vec {
  facing = heading(@angle)
  facing * tips[index].x + quarter_turn(facing) * tips[index].y
}

pub fn Burr.tip(self, index: Int) -> Vec { @position + @shank(index) }

// The spine that points most nearly at this point, give or take one.
pub fn Burr.spine_toward(self, point: Vec) -> Int {
  offset = point - @position
  turns = (offset.y.atan2(offset.x) - @angle) / tau
  (turns * F64(spine_count)).round().to_int_clamped().floor_mod(spine_count)
}

// The place on a spine where another burr's hook takes hold.
pub fn Burr.waist(self, index: Int) -> Vec { @position + @shank(index) * 0.62 }

pub fn Burr.velocity_at(self, arm: Vec) -> Vec { @velocity + quarter_turn(arm) * @spin }

pub fn Burr.is_lost(self) -> Bool { @position.y > world_height + 300.0 }

// The burr as it is one step later.
pub fn Burr.moved(self, push: Push) -> Burr {
  claim if identical(push, Push {}) { has_fallen(self, result) }

  velocity = @velocity + (gravity + push.force) * step_time
  spin = @spin + push.torque / inertia * step_time
  Burr {
    position: @position + velocity * step_time,
    velocity,
    angle: @angle + spin * step_time,
    spin,
  }
}
