// When a burr has come off. The cards and the walk both go by this.

// That's once it has stayed clear of the sleeve for this many steps, which is 0.15 s.
const steps_to_come_off = 72

// A burr is `clear(0)` in the step that frees its last hook, or its clump's.
pub type Clearance = stuck | clear(steps: Int) | off

// Call this after each step of the world, with all the burrs that are then on the sleeve.
pub fn Clearance.observe(edit self, burr: Int, stuck_burrs: [Int]) {
  self = if stuck_burrs.has(burr) {
    :stuck
  } else {
    match self {
      :stuck => :clear(0)
      :clear(steps) if steps + 1 < steps_to_come_off => :clear(steps + 1)
      :clear(_) | :off => :off
    }
  }
}
