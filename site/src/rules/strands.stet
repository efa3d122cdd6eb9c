// A strand is a catch as it stands in space. The same strands pull on the burrs and are drawn.
import ./burr { Burr }
import ./catches { Catch }
import ./cloth { Cloth }
import ./grip
import ./meaning
import ./plane { Vec, degrees_between, distance }
import ./wool { Loop }

// How far a hook can be from the spine that it holds before they pull on each other.
pub const tangle_slack = 11.0

const wool_stiffness = 250.0
const spine_stiffness = 900.0

pub data Strand { caught: Catch, tip: Vec, root: Vec, load: F64, angle: F64 } where not (load < 0.0)

// A strand's load and angle come from its own two ends, and from no other strand.
pub fn measure(caught: Catch, burrs: [Burr], loops: [Loop], sleeve: Cloth) -> Strand {
  claim result.caught == caught
  claim identical(result.tip, meaning.hook_place(caught, burrs))
  claim identical(result.root, meaning.anchor_place(caught, burrs, loops, sleeve))
  claim identical(result.load, meaning.load_on(caught, burrs, loops, sleeve))
  claim identical(result.angle, meaning.angle_of(caught, burrs, loops, sleeve))

  (root, slack, stiffness) = match caught.anchor {
    :wool(index) => (loops[index].root(sleeve), loops[index].length(), wool_stiffness)
    :spine(spine) => (burrs[spine.burr].waist(spine.index), tangle_slack, spine_stiffness)
  }

  owner = burrs[caught.hook.burr]
  shank = owner.shank(caught.hook.index)
  tip = owner.position + shank
  load = max(distance(tip, root) - slack, 0.0) * stiffness
  Strand { caught, tip, root, load, angle: degrees_between(shank, root - tip) }
}

pub fn Strand.holds(self) -> Bool { grip.holds(@load, @angle) }

// This goes from 0 when the strand is slack to 1 when its hook is about to let go.
pub fn Strand.strain(self) -> F64 { min(@load / grip.strength(@angle), 1.0) }

// The force on the hook. The anchor feels the opposite.
pub fn Strand.pull(self) -> Vec { (@root - @tip).normalize_or_zero() * @load }
