// What a burr feels, besides its weight, while it's caught on something.
import ./burr { Burr, Push }
import ./cloth { Cloth, shoulder_x, wrist_x }
import ./plane { at_most, vec }
import ./strands { Strand }
import ./wool { Loop }

// The spines sink into the knit, so a burr rests lower than they reach.
const resting_height = 26.0

// If this were softer, a pressed burr would sink in, and shed its new catches as it sprang back.
const contact_stiffness = 9000.0
const deepest_dent = 12.0
const contact_drag = 22.0
const friction = 0.8
const fingertips_x = wrist_x + 220.0

// The nap of the wool soaks up the swinging of a burr that hangs in it.
const nap_drag = 7.0
const nap_spin_drag = 3000.0

const meshed_distance = 51.0
const mesh_spin_drag = 12_000.0

pub fn pull_on_strand(
  strand: Strand,
  burrs: [Burr],
  loops: [Loop],
  edit pushes: [Push],
  edit sleeve: Cloth,
) {
  pull = strand.pull()
  owner = strand.caught.hook.burr
  pushes[owner].add(pull, strand.tip - burrs[owner].position)
  match strand.caught.anchor {
    :wool(index) => sleeve.push(loops[index].spot, -pull)
    :spine(spine) => pushes[spine.burr].add(-pull, strand.root - burrs[spine.burr].position)
  }
}

pub fn rest_on_sleeve(body: Burr, edit push: Push, edit sleeve: Cloth) {
  push.force -= body.velocity * nap_drag
  push.torque -= body.spin * nap_spin_drag

  // A burr that overhangs either end rests on the shoulder or the mitten, which are about as thick.
  over_sleeve = vec(body.position.x.clamp(shoulder_x, wrist_x), body.position.y)
  bearing = sleeve.bearing(over_sleeve) else return
  if bearing.height >= resting_height { return }

  // A burr that was in front of the arm when its clump stuck is eased out, and not fired out.
  depth = if bearing.height > 0.0 { resting_height - bearing.height } else { 2.0 }

  // The mitten gives way gradually at its tip, or a burr would rattle there.
  support = ((fingertips_x - body.position.x) / burr.reach).clamp(0.0, 1.0)
  pressure = min(depth, deepest_dent) * contact_stiffness * support * support
  arm = bearing.normal * -bearing.height
  rubbing = body.velocity_at(arm) - sleeve.velocity(bearing.spot)
  force = bearing.normal * pressure - at_most(rubbing * contact_drag, pressure * friction)
  push.add(force, arm)
  sleeve.push(bearing.spot, -force)
}

// Two burrs' spines mesh only so far, and rub on each other while they do.
pub fn jostle(a: Int, b: Int, burrs: [Burr], edit pushes: [Push]) {
  gap = burrs[b].position - burrs[a].position
  if gap.length() >= 2.0 * burr.reach { return }
  arm = gap / 2.0
  pressure = (meshed_distance - gap.length()).clamp(0.0, deepest_dent) * contact_stiffness
  rubbing = burrs[a].velocity_at(arm) - burrs[b].velocity_at(-arm)
  force = gap.normalize_or_zero() * pressure + rubbing * contact_drag
  pushes[a].add(-force, arm)
  pushes[b].add(force, -arm)

  twist = (burrs[a].spin - burrs[b].spin) * mesh_spin_drag
  pushes[a].torque -= twist
  pushes[b].torque += twist
}
