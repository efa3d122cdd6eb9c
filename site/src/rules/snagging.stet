// How hooks find things to catch. This only proposes catches, and Catches decides.
import random { Rng }
import ./burr { Burr, reach, spine_count }
import ./catches { Catch, Catches, Spine }
import ./cloth { Cloth }
import ./hand { Hand }
import ./plane { Vec, distance }
import ./strands
import ./wool { Loop }

// A burr that's any deeper than this isn't on the sleeve's edge, but passing in front of it.
const deepest = 10.0
const highest = reach + 26.0

// Likewise, of two burrs that are closer than this, one is passing in front of the other.
const closest = 42.0

// The chance that one hook has in one step. Hooks catch only while they're driven into something,
// by a press or by the burr's own speed, so a burr that's being peeled takes no fresh hold.
fn chance_of_catching(body: Burr, holder: Hand?, inward: Vec) -> F64 {
  match holder {
    some(fingers) => (fingers.pressure(body, inward) - 0.1) / 35.0
    none => (body.velocity.dot(inward) - 40.0) / 14_000.0
  }
}

pub fn snag_wool(
  edit catches: Catches,
  id: Int,
  body: Burr,
  holder: Hand?,
  loops: [Loop],
  sleeve: Cloth,
  edit rng: Rng,
) {
  claim every caught in old catches.all { catches.all.has(caught) }
  claim every caught in catches.all {
    (old catches.all).has(caught)
      or (caught.hook.burr == id and caught.anchor is :wool(index) and 0 <= index < loops.size)
  }

  bearing = sleeve.bearing(body.position) else return
  if not (deepest < bearing.height < highest) { return }
  is_landing = body.velocity.dot(bearing.normal) < 0.0 and catches.loops_held_by(id) == 0
  chance = if is_landing { 1.0 } else { chance_of_catching(body, holder, -bearing.normal) }
  if chance <= 0.0 { return }

  for index in 0..spine_count {
    if not rng.chance(chance) { continue }
    tip = body.tip(index)
    under_tip = sleeve.bearing(tip) else continue
    near = wool.loop_near(under_tip.spot, edit rng)
    if distance(tip, loops[near].root(sleeve)) < loops[near].length() {
      _ = catches.add(Catch { hook: Spine { burr: id, index }, anchor: :wool(near) })
    }
  }
}

// Lets the hooks of one burr catch on the spines of another.
pub fn snag_burr(
  edit catches: Catches,
  id: Int,
  other: Int,
  burrs: [Burr],
  holder: Hand?,
  edit rng: Rng,
) {
  claim every caught in old catches.all { catches.all.has(caught) }
  claim every caught in catches.all {
    (old catches.all).has(caught)
      or (caught.hook.burr == id and caught.anchor is :spine(spine) and spine.burr == other)
  }

  gap = burrs[other].position - burrs[id].position
  if not (closest < gap.length() < 2.0 * reach) { return }
  inward = gap.normalize_or_zero()
  approach = Burr { ..burrs[id], velocity: burrs[id].velocity - burrs[other].velocity }
  links = catches.all.count(caught => caught.involves(id) and caught.involves(other))
  is_landing = approach.velocity.dot(inward) > 0.0 and links < 3
  chance = if is_landing { 1.0 } else { chance_of_catching(approach, holder, inward) }
  if chance <= 0.0 { return }

  for index in 0..spine_count {
    if not rng.chance(chance) { continue }
    spine = Spine { burr: other, index: burrs[other].spine_toward(burrs[id].tip(index)) }
    if distance(burrs[id].tip(index), burrs[other].waist(spine.index)) < strands.tangle_slack {
      _ = catches.add(Catch { hook: Spine { burr: id, index }, anchor: :spine(spine) })
    }
  }
}
