// How hooks find things to catch. This only proposes catches, and Catches decides.
import random { Rng }
import ./burr { Burr, reach, spine_count }
import ./catches { Catch, Catches, Spine }
import ./cloth { Cloth }
import ./plane { distance }
import ./wool { Loop }

// A burr that's any deeper than this isn't on the sleeve's edge, but passing in front of it.
const deepest = 10.0
const highest = reach + 26.0

// Hooks slide into loops only on their way into the wool, and the harder the more often.
pub fn snag_wool(
  edit catches: Catches,
  id: Int,
  body: Burr,
  loops: [Loop],
  sleeve: Cloth,
  edit rng: Rng,
) {
  bearing = sleeve.bearing(body.position) else return
  if not (deepest < bearing.height < highest) { return }
  speed = -body.velocity.dot(bearing.normal)
  is_landing = speed > 0.0 and catches.loops_held_by(id) == 0
  chance = if is_landing { 1.0 } else { max(speed - 40.0, 0.0) / 6000.0 }
  if chance <= 0.0 { return }

  for index in 0..spine_count {
    if not rng.chance(chance) { continue }
    tip = body.tip(index)
    under_tip = sleeve.bearing(tip) else continue
    near = wool.loop_near(under_tip.spot, edit rng)
    if distance(tip, loops[near].root(sleeve)) < loops[near].length() {
      _ = catches.add(Catch { hook: Spine { burr: id, index }, anchor: :wool(near) })
    }
  }
}
