// What the words in the rules mean. Claims use these definitions, and the program never does, so
// that one slip can't change both the code and what's claimed of it. Don't merge the two.
import ./burr { Burr }
import ./catches { Catch }
import ./cloth { Cloth }
import ./grip
import ./plane { Vec, degrees_between, distance }
import ./score { Score }
import ./stalks { Stalk }
import ./walk { Walk }
import ./wool { Loop }
import ./world { World }

// A catch belongs to the burr whose hook it is, and to the burr whose spine is hooked.
pub spec fn belongs_to(caught: Catch, id: Int) -> Bool {
  caught.hook.burr == id or (caught.anchor is :spine(spine) and spine.burr == id)
}

pub spec fn catches_of(all: [Catch], id: Int) -> [Catch] {
  all.filter(caught => belongs_to(caught, id))
}

pub spec fn is_uncaught(all: [Catch], id: Int) -> Bool {
  every caught in all { not belongs_to(caught, id) }
}

// One of the burr's own hooks is in a loop. Hanging from a burr that has one doesn't count.
pub spec fn holds_wool(all: [Catch], id: Int) -> Bool {
  any caught in all { caught.hook.burr == id and caught.anchor is :wool(_) }
}

// The hook is on a burr that has left its stalk, and holds one of the sleeve's loops or another
// such burr.
pub spec fn is_real(caught: Catch, stalks: [Stalk], loop_count: Int) -> Bool {
  is_bare(stalks, caught.hook.burr) and match caught.anchor {
    :wool(index) => 0 <= index < loop_count
    :spine(spine) => is_bare(stalks, spine.burr) and spine.burr != caught.hook.burr
  }
}

pub spec fn is_bare(stalks: [Stalk], id: Int) -> Bool {
  0 <= id < stalks.size and stalks[id] is :bare
}

pub spec fn hook_place(caught: Catch, burrs: [Burr]) -> Vec {
  burrs[caught.hook.burr].tip(caught.hook.index)
}

pub spec fn anchor_place(caught: Catch, burrs: [Burr], loops: [Loop], sleeve: Cloth) -> Vec {
  match caught.anchor {
    :wool(index) => loops[index].root(sleeve)
    :spine(spine) => burrs[spine.burr].waist(spine.index)
  }
}

// A hook's load grows with how far its own fiber is stretched. A spine is stiffer than wool.
pub spec fn load_on(caught: Catch, burrs: [Burr], loops: [Loop], sleeve: Cloth) -> F64 {
  span = distance(hook_place(caught, burrs), anchor_place(caught, burrs, loops, sleeve))
  match caught.anchor {
    :wool(index) => max(span - loops[index].length(), 0.0) * 250.0
    :spine(_) => max(span - 11.0, 0.0) * 900.0
  }
}

// A hook's angle is the one between its own shank and its own fiber, whatever that's tied to.
pub spec fn angle_of(caught: Catch, burrs: [Burr], loops: [Loop], sleeve: Cloth) -> F64 {
  fiber = anchor_place(caught, burrs, loops, sleeve) - hook_place(caught, burrs)
  degrees_between(burrs[caught.hook.burr].shank(caught.hook.index), fiber)
}

pub spec fn can_bear(caught: Catch, burrs: [Burr], loops: [Loop], sleeve: Cloth) -> Bool {
  grip.holds(load_on(caught, burrs, loops, sleeve), angle_of(caught, burrs, loops, sleeve))
}

pub spec fn is_below_the_world(body: Burr) -> Bool { body.position.y > 1100.0 }

pub spec fn is_on_a_lost_burr(caught: Catch, burrs: [Burr]) -> Bool {
  any id in 0..burrs.size { belongs_to(caught, id) and is_below_the_world(burrs[id]) }
}

// One step of 1/480 s in which nothing acts on a burr but its weight of 850. It gains speed
// straight down, goes where that speed takes it, and keeps its spin.
pub spec fn has_fallen(before: Burr, after: Burr) -> Bool {
  tick = 1.0 / 480.0
  is_same(after.velocity.x, before.velocity.x)
    and is_same(after.velocity.y, before.velocity.y + 850.0 * tick)
    and is_same(after.spin, before.spin)
    and is_same(after.position.x, before.position.x + after.velocity.x * tick)
    and is_same(after.position.y, before.position.y + after.velocity.y * tick)
    and is_same(after.angle, before.angle + after.spin * tick)
}

// No burr has moved, and none but this one has changed its speed or its spin.
pub spec fn only_speed_changed(before: [Burr], after: [Burr], flung: Int?) -> Bool {
  after.size == before.size and every id in 0..before.size {
    identical(after[id].position, before[id].position)
      and (flung == id or identical(after[id], before[id]))
  }
}

// Every burr, catch, loop and stalk, and the cloth, is the same. A burr that was in the hand has
// been let go, which may have slowed it.
pub spec fn is_as_it_was(before: World, after: World) -> Bool {
  identical(after.catches, before.catches)
    and identical(after.loops, before.loops)
    and identical(after.sleeve, before.sleeve)
    and identical(after.stalks, before.stalks)
    and only_speed_changed(before.burrs, after.burrs, before.hand?.burr)
}

// No hook is in the wool, so no burr is on the sleeve, by itself or through a clump.
pub spec fn is_clean(all: [Catch]) -> Bool {
  every caught in all { caught.anchor is not :wool(_) }
}

// It's the same walk, whose wool and picks haven't fallen, and which hasn't changed if it was over.
pub spec fn goes_on(before: Walk?, after: Walk?) -> Bool {
  earlier = before else return after is none
  later = after else return false
  later.hedge == earlier.hedge
    and not (later.drawn < earlier.drawn)
    and (later.drawn.is_nan() or not earlier.drawn.is_nan())
    and later.picks >= earlier.picks
    and (earlier.phase != :over or identical(later, earlier))
}

pub spec fn none_left_its_stalk(before: [Stalk], after: [Stalk]) -> Bool {
  every id in 0..after.size { is_bare(before, id) or not is_bare(after, id) }
}

// Wins go in this order, best first: most stars, then least wool, then fewest picks.
pub spec fn rank_of(win: Score) -> (Int, Int, Int) {
  (-win.stars(), win.spent.wool, win.spent.picks)
}

// Unlike `==`, this is also true of two NaNs.
spec fn is_same(a: F64, b: F64) -> Bool { a == b or (a.is_nan() and b.is_nan()) }
