// What the words in the rules mean. Claims use these definitions, and the program never does, so
// that one slip can't change both the code and what's claimed of it. Don't merge the two.
import ./burr { Burr }
import ./catches { Catch }

// A catch belongs to the burr whose hook it is, and to the burr whose spine is hooked.
pub spec fn belongs_to(caught: Catch, id: Int) -> Bool {
  caught.hook.burr == id or (caught.anchor is :spine(spine) and spine.burr == id)
}

pub spec fn catches_of(all: [Catch], id: Int) -> [Catch] {
  all.filter(caught => belongs_to(caught, id))
}

pub spec fn is_uncaught(all: [Catch], id: Int) -> Bool {
  every caught in all { not belongs_to(caught, id) }
}

// One step of 1/480 s in which nothing acts on a burr but its weight of 850. It gains speed
// straight down, goes where that speed takes it, and keeps its spin.
pub spec fn has_fallen(before: Burr, after: Burr) -> Bool {
  tick = 1.0 / 480.0
  is_same(after.velocity.x, before.velocity.x)
    and is_same(after.velocity.y, before.velocity.y + 850.0 * tick)
    and is_same(after.spin, before.spin)
    and is_same(after.position.x, before.position.x + after.velocity.x * tick)
    and is_same(after.position.y, before.position.y + after.velocity.y * tick)
    and is_same(after.angle, before.angle + after.spin * tick)
}

// Unlike `==`, this is also true of two NaNs.
spec fn is_same(a: F64, b: F64) -> Bool { a == b or (a.is_nan() and b.is_nan()) }
