// The record of which hook holds what. Nothing else in the program keeps a count of its own.

// One of a burr's spines, each of which ends in a hook.
pub data Spine { burr: Int, index: Int }

// What a hook can hold: a loop of the sleeve's wool, or a spine of another burr.
pub type Anchor = wool(Int) | spine(Spine)

pub data Catch { hook: Spine, anchor: Anchor }

pub fn Catch.is_in_wool(self) -> Bool { @anchor is :wool(_) }

// A catch between two burrs belongs to both of them.
pub fn Catch.involves(self, burr: Int) -> Bool {
  match @anchor {
    :wool(_) => @hook.burr == burr
    :spine(spine) => @hook.burr == burr or spine.burr == burr
  }
}

pub type Catches { pub readonly all: List<Catch> }
  // Each hook holds at most one thing, and nothing is held by two hooks.
  claim every later in 0..@all.size {
    every earlier in 0..later {
      @all[earlier].hook != @all[later].hook and @all[earlier].anchor != @all[later].anchor
    }
  }

pub fn Catches.new() -> Catches { Catches { all: [] } }

// Returns false if the hook or the anchor is already taken.
pub fn Catches.add(edit self, caught: Catch) -> Bool {
  claim result
    == every other in old @all { other.hook != caught.hook and other.anchor != caught.anchor }
  claim @all == if result { old @all + [caught] } else { old @all }

  if @all.any(other => other.hook == caught.hook or other.anchor == caught.anchor) { return false }
  @all.push(caught)
  true
}

// Lets go of these catches, and of no others.
pub fn Catches.release(edit self, slipped: [Catch]) {
  claim @all == (old @all).filter(caught => not slipped.has(caught))

  @all.retain(caught => not slipped.has(caught))
}

pub fn Catches.holds(self, burr: Int) -> Bool { @all.any(caught => caught.involves(burr)) }

pub fn Catches.loops_held_by(self, burr: Int) -> Int {
  @all.count(caught => caught.hook.burr == burr and caught.is_in_wool())
}

pub fn Catches.tangles_of(self, burr: Int) -> Int {
  @all.count(caught => caught.involves(burr) and not caught.is_in_wool())
}

pub fn Catches.clump_of(self, burr: Int) -> List<Int> { @joined_to([burr]) }

// These burrs, and all those that are joined to them, directly or through others.
pub fn Catches.joined_to(self, take burrs: List<Int>) -> List<Int> {
  claim result.size >= burrs.size

  var clump = burrs, visited = 0
  while visited < clump.size {
    member = clump[visited]
    visited += 1
    for caught in @all {
      :spine(spine) = caught.anchor else continue
      if not caught.involves(member) { continue }
      other = if spine.burr == member { caught.hook.burr } else { spine.burr }
      if not clump.has(other) { clump.push(other) }
    }
  }

  clump
}
