// The count behind a card's figures: all the work on each burr and its clump since the count last
// began afresh, in any number of strokes.
import ./catches { Catch }
import ./clearance { Clearance }
import ./hold { Hold, releases_by }
import ./strands { Strand }
import ./stroke { Stroke }
import ./world { World }

pub data Removal { newtons: F64 = 0.0, millimeters: F64 = 0.0, hooks: Int = 0 }

type Attempt {
  freed: Set<Catch> = Set(),
  newtons: F64 = 0.0,
  millimeters: F64 = 0.0,
  clearance: Clearance = :stuck,
}

pub type Attempts {
  // A burr has one from its clump's first stroke, so what it sheds as it lands isn't counted.
  by_burr: Map<Int, Attempt> = Map(),
  // Those burrs that have been in the hand themselves, each with its clump's latest stroke.
  pub readonly taken: Map<Int, Stroke> = Map(),
}

pub fn Attempts.new() -> Attempts { Attempts {} }

pub fn Attempts.is_empty(self) -> Bool { @by_burr.size == 0 }

// These burrs' counts go back to nothing, and run on from there.
pub fn Attempts.restart(edit self, burrs: [Int]) {
  for id in burrs {
    if @by_burr.has(id) { @by_burr[id] = Attempt {} }
  }

  @taken.retain((id, _) => not burrs.has(id))
}

// These burrs have no count until their next stroke.
pub fn Attempts.end(edit self, burrs: [Int]) {
  for id in burrs { _ = @by_burr.swap_remove(id) }
  @taken.retain((id, _) => not burrs.has(id))
}

// Adds one step of a stroke to the count of each burr in its clump.
pub fn Attempts.add_work(edit self, hold: Hold, stroke: Stroke) {
  for member in hold.clump {
    edit attempt = @by_burr.get_or_insert(member, Attempt {})
    attempt.newtons = max(attempt.newtons, hold.newtons)
    attempt.millimeters = max(attempt.millimeters, hold.millimeters)
  }

  for id, edit latest in @taken {
    if hold.clump.has(id) { latest = stroke }
  }

  @taken[hold.burr] = stroke
}

// A hook counts whether or not its clump is in the hand.
pub fn Attempts.count_freed(edit self, scene: World, slipped: [Strand]) {
  for strand in slipped {
    if not strand.caught.is_in_wool() { continue }
    for member in scene.catches.clump_of(strand.caught.hook.burr) {
      if edit @by_burr.get(member) is some(attempt) { attempt.freed.add(strand.caught) }
    }
  }
}

// An attempt lasts until its burr has really come off. Returns the burrs that have just come clear.
pub fn Attempts.watch_clearances(edit self, stuck: [Int]) -> List<Int> {
  var just_clear = List<Int>()
  for id, edit attempt in @by_burr {
    attempt.clearance.observe(id, stuck)
    if attempt.clearance == :clear(0) { just_clear.push(id) }
  }

  @by_burr.retain((_, attempt) => attempt.clearance != :off)
  @taken.retain((id, _) => @by_burr.has(id))
  just_clear
}

// The figures for a burr that has just come clear, if they're worth a note. They aren't if it only
// brushed the nap on its way past, or only hung from a clump that's still in the wool.
pub fn Attempts.removal_to_note(self, id: Int, scene: World, slipped: [Strand]) -> Removal? {
  clump = scene.catches.clump_of(id)
  removal = removal_of(clump.filter_map(member => @by_burr.get(member)))
  own_loops = @by_burr[id].freed.count(caught => caught.hook.burr == id)
  left_the_wool = releases_by(clump, slipped) > 0
  if own_loops >= 2 or (left_the_wool and removal.hooks >= 2) { removal } else { none }
}

// Burrs that come off together may have been worked on apart, or together, or both.
fn removal_of(attempts: [Attempt]) -> Removal {
  var removal = Removal {}, freed = Set<Catch>()
  for attempt in attempts {
    removal.newtons = max(removal.newtons, attempt.newtons)
    removal.millimeters = max(removal.millimeters, attempt.millimeters)
    for caught in attempt.freed { freed.add(caught) }
  }

  Removal { ..removal, hooks: freed.size }
}
