// Measurements of what it takes to get a burr off. They only watch the world, and never change it.
import ./catches { Catch }
import ./clearance { Clearance }
import ./control { Control }
import ./hold { hold_in_hand, releases_by }
import ./strands { Strand }
import ./stroke { Stroke, Style }
import ./trace { Trace }
import ./world { World }

pub data Removal { newtons: F64 = 0.0, millimeters: F64 = 0.0, hooks: Int = 0 }

// The work on a burr and its clump since the count last began afresh, in any number of strokes.
type Attempt {
  freed: Set<Catch> = Set(),
  newtons: F64 = 0.0,
  millimeters: F64 = 0.0,
  // The clump's latest stroke. It's none until this burr itself has been taken.
  stroke: Stroke? = none,
  clearance: Clearance = :stuck,
}

// A removal that isn't noted yet, since its burr may still take hold again.
type Pending { burr: Int, style: Style, removal: Removal, clearance: Clearance }
  claim @clearance is :clear(steps) and 0 <= steps < 72

pub type Notebook {
  pub readonly trace: Trace = Trace(),
  pub readonly latest: Map<Style, Removal> = Map(),
  stroke: Stroke? = none,
  // A burr has one from its clump's first stroke, so what it sheds as it lands isn't counted.
  attempts: Map<Int, Attempt> = Map(),
  pending: List<Pending> = [],
}

pub fn Notebook.new() -> Notebook { Notebook {} }

// Call this after each step of the world, with the strands that slipped in it.
pub fn Notebook.observe(edit self, scene: World, slipped: [Strand], control: Control) {
  // A card changes only to a removal whose burr has now been clear for 72 steps.
  claim every style: Style {
    identical(@latest.get(style), old @latest.get(style)) or any waiting in old @pending {
      waiting.style == style
        and identical(@latest.get(style), some(waiting.removal))
        and waiting.clearance == :clear(71)
        and not scene.stuck_burrs().has(waiting.burr)
    }
  }

  // That count starts at 0 with a burr that has been taken, and goes on only while it's clear.
  claim every later in @pending {
    (later.clearance == :clear(0) and was_taken(@attempts, later.burr))
      or any earlier in old @pending {
        identical(earlier, Pending { ..later, clearance: earlier.clearance })
          and earlier.clearance is :clear(steps)
          and later.clearance is :clear(more)
          and more == steps + 1
          and not scene.stuck_burrs().has(earlier.burr)
      }
  }

  // A burr only comes to count as taken while it's in the hand.
  claim every id: Int {
    if was_taken(@attempts, id) { was_taken(old @attempts, id) or scene.hand?.burr == id }
  }

  // A removal that a button makes is bound for that button's own card, and Press has none.
  claim every waiting in @pending {
    if waiting.clearance == :clear(0) and control is :performing(motion) {
      (motion.move == :pull and waiting.style == :straight)
        or (motion.move == :roll and waiting.style == :rolled)
    }
  }

  @watch_catches(scene)
  @watch_hand(scene, slipped, control)
  @count_freed(scene, slipped)
  if @attempts.size == 0 and @pending.is_empty() { return }
  stuck = scene.stuck_burrs()
  @watch_pending(stuck)
  @watch_footings(stuck)
  @note_removals(scene, slipped, control)
}

spec fn was_taken(attempts: Map<Int, Attempt>, id: Int) -> Bool {
  attempts.get(id) is some(attempt) and attempt.stroke is not none
}

// Call this when the world is put back to where it was when the notes were `earlier`. The chart and
// the cards stay, and only the work that's in progress goes back.
pub fn Notebook.put_back(edit self, earlier: Notebook) {
  // Nothing that the move itself did is left waiting for a note.
  claim every waiting in @pending {
    any kept in earlier.pending { identical(kept, waiting) }
  }

  @stroke = earlier.stroke
  @attempts = earlier.attempts

  // A removal that has been noted since mustn't be noted again, over a later one.
  @pending = earlier.pending.filter(waiting => {
    @pending.any(now => now.burr == waiting.burr and now.removal == waiting.removal)
  })
}

// By now these burrs may have been let go, and the hand may have another.
fn Notebook.watch_pending(edit self, stuck: [Int]) {
  for waiting in replace(edit @pending, []) {
    var clearance = waiting.clearance
    clearance.observe(waiting.burr, stuck)
    match clearance {
      :stuck => {}
      :clear(_) => @pending.push(Pending { ..waiting, clearance })
      :off => @latest[waiting.style] = waiting.removal
    }
  }
}

// A loop that's caught starts the count afresh for the whole clump.
fn Notebook.watch_catches(edit self, scene: World) {
  claim every id: Int {
    if was_taken(@attempts, id) { was_taken(old @attempts, id) }
  }

  for caught in scene.just_caught {
    if not caught.is_in_wool() { continue }
    for member in scene.catches.clump_of(caught.hook.burr) {
      if @attempts.has(member) { @attempts[member] = Attempt {} }
      if @stroke?.burr == member { @stroke = none }
    }
  }
}

fn Notebook.watch_hand(edit self, scene: World, slipped: [Strand], control: Control) {
  claim every other: Int {
    if was_taken(@attempts, other) { was_taken(old @attempts, other) or scene.hand?.burr == other }
  }

  earlier = @stroke.take()
  hold = hold_in_hand(scene, slipped) else return
  id = hold.burr
  first = if earlier is some(begun) and begun.burr == id { begun.first } else { scene.burrs[id] }
  stroke = Stroke { burr: id, first, last: scene.burrs[id], button: control.button() }
  @stroke = stroke
  @trace.extend(hold)
  if control.is_tap() { return }
  for member in hold.clump {
    if control.button() == :press {
      _ = @attempts.swap_remove(member)
      continue
    }

    edit attempt = @attempts.get_or_insert(member, Attempt {})
    attempt.newtons = max(attempt.newtons, hold.newtons)
    attempt.millimeters = max(attempt.millimeters, hold.millimeters)
    if member == id or attempt.stroke is not none { attempt.stroke = stroke }
  }
}

// A hook counts whether or not its clump is in the hand.
fn Notebook.count_freed(edit self, scene: World, slipped: [Strand]) {
  claim every id: Int {
    if was_taken(@attempts, id) { was_taken(old @attempts, id) }
  }

  for strand in slipped {
    if not strand.caught.is_in_wool() { continue }
    for member in scene.catches.clump_of(strand.caught.hook.burr) {
      if edit @attempts.get(member) is some(attempt) { attempt.freed.add(strand.caught) }
    }
  }
}

// An attempt lasts until its burr has really come off.
fn Notebook.watch_footings(edit self, stuck: [Int]) {
  claim every id: Int {
    if was_taken(@attempts, id) { was_taken(old @attempts, id) }
  }

  for id, edit attempt in @attempts { attempt.clearance.observe(id, stuck) }
  @attempts.retain((_, attempt) => attempt.clearance != :off)
}

fn Notebook.note_removals(edit self, scene: World, slipped: [Strand], control: Control) {
  for id, attempt in @attempts {
    if attempt.clearance != :clear(0) { continue }
    style = attempt.stroke?.card(control) else continue
    clump = scene.catches.clump_of(id)
    removal = removal_of(clump.filter_map(member => @attempts.get(member)))

    // One that only brushed the nap on its way past isn't worth a note, and nor is one that only
    // hung from others, unless its clump came out of the wool with it.
    own_loops = attempt.freed.count(caught => caught.hook.burr == id)
    left_the_wool = releases_by(clump, slipped) > 0
    if own_loops >= 2 or (left_the_wool and removal.hooks >= 2) {
      @pending.push(Pending { burr: id, style, removal, clearance: attempt.clearance })
    }
  }
}

// Burrs that come off together may have been worked on apart, or together, or both.
fn removal_of(attempts: [Attempt]) -> Removal {
  var removal = Removal {}, freed = Set<Catch>()
  for attempt in attempts {
    removal.newtons = max(removal.newtons, attempt.newtons)
    removal.millimeters = max(removal.millimeters, attempt.millimeters)
    for caught in attempt.freed { freed.add(caught) }
  }

  Removal { ..removal, hooks: freed.size }
}
