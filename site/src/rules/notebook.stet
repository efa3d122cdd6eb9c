// The chart and the cards, which measure what it takes to get a burr off. The notebook only watches
// the world, and never changes it.
import ./attempts { Attempts, Removal }
import ./clearance { Clearance }
import ./control { Control }
import ./hold { Hold, hold_in_hand }
import ./strands { Strand }
import ./stroke { Stroke, Style }
import ./trace { Trace }
import ./world { World }

// A removal that isn't noted yet, since its burr may still take hold again.
type Pending { burr: Int, style: Style, removal: Removal, clearance: Clearance }
  claim @clearance is :clear(steps) and 0 <= steps < 72

pub type Notebook {
  pub readonly trace: Trace = Trace(),
  // What each card shows.
  pub readonly latest: Map<Style, Removal> = Map(),
  // This is none unless the hand had a hold on the wool in the latest step.
  stroke: Stroke? = none,
  attempts: Attempts = Attempts(),
  pending: List<Pending> = [],
}

pub fn Notebook.new() -> Notebook { Notebook {} }

// Call this after each step of the world, with the strands that slipped in it.
pub fn Notebook.observe(edit self, scene: World, slipped: [Strand], control: Control) {
  // A card changes only to a removal whose burr has now been clear for 72 steps.
  claim every style: Style {
    identical(@latest.get(style), old @latest.get(style)) or any waiting in old @pending {
      waiting.style == style
        and identical(@latest.get(style), some(waiting.removal))
        and waiting.clearance == :clear(71)
        and not scene.stuck_burrs().has(waiting.burr)
    }
  }

  // That count starts at 0 with a burr that has been taken, and goes on only while it's clear.
  claim every later in @pending {
    (later.clearance == :clear(0) and @attempts.taken.has(later.burr))
      or any earlier in old @pending {
        identical(earlier, Pending { ..later, clearance: earlier.clearance })
          and earlier.clearance is :clear(steps)
          and later.clearance is :clear(more)
          and more == steps + 1
          and not scene.stuck_burrs().has(earlier.burr)
      }
  }

  // A burr only comes to count as taken while it's in the hand.
  claim every id: Int {
    if @attempts.taken.has(id) { (old @attempts.taken).has(id) or scene.hand?.burr == id }
  }

  // A removal that a button makes is bound for that button's own card, and Press has none.
  claim every waiting in @pending {
    if waiting.clearance == :clear(0) and control is :performing(motion) {
      (motion.move == :pull and waiting.style == :straight)
        or (motion.move == :roll and waiting.style == :rolled)
    }
  }

  // In a step, hooks catch before any slips, so the rest of this one belongs to the fresh count.
  @restart_where_caught(scene)

  // The hand comes next, since a clump's first stroke opens the count that its freed hooks go in.
  if hold_in_hand(scene, slipped) is some(hold) {
    @trace.extend(hold)
    stroke = @follow_stroke(scene, hold.burr, control)
    @count_stroke(hold, stroke, control)
  } else {
    @stroke = none
  }

  if @attempts.is_empty() and @pending.is_empty() { return }
  @attempts.count_freed(scene, slipped)

  // A new removal comes last, so that it has its last hook, and its wait begins with the next step.
  stuck = scene.stuck_burrs()
  @fill_cards(stuck)
  for id in @attempts.watch_clearances(stuck) { @add_pending(id, scene, slipped, control) }
}

// A loop that's caught starts the count and the stroke afresh, for the whole clump.
fn Notebook.restart_where_caught(edit self, scene: World) {
  catchers = scene.just_caught.filter(caught => caught.is_in_wool()).map(caught => caught.hook.burr)
  if catchers.is_empty() { return }
  clumps = scene.catches.joined_to(catchers)
  @attempts.restart(clumps)
  if @stroke is some(begun) and clumps.has(begun.burr) { @stroke = none }
}

fn Notebook.follow_stroke(edit self, scene: World, id: Int, control: Control) -> Stroke {
  last = scene.burrs[id]
  first = if @stroke is some(begun) and begun.burr == id { begun.first } else { last }
  stroke = Stroke { burr: id, first, last, button: control.button() }
  @stroke = stroke
  stroke
}

// A tap does no work, and a Press ends the count.
fn Notebook.count_stroke(edit self, hold: Hold, stroke: Stroke, control: Control) {
  if control.button() == :press {
    @attempts.end(hold.clump)
  } else if not control.is_tap() {
    @attempts.add_work(hold, stroke)
  }
}

// By now these burrs may have been let go, and the hand may have another.
fn Notebook.fill_cards(edit self, stuck: [Int]) {
  for waiting in replace(edit @pending, []) {
    var clearance = waiting.clearance
    clearance.observe(waiting.burr, stuck)
    match clearance {
      :stuck => {}
      :clear(_) => @pending.push(Pending { ..waiting, clearance })
      :off => @latest[waiting.style] = waiting.removal
    }
  }
}

// A burr that only came along with another isn't noted.
fn Notebook.add_pending(edit self, id: Int, scene: World, slipped: [Strand], control: Control) {
  stroke = @attempts.taken.get(id) else return
  style = stroke.card(control) else return
  removal = @attempts.removal_to_note(id, scene, slipped) else return
  @pending.push(Pending { burr: id, style, removal, clearance: :clear(0) })
}

// Call this when the world is put back to where it was when the notes were `earlier`. The chart and
// the cards stay, and only the work that's in progress goes back.
pub fn Notebook.put_back(edit self, earlier: Notebook) {
  // Nothing that the move itself did is left waiting for a note.
  claim every waiting in @pending {
    any kept in earlier.pending { identical(kept, waiting) }
  }

  @stroke = earlier.stroke
  @attempts = earlier.attempts

  // A removal that has been noted since mustn't be noted again, over a later one.
  @pending = earlier.pending.filter(waiting => {
    @pending.any(now => now.burr == waiting.burr and now.removal == waiting.removal)
  })
}
