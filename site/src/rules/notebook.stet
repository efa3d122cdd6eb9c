// Measurements of what it takes to get a burr off. They only watch the world, and never change it.
import ./burr { Burr }
import ./gesture { Move }
import ./plane { distance }
import ./strands { Strand }
import ./world { World }

// These make a burr about 2 cm across, and give it about the grip of a real one.
const load_per_newton = 25_000.0
pub const units_per_millimeter = 3.0

// The trace has the last four seconds of work, at 30 samples a second.
pub const trace_length = 120
const steps_per_sample = 16

// A burr has come off once it has stayed clear of the sleeve for this many steps, which is 0.15 s.
pub const steps_to_come_off = 72

// A burr that has turned this far since its last fresh catch, in radians, was rolled off.
const rolling_turn = 0.6

// So was one that has turned less, but by a radian for each time that it has moved this far.
const travel_per_radian = 50.0

pub table Style | title: Str {
  straight      | "Straight pull"
  rolled        | "Rolling peel"
}

pub data Removal { newtons: F64 = 0.0, millimeters: F64 = 0.0, hooks: Int = 0 }

// The greatest strain on the wool in a short time, and how many hooks let go in it.
pub data Sample { newtons: F64 = 0.0, releases: Int = 0 }

// How the clump that's in the hand is holding on to the wool.
type Hold { releases: Int, loops: Int = 0, newtons: F64 = 0.0, millimeters: F64 = 0.0 }

// The work on one burr since it last caught a loop.
type Attempt { burr: Int, first: Burr, loops: Int, so_far: Removal = Removal {} }

// A removal that isn't noted yet, since its burr may still take hold again.
type Pending { burr: Int, style: Style, removal: Removal, steps_clear: Int = 0 }
  claim 0 <= @steps_clear < steps_to_come_off

pub type Notebook {
  pub readonly trace: List<Sample> = [],
  pub readonly latest: Map<Style, Removal> = Map(),
  attempt: Attempt? = none,
  pending: List<Pending> = [],
  steps_traced: Int = 0,
}

pub fn Notebook.new() -> Notebook { Notebook {} }

// Call this after each step of the world, with the strands that slipped in it. `move` is the
// button's move that has the hand, and is none for a pointer.
pub fn Notebook.observe(edit self, scene: World, slipped: [Strand], move: Move?) {
  // A card changes only to a removal whose burr has now been clear for 72 steps.
  claim every style: Style {
    identical(@latest.get(style), old @latest.get(style)) or any waiting in old @pending {
      waiting.style == style
        and identical(@latest.get(style), some(waiting.removal))
        and waiting.steps_clear + 1 >= 72
        and scene.footing(waiting.burr) is none
    }
  }

  // That count starts at 0 with the burr in the hand, and goes on only while the burr is clear.
  claim every later in @pending {
    (later.steps_clear == 0 and scene.hand?.burr == later.burr) or any earlier in old @pending {
      identical(earlier, Pending { ..later, steps_clear: earlier.steps_clear })
        and later.steps_clear == earlier.steps_clear + 1
        and scene.footing(earlier.burr) is none
    }
  }

  // A removal that a button makes is bound for that button's own card, and Press has none.
  claim every waiting in @pending {
    if waiting.steps_clear == 0 and move is not none {
      (move == :pull and waiting.style == :straight) or (move == :roll and waiting.style == :rolled)
    }
  }

  @watch_pending(scene)
  @watch_hand(scene, slipped, move)
}

// Call this when the world is put back to where it was when the notes were `earlier`. The chart and
// the cards stay, and only the work that's in progress goes back.
pub fn Notebook.put_back(edit self, earlier: Notebook) {
  // Nothing that the move itself did is left waiting for a note.
  claim every waiting in @pending {
    any kept in earlier.pending { identical(kept, waiting) }
  }

  @attempt = earlier.attempt

  // A removal that has been noted since mustn't be noted again, over a later one.
  @pending = earlier.pending.filter(waiting => {
    @pending.any(now => now.burr == waiting.burr and now.removal == waiting.removal)
  })
}

// By now these burrs may have been let go, and the hand may have another.
fn Notebook.watch_pending(edit self, scene: World) {
  for waiting in replace(edit @pending, []) {
    if scene.footing(waiting.burr) is not none { continue }
    steps_clear = waiting.steps_clear + 1
    if steps_clear < steps_to_come_off {
      @pending.push(Pending { ..waiting, steps_clear })
    } else {
      @latest[waiting.style] = waiting.removal
    }
  }
}

fn Notebook.watch_hand(edit self, scene: World, slipped: [Strand], move: Move?) {
  id = scene.hand?.burr else {
    @attempt = none
    return
  }

  hold = hold_of(scene, id, slipped)
  fresh = Attempt { burr: id, first: scene.burrs[id], loops: hold.loops }
  var attempt = @attempt else fresh
  if attempt.burr != id or hold.loops > attempt.loops { attempt = fresh }
  if attempt.loops == 0 { return }

  @extend_trace(Sample { newtons: hold.newtons, releases: hold.releases })
  attempt.update(hold)
  @attempt = attempt

  // A burr that's torn from its clump holds no wool either, but hasn't come off any.
  if hold.loops == 0 and hold.releases > 0 { @finish(attempt, scene.burrs[id], move) }
}

fn hold_of(scene: World, id: Int, slipped: [Strand]) -> Hold {
  clump = scene.catches.clump_of(id)
  releases = slipped.count(it => it.caught.is_in_wool() and clump.has(it.caught.hook.burr))
  var hold = Hold { releases }
  for strand in scene.strands() {
    :wool(index) = strand.caught.anchor else continue
    if not clump.has(strand.caught.hook.burr) { continue }
    hold.loops += 1
    hold.newtons += strand.load / load_per_newton
    lift = scene.sleeve.lift(scene.loops[index].spot)
    hold.millimeters = max(hold.millimeters, lift / units_per_millimeter)
  }

  hold
}

fn Attempt.update(edit self, hold: Hold) {
  @so_far = Removal {
    newtons: max(@so_far.newtons, hold.newtons),
    millimeters: max(@so_far.millimeters, hold.millimeters),
    hooks: @so_far.hooks + hold.releases,
  }

  @loops = hold.loops
}

fn Notebook.extend_trace(edit self, reading: Sample) {
  if @steps_traced % steps_per_sample == 0 { @add_sample() }
  @steps_traced += 1
  edit sample = @trace[@trace.size - 1]
  sample.newtons = max(sample.newtons, reading.newtons)
  sample.releases += reading.releases
}

fn Notebook.add_sample(edit self) {
  @trace.push(Sample {})
  if @trace.size > trace_length { _ = @trace.remove(0) }
}

fn Notebook.finish(edit self, attempt: Attempt, body: Burr, move: Move?) {
  // A flat stretch of the trace sets this removal apart from the next.
  for _ in 0..4 { @add_sample() }

  // A burr that only brushed the nap on its way past isn't worth a note.
  if attempt.so_far.hooks < 2 { return }

  // In a clump, a button's burr may turn any way, so only a pointer's is judged by how it moved.
  style = match move {
    some(:pull) => Style.straight
    some(:roll) => Style.rolled
    some(:press) => return
    none => style_of(attempt.first, body)
  }

  @pending.push(Pending { burr: attempt.burr, style, removal: attempt.so_far })
}

fn style_of(first: Burr, last: Burr) -> Style {
  least_turn = min(distance(first.position, last.position) / travel_per_radian, rolling_turn)
  if (last.angle - first.angle).abs() > least_turn { :rolled } else { :straight }
}
