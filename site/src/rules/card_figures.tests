// The force, the lift and the hooks that a card shows.
import random { Rng }
import ./attempts { Removal }
import ./catches { Catches }
import ./gesture { Move }
import ./helpers {
  after_throws, at_the_start, finger, greatest_lift, make, place_of, pressed, tap, touch,
}
import ./plane { step_time, vec }
import ./play { Play }
import ./stroke { Style }

test "a removal is noted under its own style, with its peak strain, its lift and its hooks" {
  (move, style) = each((Move.pull, Style.straight), (Move.roll, Style.rolled))
  var sitting = pressed(each(0..4))
  hooks = sitting.tally().catches
  releases_before = sitting.notes.trace.samples.sum(sample => sample.releases)
  var peak_load = 0.0, peak_lift = 0.0
  sitting.perform(move)
  while sitting.tally().catches > 0 {
    sitting.advance(step_time)
    peak_load = max(peak_load, sitting.held_strands().sum(strand => strand.load))
    peak_lift = max(peak_lift, greatest_lift(sitting.scene.sleeve))
  }

  sitting.advance(2.0)
  expect sitting.notes.latest.keys() == [style]
  removal = sitting.notes.latest[style]
  expect removal.hooks == hooks
  expect removal.newtons.is_near(peak_load / 25_000.0, 1e-9)
  expect sitting.notes.trace.samples.sum(sample => sample.releases) == releases_before + hooks
  expect sitting.notes.trace.samples.any(sample => sample.newtons == removal.newtons)
  match style {
    :straight => expect removal.millimeters.is_near(peak_lift / 3.0, 1.0)
    :rolled => expect removal.millimeters < 4.0
  }
}

test "a button that finishes another's work fills only its own card, with the figures of both" {
  var sitting = pressed(1)
  make(edit sitting, :roll, 0.7)
  sitting.empty_hand()
  sitting.advance(1.0)
  expect 0 < sitting.tally().catches < 19
  make(edit sitting, :pull, 3.0)
  expect sitting.notes.latest.keys() == [Style.straight]
  expect sitting.notes.latest[:straight].hooks == 19
}

test "a straight pull on a burr nearby adds nothing to a peel's figures" {
  var sitting = after_throws(1, 1)
  expect sitting.scene.catches.clump_of(6) == [6] and sitting.chosen == 2
  loops = sitting.scene.catches.loops_held_by(6)
  make_with(edit sitting, 6, :roll, 0.3)
  expect 0 < sitting.scene.catches.loops_held_by(6) < loops
  make_with(edit sitting, 2, :pull, 3.0)
  make_with(edit sitting, 6, :roll, 3.0)
  (peel, pull) = (sitting.notes.latest[:rolled], sitting.notes.latest[:straight])
  expect peel.hooks == loops and peel.newtons < 0.3
  expect peel.millimeters < 3.0 and pull.millimeters > 10.0
}

// Taps the burr, and makes the move for this long at most.
fn make_with(edit sitting: Play, id: Int, move: Move, seconds: F64) {
  tap(edit sitting, place_of(sitting, id))
  make(edit sitting, move, seconds)
  sitting.empty_hand()
}

// The rest are checked against a ledger that's kept from outside the notebook.
type Doing = resting | tapping | pressing | working

// One burr's count. It doesn't add up the burr's own hooks as they go: one that comes off must have
// freed just the `loops` that it held when the count began. `others` is what its clump has lost.
data Account {
  loops: Int,
  others: Int = 0,
  newtons: F64 = 0.0,
  strokes: Set<Int> = Set(),
  was_taken: Bool = false,
  // These four are about the step in which it last came clear.
  steps_clear: Int = -1,
  was_torn: Bool = false,
  was_alone: Bool = false,
  was_in_a_press: Bool = false,
}

// Whether a card must be filled once this burr has come off.
fn Account.earns_a_note(self) -> Bool {
  @was_taken and not @was_in_a_press and (@loops >= 2 or (not @was_torn and @loops + @others >= 2))
}

// Burrs that come off with it may bring earlier work of their own.
fn Account.matches(self, card: Removal) -> Bool {
  if @was_alone {
    card.hooks == @loops + @others and card.newtons.is_near(@newtons, 1e-9)
  } else {
    card.hooks >= @loops + @others and card.newtons > @newtons - 1e-9
  }
}

// `closed` has the accounts of the burrs that were taken, and have come off.
type Ledger { open: Map<Int, Account> = Map(), turn: Int = 0, closed: List<Account> = [] }

// Taps a burr, or works at it for a while that's often too short to get it off, and then waits.
fn Ledger.take_turn(edit self, edit sitting: Play, edit rng: Rng) {
  id = rng.choice(sitting.scene.stuck_burrs()) else return
  start = place_of(sitting, id)
  outward = if start.y < 400.0 { -1.0 } else { 1.0 }
  @turn += 1
  touch(edit sitting, start)
  match rng.below(8) {
    0 => @run(edit sitting, :tapping, rng.below(200))
    1..=3 => {
      sitting.pointer_up(finger)
      move = Move.all[rng.below(3)]
      sitting.perform(move)
      @run(edit sitting, if move == :press { :pressing } else { :working }, 100 + rng.below(600))
      sitting.empty_hand()
    }
    else => {
      across = rng.choice([-1.0, 0.0, 1.0]) else panic("there are three ways")
      stroke = if across == 0.0 { vec(0.0, 3.0 * outward) } else { vec(across, 0.15 * outward) }
      sitting.pointer_move(finger, start + stroke * (17.0 + 25.0 * rng.float()))
      @run(edit sitting, :working, 50 + rng.below(200))
    }
  }

  sitting.pointer_up(finger)
  @run(edit sitting, :resting, rng.below(300))
}

fn Ledger.run(edit self, edit sitting: Play, doing: Doing, steps: Int) {
  for _ in 0..steps {
    (before, cards) = (copy sitting.scene.catches, copy sitting.notes.latest)
    sitting.advance(step_time)
    @record(before, sitting, doing)
    @check(cards, sitting.notes.latest)
  }
}

fn Ledger.record(edit self, before: Catches, sitting: Play, doing: Doing) {
  scene = sitting.scene
  fresh = scene.catches.all.filter(it => it.is_in_wool() and not before.all.has(it))
  gone = before.all.filter(it => it.is_in_wool() and not scene.catches.all.has(it))
  for id in scene.ids() {
    clump = scene.catches.clump_of(id)
    loops = before.loops_held_by(id) + fresh.count(it => it.hook.burr == id)
    is_held = scene.hand?.burr is some(held) and clump.has(held)
    if @open.has(id) and fresh.any(it => clump.has(it.hook.burr)) { @open[id] = Account { loops } }
    if is_held and doing == :pressing { _ = @open.swap_remove(id) }
    if is_held and doing == :working and (loops > 0 or scene.footing(id) is not none) {
      wool = scene.strands().filter(it => it.caught.is_in_wool() and clump.has(it.caught.hook.burr))
      edit account = @open.get_or_insert(id, Account { loops })
      account.newtons = max(account.newtons, wool.sum(it => it.load) / 25_000.0)
      account.strokes.add(@turn)
      if scene.hand?.burr == id { account.was_taken = true }
    }

    if edit @open.get(id) is some(account) {
      lost = gone.filter(it => clump.has(it.hook.burr))
      account.others += lost.count(it => it.hook.burr != id)
      account.steps_clear = if scene.footing(id) is none { account.steps_clear + 1 } else { -1 }
      if account.steps_clear == 0 {
        account.was_torn = lost.is_empty()
        account.was_alone = clump.size == 1
        account.was_in_a_press = doing == :pressing and scene.hand is not none
      }
    }
  }
}

// The cards change just when a burr that earns a note comes off, and then show its figures. If two
// come off in one step, a card can show only one of them.
fn Ledger.check(edit self, before: Map<Style, Removal>, cards: Map<Style, Removal>) {
  off = @open.values().filter(account => account.steps_clear == 72 and account.was_taken)
  @open.retain((_, account) => account.steps_clear < 72)
  due = off.filter(account => account.earns_a_note())
  if due.is_empty() {
    expect cards == before
  } else {
    expect due.any(account => cards.any((_, card) => account.matches(card)))
  }

  @closed.extend(off)
}

test "however a lone burr is worked off, its card has each loop that it held, and the peak force" {
  set_time_limit(240s)
  var closed = List<Account>()
  for seed in 0..20 {
    var sitting = after_throws(seed, 0), rng = random.new(seed), ledger = Ledger {}
    for _ in 0..16 { ledger.take_turn(edit sitting, edit rng) }
    closed.extend(ledger.closed)
  }

  expect closed.count(account => account.strokes.size > 1) >= 10
}

test "among clumps, a burr that frees two loops is noted whatever held it last, and a hanger isn't" {
  set_time_limit(240s)
  var closed = List<Account>()

  // In seed 110 a Press knocks another clump off, and in 309 two burrs part as they come clear.
  for seed in List.filled_by(32, seed => seed) + [110, 309] {
    var sitting = if seed < 4 { at_the_start(:thicket) } else { after_throws(seed, 11) }
    var rng = random.new(seed), ledger = Ledger {}
    for _ in 0..24 { ledger.take_turn(edit sitting, edit rng) }
    closed.extend(ledger.closed)
  }

  torn = closed.filter(account => account.was_torn)
  expect torn.count(account => account.loops >= 2 and account.others > 0) >= 5
  expect torn.count(account => account.loops == 0 and account.others >= 2) >= 3
}
