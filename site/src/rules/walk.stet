// One walk home. It counts the world's steps, so the frame rate makes no difference to it.
import ./clearance { Clearance }
import ./hedges { Hedge }
import ./meaning { goes_on, is_clean }
import ./plane { steps_per_second, units_per_millimeter }
import ./score { Cost, Count, Score }
import ./world { World }

// A burr leaves the hedge every 0.2 s, and the clock starts 1.2 s after the last.
const steps_between_throws = 96
const steps_to_settle = 576

pub type Phase = arriving(steps: Int) | walking | over

pub type Walk {
  pub readonly hedge: Hedge,
  pub readonly phase: Phase = :arriving(0),
  steps_walked: Int = 0,
  // The burrs that have caught, and haven't come off.
  clingers: Map<Int, Clearance> = Map(),
  // The wool that's been drawn out, in the world's units.
  pub readonly drawn: F64 = 0.0,
  pub readonly picks: Count = 0,
}

pub fn Walk.new(hedge: Hedge) -> Walk { Walk { hedge } }

// The throw that the hedge makes before the next step, if any.
pub fn Walk.due_throw(self) -> (Int, F64)? {
  :arriving(steps) = @phase else return none
  if steps % steps_between_throws != 0 { return none }
  @hedge.throws().get(steps / steps_between_throws - 1)
}

// Call this after each step of the world.
pub fn Walk.observe(edit self, scene: World) {
  claim goes_on(old self, self)
  claim if @phase is :arriving(_) { old @phase is :arriving(_) }

  // A walk can only end in a win if no hook is in the wool.
  claim if old @phase != :over and @phase == :over and @burrs_left() == 0 {
    is_clean(scene.catches.all)
  }

  match @phase {
    :arriving(steps) => {
      @watch_burrs(scene)
      arrival = @hedge.throws().size * steps_between_throws + steps_to_settle
      @phase = if steps + 1 < arrival { :arriving(steps + 1) } else { :walking }
    }
    :walking => {
      @watch_burrs(scene)
      @drawn += scene.just_drawn
      @steps_walked += 1

      // A burr is only back on its stalk if it has fallen out of the world.
      have_all_fallen = scene.stalks.all(stalk => stalk is :bearing(_))
      if have_all_fallen or @seconds_left() == 0 { @phase = :over }
    }
    :over => {}
  }
}

fn Walk.watch_burrs(edit self, scene: World) {
  claim identical(self, Walk { ..old self, clingers: @clingers })
  claim if @clingers.size == 0 { is_clean(scene.catches.all) }

  stuck = scene.stuck_burrs()
  for id, edit clearance in @clingers { clearance.observe(id, stuck) }
  @clingers.retain((_, clearance) => clearance != :off)
  for id in stuck { @clingers[id] = :stuck }
}

pub fn Walk.count_pick(edit self) {
  claim goes_on(old self, self) and @phase == old @phase

  if @phase == :walking { @picks += 1 }
}

// Call this when the world is put back to where it was when the walk was `earlier`. The wool and
// the picks never fall, so they stay spent, and so does the time.
pub fn Walk.put_back(edit self, earlier: Walk) { @clingers = earlier.clingers }

// This is rounded up, so it's only 0 when time is up.
pub fn Walk.seconds_left(self) -> Int { @hedge.seconds - @steps_walked / steps_per_second }

// How much of the way to the door has been walked, from 0 to 1.
pub fn Walk.progress(self) -> F64 { F64(@steps_walked) / F64(@hedge.seconds * steps_per_second) }

pub fn Walk.burrs_left(self) -> Int { @clingers.size }

// The figures so far, which are the result once the walk is over.
pub fn Walk.score(self) -> Score {
  claim result.is_won() == (@burrs_left() == 0) and result.allowed == @hedge.allowed

  spent = Cost { wool: score.to_nearest(@drawn / units_per_millimeter), picks: @picks }
  Score { burrs_left: @burrs_left(), spent, allowed: @hedge.allowed }
}

pub proof fn the_figures_never_fall(earlier: Walk, later: Walk) {
  // The whole sleeve has under 10,000 units to give.
  require 0.0 <= earlier.drawn <= 1e6, 0.0 <= later.drawn <= 1e6

  claim if earlier.score() returns first {
    if later.score() returns second {
      if goes_on(earlier, later) {
        second.spent.wool >= first.spent.wool and second.spent.picks >= first.spent.picks
      }
    }
  }

  (less, more) = (earlier.drawn / units_per_millimeter, later.drawn / units_per_millimeter)
  prove if earlier.drawn <= later.drawn { less <= more }
  prove if less <= more { less.round() <= more.round() }
}
