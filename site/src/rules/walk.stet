// One walk home. It counts the world's steps, so the frame rate makes no difference to it.
import ./hedges { Hedge }

// A burr leaves the hedge every 0.2 s, and the clock starts 1.2 s after the last.
const steps_between_throws = 96
const steps_to_settle = 576

pub type Phase = arriving | walking

// `steps` counts from the start of the phase.
pub type Walk { pub readonly hedge: Hedge, pub readonly phase: Phase = :arriving, steps: Int = 0 }

pub fn Walk.new(hedge: Hedge) -> Walk { Walk { hedge } }

// The throw that the hedge makes before the next step, if any.
pub fn Walk.due_throw(self) -> (Int, F64)? {
  if @phase != :arriving or @steps % steps_between_throws != 0 { return none }
  @hedge.throws().get(@steps / steps_between_throws - 1)
}

// Call this after each step of the world.
pub fn Walk.observe(edit self) {
  @steps += 1
  if @phase == :arriving
      and @steps == @hedge.throws().size * steps_between_throws + steps_to_settle {
    @phase = :walking
    @steps = 0
  }
}
