// The moves that the buttons and keys make. Each one steers the same hand that the pointer does.
import ./cloth { Side }
import ./plane { Vec, step_time, vec }

pub type Move = press | pull | roll

const pressing_time = 1.0
const flicking_time = 0.2

// A move that gets nowhere, as it may in a big clump, gives up after this long.
const patience = 5.0

// `rolling_way` is 1 to roll to the right, and -1 to roll to the left.
pub type Gesture {
  pub readonly move: Move,
  side: Side,
  rolling_way: F64,
  pub readonly target: Vec,
  time: F64 = 0.0,
  time_since_free: F64 = 0.0,
}

pub fn Gesture.new(move: Move, start: Vec, side: Side, rolling_way: F64) -> Gesture {
  Gesture { move, side, rolling_way, target: start }
}

pub fn Gesture.step(edit self, is_stuck: Bool) {
  @time += step_time
  @time_since_free = if is_stuck { 0.0 } else { @time_since_free + step_time }
  (along, outward) = if is_stuck { @working_speeds() } else { (900.0, 520.0) }
  @target += vec(along, outward * @side.outward) * step_time
}

// The speeds along the sleeve and away from it. Once a burr is off, it's flicked away instead.
fn Gesture.working_speeds(self) -> (F64, F64) {
  match @move {
    :press => (0.0, if @time < 0.75 * pressing_time { -70.0 } else { 210.0 })
    :pull => (0.0, 85.0)
    :roll => (50.0 * @rolling_way, if @time < 2.0 { 9.0 } else { 90.0 })
  }
}

pub fn Gesture.is_over(self) -> Bool {
  @time_since_free >= flicking_time
    or @time >= if @move == :press { pressing_time } else { patience }
}
