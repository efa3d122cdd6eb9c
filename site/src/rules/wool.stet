// The loops of wool that stand along the sleeve's edges, for hooks to catch.
import random { Rng }
import ./cloth { Cloth, Side, Spot, column_count }
import ./grip
import ./plane { Vec, vec }

const loops_per_column = 5
const loops_per_side = (column_count - 1) * loops_per_column

// The most that a loop can be drawn out of the knit.
const longest_fuzz = 13.0

pub data Loop {
  spot: Spot,
  // How far in from the edge it's rooted.
  depth: F64,
  knitted_length: F64,
  // Which way it lies, from -1 to 1.
  lean: F64,
  // This goes from 0, as it was knitted, to 1 when it's drawn right out and stands upright.
  fuzz: F64 = 0.0,
  released_at: F64 = 0.0,
} where not (fuzz > 1.0)

pub fn knit_loops(edit rng: Rng) -> List<Loop> {
  var loops = List<Loop>()
  for side in Side.all {
    for index in 0..loops_per_side {
      loops.push(Loop {
        spot: Spot { side, column: (F64(index) + rng.float()) / F64(loops_per_column) },
        depth: 1.0 + 4.0 * rng.float(),
        knitted_length: 8.0 + 6.0 * rng.float(),
        lean: 2.0 * rng.float() - 1.0,
      })
    }
  }

  loops
}

// Chooses one of the loops that are within a column or so of this spot.
pub fn loop_near(spot: Spot, edit rng: Rng) -> Int {
  along = (spot.column + 1.6 * rng.float() - 0.8) * F64(loops_per_column)
  Int(spot.side) * loops_per_side + along.to_int_clamped(0, loops_per_side - 1)
}

pub fn Loop.root(self, sleeve: Cloth) -> Vec {
  sleeve.place(@spot) - vec(0.0, @spot.side.outward * @depth)
}

pub fn Loop.length(self) -> F64 { @knitted_length + @fuzz * longest_fuzz }

pub fn Loop.is_standing(self) -> Bool { @fuzz > 0.0 }

// The harder a loop was pulled before it slipped, the further it's left sticking out. Returns how
// much longer it has become.
pub fn Loop.tease(edit self, load: F64, now: F64) -> ignorable F64 {
  claim if not (load < 0.0) { not (result < 0.0) }

  before = @fuzz
  @released_at = now
  @fuzz = min(@fuzz + load / grip.firmest, 1.0)
  (@fuzz - before) * longest_fuzz
}

// How far a loop is swung aside, as it quivers after being let go.
pub fn Loop.sway(self, now: F64) -> F64 {
  age = now - @released_at
  @fuzz.sqrt() * (-5.0 * age).exp() * (age * (44.0 + 12.0 * @lean)).sin()
}
