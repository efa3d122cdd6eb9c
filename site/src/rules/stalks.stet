// Each burr has its own stalk in the hedge, which grows it again once it has fallen out of sight.
import ./plane { Vec, step_time, vec }

// One burdock stands below the sleeve, and another leans over it.
pub const places: List<Vec> = [
  vec(700.0, 634.0), vec(792.0, 150.0), vec(884.0, 628.0), vec(640.0, 132.0),
  vec(790.0, 672.0), vec(944.0, 138.0), vec(1040.0, 642.0), vec(716.0, 92.0),
  vec(622.0, 694.0), vec(1066.0, 160.0), vec(962.0, 696.0), vec(1112.0, 704.0),
  vec(470.0, 672.0), vec(396.0, 716.0),
]

const ripening_time = 0.8

// Growth goes from 0 to 1.
pub type Stalk = bearing(growth: F64) | bare

pub fn Stalk.grown(self) -> Stalk {
  match self {
    :bearing(growth) => :bearing(min(growth + step_time / ripening_time, 1.0))
    :bare => :bare
  }
}
