// The sleeve, seen from the side. Its top and bottom edges are chains of knots, with one knot for
// each column of stitches. Springs tie a knot to its neighbors, to the knot across the sleeve and
// to the arm inside.
import ./plane { Vec, quarter_turn, step_time, vec, zero }

pub const column_count = 76
pub const column_width = 15.0
pub const shoulder_x = -45.0
pub const cuff_column = 69
pub const wrist_x = shoulder_x + column_width * F64(column_count - 1)

const knot_mass = 0.16
const knot_drag = 1.5
const along_stiffness = 1300.0
const across_stiffness = 22.0
const hanging_stiffness = 14.0
const sliding_stiffness = 320.0
const snug_stiffness = 700.0

// How far the cloth can be pushed in before it meets the arm.
const ease = 7.0

// `outward` is the direction of y that leads away from the sleeve.
pub table Side | outward: F64 {
  top          | -1.0
  bottom       | 1.0
}

// A place on one edge of the cloth. It may be between two columns.
pub data Spot { side: Side, column: F64 }

// Where a point is, measured from the nearest edge. Its height is negative if it's over the cloth.
pub data Bearing { spot: Spot, normal: Vec, height: F64 }

type Knot { rest: Vec, shift: Vec = zero, velocity: Vec = zero, force: Vec = zero }

pub type Cloth { edges: List<List<Knot>> }

pub fn Cloth.new() -> Cloth { Cloth { edges: Side.all.map(side => resting_edge(side)) } }

fn resting_edge(side: Side) -> List<Knot> {
  List.filled_by(column_count, column => Knot { rest: resting_place(side, F64(column)) })
}

// The sleeve tapers toward the wrist, in soft folds, and is gathered in at the cuff.
pub fn resting_place(side: Side, column: F64) -> Vec {
  x = shoulder_x + column * column_width
  gathered = ((column - F64(cuff_column - 6)) / 7.0).clamp(0.0, 1.0)
  fullness = 1.0 - gathered * gathered * (3.0 - 2.0 * gathered)
  folds = 2.5 * (x / 47.0 + side.outward).sin() + 4.0 * (x / 131.0 - side.outward).sin()
  radius = 62.0 + fullness * (58.0 - x * 0.032 + folds)
  vec(x, 432.0 - x * 0.04 + side.outward * radius)
}

// The column at or before this spot, and how far the spot is toward the next.
fn Spot.split(self) -> (Int, F64) {
  before = @column.floor().to_int_clamped(0, column_count - 2)
  (before, @column - F64(before))
}

pub fn Cloth.knot(self, side: Side, column: Int) -> Vec {
  knot = @edges[Int(side)][column]
  knot.rest + knot.shift
}

pub fn Cloth.place(self, spot: Spot) -> Vec {
  (before, share) = spot.split()
  @knot(spot.side, before).mix(@knot(spot.side, before + 1), share)
}

pub fn Cloth.velocity(self, spot: Spot) -> Vec {
  (before, share) = spot.split()
  edge = @edges[Int(spot.side)]
  edge[before].velocity.mix(edge[before + 1].velocity, share)
}

// Points straight out of the cloth. It turns smoothly past a knot, or a burr would rattle there.
pub fn Cloth.normal(self, spot: Spot) -> Vec {
  ahead = @place(Spot { ..spot, column: spot.column + 0.5 })
  along = ahead - @place(Spot { ..spot, column: spot.column - 0.5 })
  quarter_turn(along.normalize_or_zero()) * spot.side.outward
}

// Returns none beyond either end of the sleeve.
pub fn Cloth.bearing(self, point: Vec) -> Bearing? {
  if not (shoulder_x <= point.x <= wrist_x) { return none }
  column = (point.x - shoulder_x) / column_width
  top = @place(Spot { side: :top, column })
  bottom = @place(Spot { side: :bottom, column })
  (side, edge) = if point.y < (top.y + bottom.y) / 2.0 {
    (Side.top, top)
  } else {
    (Side.bottom, bottom)
  }

  spot = Spot { side, column }
  normal = @normal(spot)
  Bearing { spot, normal, height: (point - edge).dot(normal) }
}

// How far the cloth has been drawn away from the arm here.
pub fn Cloth.lift(self, spot: Spot) -> F64 {
  (@place(spot).y - resting_place(spot.side, spot.column).y) * spot.side.outward
}

// Applies a force for the length of the next step.
pub fn Cloth.push(edit self, spot: Spot, force: Vec) {
  (before, share) = spot.split()
  edit edge = @edges[Int(spot.side)]
  edge[before].force += force * (1.0 - share)
  edge[before + 1].force += force * share
}

pub fn Cloth.step(edit self) {
  for side in Side.all {
    for column in 0..column_count {
      force = @spring_force(side, column)
      edit knot = @edges[Int(side)][column]
      knot.velocity += (knot.force + force - knot.velocity * knot_drag) * (step_time / knot_mass)
      knot.force = zero
    }
  }

  for edit edge in @edges {
    for edit knot in edge { knot.shift += knot.velocity * step_time }
  }
}

fn Cloth.spring_force(self, side: Side, column: Int) -> Vec {
  edge = @edges[Int(side)]
  shift = edge[column].shift
  neighbors = edge[max(column - 1, 0)].shift + edge[min(column + 1, column_count - 1)].shift
  across = @edges[1 - Int(side)][column].shift
  knit = (neighbors - shift * 2.0) * along_stiffness + (across - shift) * across_stiffness
  knit + arm_force(side, column, shift)
}

// Loose cloth lifts off the arm easily, but it can't be pushed through it, and the cuff is snug.
fn arm_force(side: Side, column: Int, shift: Vec) -> Vec {
  if column >= cuff_column { return shift * -snug_stiffness }
  sunk = max(-shift.y * side.outward - ease, 0.0)
  vec(
    -shift.x * sliding_stiffness,
    side.outward * sunk * snug_stiffness - shift.y * hanging_stiffness,
  )
}
