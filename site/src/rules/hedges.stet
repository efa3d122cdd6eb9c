// The three hedges that a walk home can begin at.
//
// Where a burr ends up is left to the simulation, so each seed and its throws were found by trying
// many. After any change to the simulation, the tests say whether the hedges still do their job.
import json { Json }
import ./score { Cost }

pub table Hedge | title: Str    | seconds: Int | allowed: Cost               | seed: Int {
  gap           | "The Gap"     | 20           | Cost { wool: 30, picks: 5 } | 972
  stile         | "The Stile"   | 40           | Cost { wool: 55, picks: 6 } | 1727
  thicket       | "The Thicket" | 60           | Cost { wool: 80, picks: 7 } | 266
}

Hedge is Json

// The burrs that leave the hedge, in order, and how far along the arm each is aimed.
pub fn Hedge.throws(self) -> List<(Int, F64)> {
  match self {
    :gap => [(7, 570.0), (8, 630.0), (10, 720.0), (5, 950.0)]
    :stile => [
      (2, 650.0), (10, 740.0), (7, 700.0), (11, 680.0),
      (1, 920.0), (5, 550.0), (6, 870.0), (9, 890.0),
    ]
    :thicket => [
      (0, 820.0), (9, 660.0), (10, 920.0), (6, 600.0), (1, 670.0), (2, 860.0),
      (5, 840.0), (8, 660.0), (7, 610.0), (4, 720.0), (3, 900.0), (11, 910.0),
    ]
  }
}
