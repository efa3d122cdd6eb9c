import ./helpers { make, settled }
import ./play { Play }

fn after(seed: Int, moves: [Move]) -> Play {
  var sitting = settled(seed)
  for move in moves { make(edit sitting, move, 5.0) }
  sitting
}

test "a press leaves the burr on the sleeve with more catches" {
  seed = each(0..4)
  sitting = after(seed, [:press])
  expect sitting.tally().catches > settled(seed).tally().catches
  expect sitting.scene.hand is none and sitting.tally().stuck == 3
}

test "a pull or a roll takes off the chosen burr, and then moves on to the others" {
  (seed, move) = (each(0..3), each(Move.pull, Move.roll))
  expect after(seed, [move]).scene.stuck_burrs() == [6, 12]
  cleared = after(seed, [move, move, move, move])
  expect cleared.tally().stuck == 0 and cleared.scene.hand is none
}
