import ./helpers { after_throws, make, place_of, settled, tap, touch }
import ./plane { distance }
import ./play { Play }

fn after(seed: Int, moves: [Move]) -> Play {
  var sitting = settled(seed)
  for move in moves { make(edit sitting, move, 5.0) }
  sitting
}

test "a press leaves the burr on the sleeve with more catches" {
  seed = each(0..4)
  sitting = after(seed, [:press])
  expect sitting.tally().catches > settled(seed).tally().catches
  expect sitting.scene.hand is none and sitting.tally().stuck == 3
}

test "Press chooses the burr that holds the wool, and the lens and the count follow it" {
  var sitting = settled(1)
  for _ in 0..2 {
    sitting.throw_next()
    sitting.advance(1.0)
  }

  expect sitting.scene.catches.clump_of(sitting.chosen) == [11, 2]
  expect [11, 2].map(id => sitting.scene.catches.loops_held_by(id)) == [0, 7]
  make(edit sitting, :press, 3.0)
  catches = sitting.scene.catches
  expect sitting.tally().stuck == 5 and sitting.chosen == 2 and catches.loops_held_by(2) >= 10
  expect sitting.tally().catches == catches.loops_held_by(2) + catches.tangles_of(2)
  expect sitting.held_strands()
    .all(it => distance(it.tip, sitting.lens.center) < sitting.lens.radius)
}

test "Press doesn't knock a pair of burrs off" {
  var sitting = after_throws(53, 1)
  make(edit sitting, :press, 3.0)
  expect sitting.tally().stuck == 4
}

// The burr that's chosen once this one has been tapped, and the move has been asked for.
fn taken_by(move: Move, take sitting: Play, id: Int) -> Int {
  tap(edit sitting, place_of(sitting, id))
  sitting.perform(move)
  expect sitting.scene.hand?.burr == sitting.chosen
  sitting.chosen
}

test "Press takes the clump's nearest burr that's in the wool, and the other moves the chosen one" {
  set_time_limit(120s)
  var with_a_choice = 0
  for seed in 0..40 {
    sitting = after_throws(seed, 11)
    scene = sitting.scene
    in_wool = scene.catches.all.filter(it => it.is_in_wool()).map(it => it.hook.burr)
    for id in scene.stuck_burrs() {
      expect taken_by(:pull, sitting, id) == id and taken_by(:roll, sitting, id) == id
      (taken, clump) = (taken_by(:press, sitting, id), scene.catches.clump_of(id))
      expect in_wool.has(taken) and clump.has(taken)

      gaps = scene.burrs.map(body => distance(body.position, scene.burrs[id].position))
      others = clump.filter(other => other != taken and in_wool.has(other))
      expect others.all(other => gaps[other] >= gaps[taken])
      if taken != id and not others.is_empty() { with_a_choice += 1 }
    }
  }

  expect with_a_choice >= 40
}

test "a pull or a roll takes off the chosen burr, and then moves on to the others" {
  (seed, move) = (each(0..3), each(Move.pull, Move.roll))
  expect after(seed, [move]).scene.stuck_burrs() == [6, 12]
  cleared = after(seed, [move, move, move, move])
  expect cleared.tally().stuck == 0 and cleared.scene.hand is none
}

test "the pointer takes over from a move, but a move doesn't take over from the pointer" {
  var sitting = settled(1)
  make(edit sitting, :pull, 0.1)
  touch(edit sitting, place_of(sitting, 6))
  sitting.perform(:pull)
  sitting.throw_next()
  sitting.advance(3.0)
  expect sitting.chosen == 6 and sitting.scene.hand?.burr == 6
  expect sitting.scene.stuck_burrs() == [3, 6, 12]
}

test "throwing again and again strips the hedge" {
  var sitting = settled(1)
  for _ in 0..11 {
    expect sitting.can_throw()
    sitting.throw_next()
  }

  expect not sitting.can_throw()
  sitting.throw_next()
}

test "asking again for the move that's under way makes no difference to it" {
  (move, frames_between) = (each(Move.all), each(1, 2, 7, 25))
  var once = settled(each(0..2))
  once.perform(move)
  var repeated = copy once
  var frame = 0
  while once.scene.hand is not none {
    if frame % frames_between == 0 { repeated.perform(move) }
    once.advance(1.0 / 60.0)
    repeated.advance(1.0 / 60.0)
    frame += 1
  }

  expect repeated.scene.burrs == once.scene.burrs and repeated.scene.hand is none
}

test "a different move takes over from the one that's under way" {
  var sitting = settled(1)
  make(edit sitting, :press, 0.1)
  make(edit sitting, :pull, 5.0)
  expect sitting.scene.stuck_burrs() == [6, 12]
}
