// Which burr each button takes, and what takes over from what. gesture.tests has what the moves do.
import ./burr
import ./camera { framing }
import ./gesture { Move }
import ./helpers { after_throws, make, place_of, settled, tap, touch }
import ./plane { distance, vec }
import ./play { Play }
import ./stalks

test "whatever the page throws for the player lands where the narrowest stage shows it" {
  set_time_limit(120s)
  narrowest = framing(vec(300.0, 1000.0))
  var thrown = Set<Int>()
  for seed in 0..100 {
    var sitting = Play(seed)
    sitting.throw_next()
    sitting.advance(0.8)
    for id in sitting.scene.stuck_burrs() {
      expect narrowest.sees(place_of(sitting, id), -burr.core_radius)
      thrown.add(id)
    }
  }

  expect thrown.size == stalks.places.size
}

test "throwing again and again strips the hedge" {
  var sitting = settled(1)
  for _ in 0..11 {
    expect sitting.can_throw()
    sitting.throw_next()
  }

  expect not sitting.can_throw()
  sitting.throw_next()
}

test "Press chooses the burr that holds the wool, and the lens and the count follow it" {
  var sitting = settled(1)
  for _ in 0..2 {
    sitting.throw_next()
    sitting.advance(1.0)
  }

  expect sitting.scene.catches.clump_of(sitting.chosen) == [11, 2]
  expect [11, 2].map(id => sitting.scene.catches.loops_held_by(id)) == [0, 7]
  make(edit sitting, :press, 3.0)
  catches = sitting.scene.catches
  expect sitting.tally().stuck == 5 and sitting.chosen == 2 and catches.loops_held_by(2) >= 10
  expect sitting.tally().catches == catches.loops_held_by(2) + catches.tangles_of(2)
  expect sitting.held_strands()
    .all(it => distance(it.tip, sitting.lens.center) < sitting.lens.radius)
}

test "Press doesn't knock a pair of burrs off" {
  var sitting = after_throws(53, 1)
  make(edit sitting, :press, 3.0)
  expect sitting.tally().stuck == 4
}

// The burr that's chosen once this one has been tapped, and the move has been asked for.
fn taken_by(move: Move, take sitting: Play, id: Int) -> Int {
  tap(edit sitting, place_of(sitting, id))
  sitting.perform(move)
  expect sitting.scene.hand?.burr == sitting.chosen
  sitting.chosen
}

test "Press takes the clump's nearest burr that's in the wool, and the other moves the chosen one" {
  set_time_limit(120s)
  var with_a_choice = 0
  for seed in 0..40 {
    sitting = after_throws(seed, 11)
    scene = sitting.scene
    in_wool = scene.catches.all.filter(it => it.is_in_wool()).map(it => it.hook.burr)
    for id in scene.stuck_burrs() {
      expect taken_by(:pull, sitting, id) == id and taken_by(:roll, sitting, id) == id
      (taken, clump) = (taken_by(:press, sitting, id), scene.catches.clump_of(id))
      expect in_wool.has(taken) and clump.has(taken)

      gaps = scene.burrs.map(body => distance(body.position, scene.burrs[id].position))
      others = clump.filter(other => other != taken and in_wool.has(other))
      expect others.all(other => gaps[other] >= gaps[taken])
      if taken != id and not others.is_empty() { with_a_choice += 1 }
    }
  }

  expect with_a_choice >= 40
}

test "the pointer takes over from a move, but a move doesn't take over from the pointer" {
  var sitting = settled(1)
  make(edit sitting, :pull, 0.1)
  touch(edit sitting, place_of(sitting, 6))
  sitting.perform(:pull)
  sitting.throw_next()
  sitting.advance(3.0)
  expect sitting.chosen == 6 and sitting.scene.hand?.burr == 6
  expect sitting.scene.stuck_burrs() == [3, 6, 12]
}

test "asking again for the move that's under way makes no difference to it" {
  (move, frames_between) = (each(Move.all), each(1, 2, 7, 25))
  var once = settled(each(0..2))
  once.perform(move)
  var repeated = copy once
  var frame = 0
  while once.scene.hand is not none {
    if frame % frames_between == 0 { repeated.perform(move) }
    once.advance(1.0 / 60.0)
    repeated.advance(1.0 / 60.0)
    frame += 1
  }

  expect repeated.scene.burrs == once.scene.burrs and repeated.scene.hand is none
}

test "a different move takes over from the one that's under way" {
  var sitting = settled(1)
  make(edit sitting, :press, 0.1)
  make(edit sitting, :pull, 5.0)
  expect sitting.scene.stuck_burrs() == [6, 12]
}
