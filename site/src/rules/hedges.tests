import ./burr
import ./camera { framing }
import ./cloth { Side }
import ./gesture { Move }
import ./helpers { at_the_start, finger, make, walk_of }
import ./plane { step_time, vec }
import ./play { Play }
import ./score { Score }
import ./stalks
import ./world { World }

fn clump_sizes(scene: World) -> List<Int> {
  clumps = Set.of(scene.stuck_burrs().map(id => scene.catches.clump_of(id).sorted()))
  var sizes = List<Int>()
  for clump in clumps { sizes.push(clump.size) }
  sizes.sorted()
}

test "the Gap's burrs are all lone, the Stile has two clumps, and the Thicket has one of four" {
  expect clump_sizes(at_the_start(:gap).scene) == [1, 1, 1, 1]
  expect clump_sizes(at_the_start(:stile).scene) == [1, 1, 1, 2, 3]
  expect clump_sizes(at_the_start(:thicket).scene) == [1, 1, 1, 2, 3, 4]
}

test "within four seconds the burrs catch on both edges, all in sight of the narrowest stage" {
  scene = at_the_start(each(Hedge.all)).scene
  narrowest = framing(vec(300.0, 1000.0))
  expect scene.time < 4.0
  expect Side.all.all(side => scene.stuck_burrs().any(id => scene.footing(id) == side))
  for id in scene.stuck_burrs() {
    expect narrowest.sees(stalks.places[id], -burr.reach)
    expect narrowest.sees(scene.burrs[id].position, -burr.reach)
  }
}

test "left alone, the burrs keep every catch for the whole walk" {
  set_time_limit(120s)
  hedge = each(Hedge.all)
  var sitting = at_the_start(hedge)
  caught = copy sitting.scene.catches
  sitting.advance(F64(hedge.seconds))
  expect sitting.scene.catches == caught and sitting.snaps.is_empty()
}

// Makes the move a second after the clock starts, and again a second after each has ended.
fn alone(hedge: Hedge, move: Move, frame: F64) -> Score {
  var sitting = at_the_start(hedge)
  while walk_of(sitting).phase == :walking {
    sitting.advance(1.0)
    sitting.perform(move)
    while sitting.scene.hand is not none { sitting.advance(frame) }
  }

  walk_of(sitting).score()
}

test "Roll off alone wins within its wool, but takes too many picks among clumps" {
  set_time_limit(120s)
  hedge = each(Hedge.all)
  rolled = alone(hedge, :roll, each(step_time, 1.0 / 60.0, 0.1))
  expect rolled.earns(:wool) and rolled.stars() == if hedge == :gap { 3 } else { 2 }
}

test "Pull straight alone draws out too much wool" {
  set_time_limit(120s)
  pulled = alone(each(Hedge.all), :pull, each(step_time, 1.0 / 60.0, 0.1))
  expect pulled.spent.wool > pulled.allowed.wool and not pulled.earns(:wool)
}

// One pick, as a player makes it. Places are in the world's units.
type Pick = by_key(move: Move, x: F64, y: F64) | by_hand(x: F64, y: F64, across: F64, down: F64)

// Each pick takes four seconds.
fn make_pick(edit sitting: Play, pick: Pick) {
  match pick {
    :by_key(move, x, y) => {
      // Each press of an arrow key moves the lens by 20 units.
      presses = ((vec(x, y) - sitting.lens.place()) / 20.0).map(count => count.round())
      sitting.move_lens(presses * 20.0)
      sitting.tap_under_lens()
      make(edit sitting, move, 4.0)
    }
    :by_hand(x, y, across, down) => {
      sitting.pointer_down(finger, vec(x, y), 38.0)
      for frame in 1..=30 {
        sitting.pointer_move(finger, vec(x, y) + vec(across, down) * (F64(frame) / 30.0))
        sitting.advance(0.1)
      }

      sitting.pointer_up(finger)
      sitting.advance(1.0)
    }
  }
}

const recorded: List<(Hedge, List<Pick>)> = [
  (
    Hedge.gap,
    [
      :by_key(:roll, 622.0, 547.0), :by_key(:roll, 806.0, 527.0),
      :by_key(:roll, 603.0, 288.0), :by_key(:roll, 966.0, 295.0),
    ],
  ),
  (
    Hedge.gap,
    [
      :by_hand(622.0, 547.0, -250.0, 60.0), :by_hand(806.0, 527.0, -250.0, 50.0),
      :by_hand(966.0, 295.0, 230.0, -60.0), :by_hand(603.0, 288.0, 600.0, -90.0),
    ],
  ),
  (
    Hedge.stile,
    [
      :by_key(:roll, 871.0, 283.0), :by_key(:roll, 880.0, 527.0),
      :by_key(:roll, 709.0, 282.0), :by_key(:roll, 818.0, 532.0),
      :by_key(:roll, 947.0, 508.0), :by_key(:roll, 964.0, 294.0),
    ],
  ),
  (
    Hedge.stile,
    [
      :by_hand(948.0, 511.0, 300.0, 70.0), :by_hand(760.0, 283.0, 440.0, -120.0),
      :by_hand(963.0, 295.0, 240.0, -60.0), :by_hand(829.0, 520.0, 100.0, 20.0),
      :by_hand(707.0, 280.0, 490.0, -90.0),
    ],
  ),
  (
    Hedge.thicket,
    [
      :by_key(:roll, 939.0, 514.0), :by_key(:roll, 632.0, 547.0),
      :by_key(:roll, 781.0, 284.0), :by_key(:roll, 985.0, 494.0),
      :by_key(:roll, 880.0, 279.0),
    ],
  ),
  (
    Hedge.thicket,
    [
      :by_hand(806.0, 525.0, 300.0, 70.0), :by_hand(753.0, 242.0, 450.0, -30.0),
      :by_hand(781.0, 283.0, 420.0, -110.0), :by_hand(632.0, 546.0, 50.0, 20.0),
      :by_hand(703.0, 281.0, 500.0, -80.0), :by_hand(651.0, 284.0, 550.0, -60.0),
    ],
  ),
]

test "each hedge gives three stars to a recorded play by keyboard, and to one by pointer" {
  set_time_limit(120s)
  (hedge, picks) = each(recorded)
  var sitting = at_the_start(hedge)
  sitting.advance(1.0)
  for pick in picks { make_pick(edit sitting, pick) }
  sitting.advance(3.0)
  expect walk_of(sitting).phase == :over and walk_of(sitting).score().stars() == 3
}
