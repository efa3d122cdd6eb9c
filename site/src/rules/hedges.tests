import ./burr
import ./camera { framing }
import ./cloth { Side }
import ./helpers { at_the_start }
import ./plane { vec }
import ./stalks
import ./world { World }

fn clump_sizes(scene: World) -> List<Int> {
  clumps = Set.of(scene.stuck_burrs().map(id => scene.catches.clump_of(id).sorted()))
  var sizes = List<Int>()
  for clump in clumps { sizes.push(clump.size) }
  sizes.sorted()
}

test "the Gap's burrs are all lone, the Stile has two clumps, and the Thicket has one of four" {
  expect clump_sizes(at_the_start(:gap).scene) == [1, 1, 1, 1]
  expect clump_sizes(at_the_start(:stile).scene) == [1, 1, 1, 2, 3]
  expect clump_sizes(at_the_start(:thicket).scene) == [1, 1, 1, 2, 3, 4]
}

test "within four seconds the burrs catch on both edges, all in sight of the narrowest stage" {
  scene = at_the_start(each(Hedge.all)).scene
  narrowest = framing(vec(300.0, 1000.0))
  expect scene.time < 4.0
  expect Side.all.all(side => scene.stuck_burrs().any(id => scene.footing(id) == side))
  for id in scene.stuck_burrs() {
    expect narrowest.sees(stalks.places[id], -burr.reach)
    expect narrowest.sees(scene.burrs[id].position, -burr.reach)
  }
}

test "left alone, the burrs keep every catch for the whole walk" {
  set_time_limit(120s)
  hedge = each(Hedge.all)
  var sitting = at_the_start(hedge)
  caught = copy sitting.scene.catches
  sitting.advance(F64(hedge.seconds))
  expect sitting.scene.catches == caught and sitting.snaps.is_empty()
}
