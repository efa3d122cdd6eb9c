// How the clump that's in the hand is holding on to the wool, in one step.
import ./plane { units_per_millimeter }
import ./strands { Strand }
import ./world { World }

// This gives a burr about the grip of a real one.
const load_per_newton = 25_000.0

// `burr` is the one in the hand, and `releases` is how many loops its clump has just let go.
pub data Hold {
  burr: Int,
  clump: List<Int>,
  releases: Int,
  loops: Int = 0,
  newtons: F64 = 0.0,
  millimeters: F64 = 0.0,
}

// This is none unless the hand has a clump that's in the wool, or has only just come out.
pub fn hold_in_hand(scene: World, slipped: [Strand]) -> Hold? {
  claim if result is some(found) { scene.hand?.burr == found.burr }

  burr = try scene.hand?.burr
  clump = scene.catches.clump_of(burr)
  var hold = Hold { burr, clump, releases: releases_by(clump, slipped) }
  for strand in scene.strands() {
    :wool(index) = strand.caught.anchor else continue
    if not hold.clump.has(strand.caught.hook.burr) { continue }
    hold.loops += 1
    hold.newtons += strand.load / load_per_newton
    lift = scene.sleeve.lift(scene.loops[index].spot)
    hold.millimeters = max(hold.millimeters, lift / units_per_millimeter)
  }

  if hold.loops == 0 and hold.releases == 0 { none } else { hold }
}

// How many loops these burrs have just let go.
pub fn releases_by(clump: [Int], slipped: [Strand]) -> Int {
  slipped.count(strand => strand.caught.is_in_wool() and clump.has(strand.caught.hook.burr))
}
