// The sleeve, the hedge and the burrs, and how they get from one moment to the next.
import random { Rng }
import ./burr { Burr, Push }
import ./catches { Catch, Catches }
import ./cloth { Cloth, Side }
import ./forces
import ./grip
import ./hand { Hand }
import ./meaning {
  can_bear, has_fallen, is_bare, is_below_the_world, is_clean, is_on_a_lost_burr, is_real,
  is_uncaught, only_speed_changed,
}
import ./plane { Vec, at_most, distance, step_time, vec }
import ./snagging
import ./stalks { Stalk }
import ./strands { Strand }
import ./wool { Loop }

const fastest_throw = 1500.0

// A burr's id is its place in `burrs`, and in `stalks` too.
pub type World {
  pub readonly sleeve: Cloth,
  pub readonly loops: List<Loop>,
  pub readonly burrs: List<Burr>,
  pub readonly stalks: List<Stalk>,
  pub readonly catches: Catches,
  pub readonly hand: Hand? = none,
  pub readonly time: F64 = 0.0,
  // How much longer the loops got in the latest step, all together.
  pub readonly just_drawn: F64 = 0.0,
  // The catches that were made in the latest step.
  pub readonly just_caught: List<Catch> = [],
  rng: Rng,
}
  claim not (@just_drawn < 0.0)
  claim @stalks.size == @burrs.size
  // A burr that's said to be on its stalk really is there, and not hanging in the air.
  claim every id in 0..@burrs.size {
    is_bare(@stalks, id) or identical(some(@burrs[id].position), stalks.places.get(id))
  }
  claim if @hand is some(fingers) { is_bare(@stalks, fingers.burr) }
  claim every caught in @catches.all { is_real(caught, @stalks, @loops.size) }

pub fn World.new(seed: Int) -> World {
  var rng = random.new(seed)
  loops = wool.knit_loops(edit rng)
  World {
    sleeve: Cloth(),
    loops,
    burrs: stalks.places.map(place => Burr { position: place, angle: place.x }),
    stalks: stalks.places.map(_ => Stalk.bearing(1.0)),
    catches: Catches(),
    rng,
  }
}

pub fn World.ids(self) -> List<Int> { List.filled_by(@burrs.size, id => id) }

pub fn World.is_off_stalk(self, id: Int) -> Bool { @stalks[id] is :bare }

// The hand, if it's holding this burr.
pub fn World.holder(self, id: Int) -> Hand? {
  if @hand?.burr == id { @hand } else { none }
}

pub fn World.is_free(self, id: Int) -> Bool {
  @is_off_stalk(id) and @holder(id) is none and not @catches.holds(id)
}

// The side of the sleeve that a burr is stuck to, by its own hooks or through its clump.
pub fn World.footing(self, id: Int) -> Side? {
  for member in @catches.clump_of(id) {
    for caught in @catches.all {
      if caught.hook.burr == member and caught.anchor is :wool(index) {
        return @loops[index].spot.side
      }
    }
  }

  none
}

pub fn World.stuck_burrs(self) -> List<Int> {
  claim if result.is_empty() { is_clean(@catches.all) }

  holders = @ids().filter(id => @catches.loops_held_by(id) > 0)
  prove every caught in @catches.all { @ids().get(caught.hook.burr) == caught.hook.burr }

  @catches.joined_to(holders)
}

// For each loop, whether a hook holds it. One that's held is a strand, and is neither nap nor fuzz.
pub fn World.caught_loops(self) -> List<Bool> {
  var is_caught = List.filled(@loops.size, false)
  for caught in @catches.all {
    if caught.anchor is :wool(index) { is_caught[index] = true }
  }

  is_caught
}

pub fn World.fuzz_count(self) -> Int {
  is_caught = @caught_loops()
  var count = 0
  for index, fiber in @loops {
    if fiber.is_standing() and not is_caught[index] { count += 1 }
  }

  count
}

// The nearest burr whose center is within this distance.
pub fn World.burr_near(self, point: Vec, radius: F64) -> Int? {
  var nearest: Int? = none, shortest = radius
  for id, body in @burrs {
    gap = distance(body.position, point)
    if gap < shortest {
      nearest = id
      shortest = gap
    }
  }

  nearest
}

// There's one strand for each catch, and no others.
pub fn World.strands(self) -> List<Strand> {
  claim result.size == @catches.all.size
  claim every i in 0..result.size { result[i].caught == @catches.all[i] }
  claim every strand in result {
    strand.holds() == can_bear(strand.caught, @burrs, @loops, @sleeve)
  }

  @catches.all.map(caught => strands.measure(caught, @burrs, @loops, @sleeve))
}

// Throws a burr that nothing is holding, on an arc that passes through the target.
pub fn World.throw(edit self, id: Int, target: Vec) {
  claim identical(@catches, old @catches) and identical(@hand, old @hand)
  claim only_speed_changed(old @burrs, @burrs, id)

  if @catches.holds(id) or @holder(id) is not none { return }
  flight_time = 0.36
  @stalks[id] = :bare
  edit body = @burrs[id]
  body.velocity = (target - body.position) / flight_time - burr.gravity * (flight_time / 2.0)
  body.spin = 12.0 * @rng.float() - 6.0
}

// Takes hold of a burr at this point, and takes it off its stalk if it's still there.
pub fn World.grab(edit self, id: Int, point: Vec) {
  claim identical(@catches, old @catches) and @hand?.burr == id
  claim identical(@burrs, old @burrs)

  @stalks[id] = :bare
  @hand = Hand(id, @burrs[id], point)
}

pub fn World.drag(edit self, point: Vec) {
  claim identical(@catches, old @catches) and @hand?.burr == old @hand?.burr
  claim identical(@burrs, old @burrs)

  if edit @hand is some(fingers) { fingers.aim(point) }
}

pub fn World.let_go(edit self) {
  claim identical(@catches, old @catches) and @hand is none
  claim only_speed_changed(old @burrs, @burrs, old @hand?.burr)

  fingers = @hand.take() else return
  edit body = @burrs[fingers.burr]
  body.velocity = at_most(body.velocity, fastest_throw)
}

// Moves everything on by one step, and returns the strands whose hooks let go.
pub fn World.step(edit self) -> List<Strand> {
  // A burr with no catches left, and no hand on it, feels nothing but its weight.
  claim every id in 0..@burrs.size {
    if is_bare(@stalks, id) and @hand?.burr != id and is_uncaught(@catches.all, id) {
      has_fallen(old @burrs[id], @burrs[id])
    }
  }

  // It's only put back on its stalk once it has fallen out of the world.
  claim every id in 0..@burrs.size {
    if is_bare(old @stalks, id) { is_bare(@stalks, id) or is_below_the_world(old @burrs[id]) }
  }

  claim @hand?.burr == old @hand?.burr

  // No hook lasts through a step that it began overloaded, even one that has only just caught.
  claim every caught in @catches.all { can_bear(caught, old @burrs, old @loops, old @sleeve) }

  // Only an overloaded hook is reported as letting go.
  claim every strand in result {
    not can_bear(strand.caught, old @burrs, old @loops, old @sleeve)
  }

  // No catch just vanishes. Either its hook lets go, or its burr has fallen out of the world.
  claim every caught in old @catches.all {
    @catches.all.has(caught)
      or result.any(strand => strand.caught == caught and not strand.holds())
      or is_on_a_lost_burr(caught, old @burrs)
  }

  @regrow()
  @move_hand()
  @snag()

  // So far only burrs that grew again have moved, and those have no catches.
  prove every caught in @catches.all {
    can_bear(caught, @burrs, @loops, @sleeve)
      == can_bear(caught, old @burrs, old @loops, old @sleeve)
  }

  slipped = @release_overloaded()
  @tease_loops(slipped)
  @move_burrs(@gather_pushes())
  @sleeve.step()
  @time += step_time
  slipped
}

fn World.regrow(edit self) {
  claim identical(self, World { ..old self, burrs: @burrs, stalks: @stalks, catches: @catches })
  claim @burrs.size == old @burrs.size
  claim every id in 0..@burrs.size {
    if @is_off_stalk(id) { identical(@burrs[id], old @burrs[id]) }
  }

  claim every id in 0..@burrs.size {
    if is_bare(old @stalks, id) { is_bare(@stalks, id) or is_below_the_world(old @burrs[id]) }
  }

  claim every caught in old @catches.all {
    @catches.all.has(caught) or is_on_a_lost_burr(caught, old @burrs)
  }

  for id in 0..@burrs.size {
    @stalks[id] = @stalks[id].grown()
    if @burrs[id].is_lost() and @holder(id) is none {
      @catches.release(@catches.all.filter(caught => caught.involves(id)))
      @burrs[id] = Burr { position: stalks.places[id], angle: @burrs[id].angle }
      @stalks[id] = :bearing(0.0)
    }
  }
}

fn World.move_hand(edit self) {
  claim identical(self, World { ..old self, hand: @hand })
  claim @hand?.burr == old @hand?.burr

  id = @hand?.burr else return
  footing = @footing(id)
  if edit @hand is some(fingers) { fingers.follow(@burrs[id], footing) }
}

fn World.snag(edit self) {
  claim identical(self, World {
    ..old self,
    catches: @catches,
    just_caught: @just_caught,
    rng: @rng,
  })

  claim every caught in old @catches.all { @catches.all.has(caught) }

  earlier = @catches.all.size
  for id in 0..@burrs.size {
    if not @is_off_stalk(id) { continue }
    snagging.snag_wool(edit @catches, id, @burrs[id], @holder(id), @loops, @sleeve, edit @rng)
    for other in 0..@burrs.size {
      if other == id or not @is_off_stalk(other) { continue }
      snagging.snag_burr(edit @catches, id, other, @burrs, @holder(id), edit @rng)
    }
  }

  @just_caught = @catches.all[earlier..]
}

fn World.release_overloaded(edit self) -> List<Strand> {
  claim identical(self, World { ..old self, catches: @catches })
  claim every caught in @catches.all { (old @catches.all).has(caught) }

  // Each hook stays or goes by its own load and angle, whatever the others do.
  claim every caught in old @catches.all {
    @catches.all.has(caught) == can_bear(caught, @burrs, @loops, @sleeve)
  }

  claim every caught in old @catches.all {
    @catches.all.has(caught) or result.any(strand => strand.caught == caught and not strand.holds())
  }

  claim every strand in result {
    (old @catches.all).has(strand.caught) and not can_bear(strand.caught, @burrs, @loops, @sleeve)
  }

  slipped = @strands().filter(strand => not strand.holds())

  // The prover finds this by itself, but only after a long search.
  prove every strand in slipped { not can_bear(strand.caught, @burrs, @loops, @sleeve) }
  @catches.release(slipped.map(strand => strand.caught))
  slipped
}

fn World.tease_loops(edit self, slipped: [Strand]) {
  claim identical(self, World { ..old self, loops: @loops, just_drawn: @just_drawn })

  @just_drawn = 0.0
  for strand in slipped {
    :wool(index) = strand.caught.anchor else continue
    @just_drawn += @loops[index].tease(strand.load, @time)
  }
}

// Returns the push on each burr, and pushes the sleeve back.
fn World.gather_pushes(edit self) -> List<Push> {
  claim identical(self, World { ..old self, sleeve: @sleeve })

  var pushes = List.filled(@burrs.size, Push {})
  if @hand is some(fingers) { pushes[fingers.burr] = fingers.push(@burrs[fingers.burr]) }
  for strand in @strands() {
    forces.pull_on_strand(strand, @burrs, @loops, edit pushes, edit @sleeve)
  }

  for id in @stuck_burrs() {
    forces.rest_on_sleeve(@burrs[id], edit pushes[id], edit @sleeve)
  }

  bound = @ids().filter(id => @is_off_stalk(id) and not @is_free(id))
  for i, id in bound {
    for other in bound[..i] { forces.jostle(id, other, @burrs, edit pushes) }
  }

  pushes
}

fn World.move_burrs(edit self, pushes: [Push]) {
  claim identical(self, World { ..old self, burrs: @burrs }) and @burrs.size == old @burrs.size
  claim every id in 0..@burrs.size {
    if @is_free(id) { identical(@burrs[id], (old @burrs[id]).moved(Push {})) }
  }

  for id in 0..@burrs.size {
    if @is_free(id) {
      @burrs[id] = @burrs[id].moved(Push {})
    } else if @is_off_stalk(id) {
      @burrs[id] = @burrs[id].moved(pushes[id])
    }
  }
}
