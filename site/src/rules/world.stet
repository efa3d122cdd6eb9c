// The sleeve, the hedge and the burrs, and how they get from one moment to the next.
import random { Rng }
import ./burr { Burr, Push }
import ./catches { Catches }
import ./cloth { Cloth }
import ./forces
import ./grip
import ./plane { Vec, vec }
import ./snagging
import ./stalks { Stalk }
import ./strands { Strand }
import ./wool { Loop }

// A burr's id is its place in `burrs`, and in `stalks` too.
pub type World {
  pub readonly sleeve: Cloth,
  pub readonly loops: List<Loop>,
  pub readonly burrs: List<Burr>,
  pub readonly stalks: List<Stalk>,
  pub readonly catches: Catches,
  rng: Rng,
}

pub fn World.new(seed: Int) -> World {
  var rng = random.new(seed)
  loops = wool.knit_loops(edit rng)
  World {
    sleeve: Cloth(),
    loops,
    burrs: stalks.places.map(place => Burr { position: place, angle: place.x }),
    stalks: stalks.places.map(_ => Stalk.bearing(1.0)),
    catches: Catches(),
    rng,
  }
}

pub fn World.is_picked(self, id: Int) -> Bool { @stalks[id] is :bare }

// There's one strand for each catch, and no others.
pub fn World.strands(self) -> List<Strand> {
  claim result.size == @catches.all.size
  claim every i in 0..result.size { result[i].caught == @catches.all[i] }

  @catches.all.map(caught => strands.measure(caught, @burrs, @loops, @sleeve))
}

// Throws a burr from its stalk, on an arc that passes through the target.
pub fn World.throw(edit self, id: Int, target: Vec) {
  if @is_picked(id) { return }
  flight_time = 0.36
  @stalks[id] = :bare
  edit body = @burrs[id]
  body.velocity = (target - body.position) / flight_time - burr.gravity * (flight_time / 2.0)
  body.spin = 12.0 * @rng.float() - 6.0
}

// Moves everything on by one step, and returns the strands whose hooks let go.
pub fn World.step(edit self) -> List<Strand> {
  @regrow()
  @snag()
  slipped = @release_overloaded()
  @tease_loops(slipped)
  @move_burrs(@gather_pushes())
  @sleeve.step()
  slipped
}

fn World.regrow(edit self) {
  for id in 0..@burrs.size {
    @stalks[id] = @stalks[id].grown()
    if @burrs[id].is_lost() {
      @catches.release(@catches.all.filter(caught => caught.involves(id)))
      @burrs[id] = Burr { position: stalks.places[id], angle: @burrs[id].angle }
      @stalks[id] = :bearing(0.0)
    }
  }
}

fn World.snag(edit self) {
  for id in 0..@burrs.size {
    if not @is_picked(id) { continue }
    snagging.snag_wool(edit @catches, id, @burrs[id], @loops, @sleeve, edit @rng)
  }
}

fn World.release_overloaded(edit self) -> List<Strand> {
  slipped = @strands().filter(strand => not strand.holds())
  @catches.release(slipped.map(strand => strand.caught))
  slipped
}

fn World.tease_loops(edit self, slipped: [Strand]) {
  for strand in slipped {
    if strand.caught.anchor is :wool(index) { @loops[index].tease(strand.load) }
  }
}

// Returns the push on each burr, and pushes the sleeve back.
fn World.gather_pushes(edit self) -> List<Push> {
  var pushes = List.filled(@burrs.size, Push {})
  for strand in @strands() {
    forces.pull_on_strand(strand, @burrs, @loops, edit pushes, edit @sleeve)
  }

  for id, body in @burrs {
    if @catches.loops_held_by(id) > 0 { forces.rest_on_sleeve(body, edit pushes[id], edit @sleeve) }
  }

  pushes
}

fn World.move_burrs(edit self, pushes: [Push]) {
  for id in 0..@burrs.size {
    if @is_picked(id) { @burrs[id] = @burrs[id].moved(pushes[id]) }
  }
}
