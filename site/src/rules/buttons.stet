// Throw, Press, Pull straight and Roll off, and which burr each of them takes.
part of play

pub fn Play.can_throw(self) -> Bool {
  @walk is none and @scene.ids().any(id => not @scene.is_off_stalk(id))
}

// Throws any burr from the hedge at the part of the sleeve that every screen shows.
pub fn Play.throw_next(edit self) {
  claim if old @walk is not none { identical(self, old self) }

  if @control is :dragging(_) or @walk is not none { return }
  id = @rng.choice(@scene.ids().filter(id => not @scene.is_off_stalk(id))) else return
  @empty_hand()
  @choose(id)
  @scene.throw(id, on_the_arm(630.0 + 320.0 * @rng.float()))
}

// Makes a move with the chosen burr or, if that's not on the sleeve, with one that is.
pub fn Play.perform(edit self, move: Move) {
  // Press only ever takes a burr that holds wool itself.
  claim if move == :press and not identical(self, old self) {
    @scene.hand?.burr == @chosen and holds_wool(@scene.catches.all, @chosen)
  }

  // No move leaves the chosen burr's clump while that's on the sleeve.
  claim if old @scene.stuck_burrs().has(old @chosen) {
    @chosen == old @chosen or old @scene.catches.clump_of(old @chosen).has(@chosen)
  }

  // Starting a move makes and ends no catch. That's left to the world's steps.
  claim identical(@scene.catches, old @scene.catches)
  claim goes_on(old @walk, @walk)

  // A move that starts remembers how things stood, and which burr it took.
  claim identical(self, old self)
    or (@last_move is some(saved)
      and saved.burr == @chosen
      and is_as_it_was(old @scene, saved.scene))

  if @control is :dragging(_) or not @is_open() { return }

  // A key that's held down repeats, and a move that kept starting again would get nowhere.
  if @control is :performing(motion) and motion.move == move { return }
  stuck = @scene.stuck_burrs()
  wanted = if stuck.has(@chosen) { @chosen } else { stuck.first() else return }
  id = if move == :press { @nearest_in_wool(wanted) } else { wanted }
  side = @scene.footing(id) else panic("a stuck burr has a footing")
  start = @scene.burrs[id].position
  @empty_hand()
  @choose(id)
  @record_move(@checkpoint())
  @control = :performing(Gesture(move, start, side, @way_to_roll(start)))
  @scene.grab(id, start)
}

// The burr of this one's clump that's nearest to it and holds wool, which may be itself. Pressing
// one that only hangs there would drive it into its neighbor, and could knock them both off.
fn Play.nearest_in_wool(self, id: Int) -> Int {
  claim @scene.catches.clump_of(id).has(result) and holds_wool(@scene.catches.all, result)

  holders = @scene.catches.clump_of(id).filter(member => @scene.catches.loops_held_by(member) > 0)
  center = @scene.burrs[id].position
  holders.min_by(member => distance(@scene.burrs[member].position, center))
    else panic("a stuck burr's clump holds wool")
}

// A burr is rolled to the right, unless it would run into another there.
fn Play.way_to_roll(self, start: Vec) -> F64 {
  if @scene.burr_near(start + vec(80.0, 0.0), 70.0) is none { 1.0 } else { -1.0 }
}

fn Play.steer_gesture(edit self) {
  if edit @control is :performing(motion) {
    motion.step(@scene.footing(@chosen) is not none)
    @scene.drag(motion.target)
    if motion.is_over() { @empty_hand() }
  }
}
