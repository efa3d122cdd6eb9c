// Taking the last move back.
part of play

fn Play.checkpoint(self) -> Checkpoint {
  proved require @scene.hand is none

  Checkpoint(@chosen, @scene, @notes, @walk)
}

pub fn Play.can_put_back(self) -> Bool { @is_open() and @last_move is not none }

// The world's random numbers go back with the rest of it, so a move that's made again goes the same
// way.
pub fn Play.put_back(edit self) {
  claim if old @last_move is some(saved) and old @is_open() {
    identical(@scene, saved.scene) and @chosen == saved.burr and @scene.hand is none
  } else {
    identical(self, old self)
  }

  claim not @can_put_back()

  // It wipes no chart, card or hint, adds nothing to be heard, and refunds nothing in a walk.
  claim identical(@notes.trace, old @notes.trace) and identical(@notes.latest, old @notes.latest)
  claim identical(@learned, old @learned) and identical(@snaps, old @snaps)
  claim goes_on(old @walk, @walk)

  if not @is_open() { return }
  earlier = @last_move.take() else return
  @control = :idle
  @scene = earlier.scene
  @notes.put_back(earlier.notes)
  if edit @walk is some(trip) and earlier.walk is some(begun) { trip.put_back(begun) }
  @choose(earlier.burr)
}
