// A move that's put back and made again starts as it did. The page calls nothing here.
part of play

// `later` is the sitting at any time while this move is still the last. Made again after Put back,
// the move starts from the very same world, with the hand steered in the same way. Press is only
// tested, since its choice of burr goes by distances.
pub proof fn a_move_starts_again_as_it_did(before: Play, move: Move, later: Play) {
  claim if after_move(before, move) returns first {
    if after_retry(later, move) returns second {
      if not identical(first, before)
          and identical(later.last_move, first.last_move)
          and later.is_open()
          and move != :press {
        identical(second.scene, first.scene) and identical(second.control, first.control)
      }
    }
  }
}

fn after_move(take sitting: Play, move: Move) -> Play {
  sitting.perform(move)
  sitting
}

fn after_retry(take sitting: Play, move: Move) -> Play {
  sitting.put_back()
  sitting.perform(move)
  sitting
}
