import ./helpers { place_of, pressed, touch }

test "the trace keeps to its length, and stands still when nothing is held" {
  var sitting = pressed(1)
  before = copy sitting.notes.trace.samples
  sitting.advance(1.0)
  expect sitting.notes.trace.samples == before
  touch(edit sitting, place_of(sitting, 3))
  sitting.advance(5.0)
  expect sitting.notes.trace.samples.size == 120
}
