import ./play { Play }

test "the opening burrs earn the player nothing" {
  var sitting = Play(each(0..6))
  sitting.advance(2.0)
  expect sitting.learned.size == 0 and sitting.next_lesson() == :throw
}

test "a lesson that's done early is skipped when its turn comes" {
  var sitting = Play(1)
  sitting.advance(2.0)
  sitting.perform(:press)
  for _ in 0..20 { sitting.advance(0.1) }
  expect sitting.next_lesson() == :throw
  sitting.throw_next()
  sitting.advance(1.0)
  expect sitting.next_lesson() == :pull
}
