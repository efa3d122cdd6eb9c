// The Gap allows 30 mm and 5 picks.
fn ending(wool: Int, picks: Int, burrs_left: Int = 0, hedge: Hedge = :gap) -> Score {
  Score { burrs_left, spent: Cost { wool, picks }, allowed: hedge.allowed }
}

test "a best goes by stars, then wool, then picks, and a tie or a loss leaves it" {
  var kept = Bests()
  expect not kept.record(:gap, ending(2, 1, burrs_left: 1)) and kept.on(:gap) is none
  expect kept.record(:stile, ending(60, 9, hedge: :stile)) and kept.record(:gap, ending(25, 7))
  for other in [ending(31, 4), ending(25, 7), ending(26, 6), ending(2, 1, burrs_left: 1)] {
    expect not kept.record(:gap, other) and kept.on(:gap) == ending(25, 7)
  }

  for better in [ending(25, 6), ending(29, 5)] {
    expect kept.record(:gap, better) and kept.on(:gap) == better
  }

  expect kept.on(:stile) == ending(60, 9, hedge: :stile) and kept.on(:thicket) is none
}
