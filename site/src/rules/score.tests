// The wool that's shown and the stars, if the allowances are 30 mm and 5 picks.
fn judged(burrs_left: Int, millimeters: F64, picks: Int) -> (Int, Int) {
  spent = Cost { wool: to_nearest(millimeters), picks }
  (spent.wool, Score { burrs_left, spent, allowed: Cost { wool: 30, picks: 5 } }.stars())
}

test judged {
  0, 30.4, 5 => (30, 3)
  0, 30.6, 5 => (31, 2)
  0, 30.4, 6 => (30, 2)
  0, 30.6, 6 => (31, 1)
  1, 2.0, 1  => (2, 0)
}
