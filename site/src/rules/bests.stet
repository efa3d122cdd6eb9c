// Each hedge's best win. Only its figures are saved, so its stars can't disagree with them.
import json { Json }
import ./hedges { Hedge }
import ./meaning { rank_of }
import ./score { Cost, Score }

pub type Bests { wins: Map<Hedge, Cost> = Map() }
pub Bests is Json

pub fn Bests.new() -> Bests { Bests {} }

pub fn Bests.on(self, hedge: Hedge) -> Score? {
  Score { burrs_left: 0, spent: try @wins.get(hedge), allowed: hedge.allowed }
}

// Returns whether this result is the hedge's new best.
pub fn Bests.record(edit self, hedge: Hedge, latest: Score) -> Bool {
  require latest.allowed == hedge.allowed

  claim result
    == (latest.burrs_left == 0 and match old @on(hedge) {
      some(best) => rank_of(latest) < rank_of(best)
      none => true
    })

  claim if result { @on(hedge) == latest } else { identical(self, old self) }
  claim every other: Hedge { other == hedge or @on(other) == old @on(other) }

  // No best is lost, or gets worse.
  claim every other: Hedge {
    if old @on(other) is some(best) { @on(other) is some(now) and rank_of(now) <= rank_of(best) }
  }

  if not latest.is_won() { return false }
  if @on(hedge) is some(best) and not beats(latest, best) { return false }
  @wins[hedge] = latest.spent
  true
}

fn beats(a: Score, b: Score) -> Bool {
  if a.stars() != b.stars() { return a.stars() > b.stars() }
  if a.spent.wool != b.spent.wool { return a.spent.wool < b.spent.wool }
  a.spent.picks < b.spent.picks
}
