// What a walk home earns. It's judged on whole numbers, which are the ones that the page shows.
import json { Json }

pub type Count = Int where it >= 0

// What a walk has cost, or is allowed to. The wool is in millimeters.
pub data Cost { wool: Count, picks: Count }
Cost is Json

pub data Score { burrs_left: Int, spent: Cost, allowed: Cost }

pub type Star = sleeve | wool | picks

pub fn Score.is_won(self) -> Bool { @burrs_left == 0 }

// Whether the figure that this star depends on is good enough. It takes a win as well.
pub fn Score.meets(self, star: Star) -> Bool {
  match star {
    :sleeve => @is_won()
    :wool => @spent.wool <= @allowed.wool
    :picks => @spent.picks <= @allowed.picks
  }
}

pub fn Score.earns(self, star: Star) -> Bool { @is_won() and @meets(star) }

pub fn Score.stars(self) -> Int {
  spec is_gentle = @spent.wool <= @allowed.wool
  spec is_deft = @spent.picks <= @allowed.picks
  claim (result == 0) == (@burrs_left != 0)
  claim if @burrs_left == 0 {
    result == 1 + (if is_gentle { 1 } else { 0 }) + (if is_deft { 1 } else { 0 })
  }

  Star.all.count(star => @earns(star))
}

pub fn to_nearest(millimeters: F64) -> Int {
  millimeters.round().to_int() else panic("a length is a number")
}
