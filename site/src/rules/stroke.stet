// A stroke is a drag or a button's move. It decides which card a removal goes to.
import ./burr { Burr }
import ./control { Control }
import ./gesture { Move }
import ./plane { distance }

// A burr that has turned this far in its last stroke, in radians, was rolled off.
const rolling_turn = 0.6

// So was one that has turned less, but by a radian for each time that it has moved this far.
const travel_per_radian = 50.0

pub table Style | title: Str {
  straight      | "Straight pull"
  rolled        | "Rolling peel"
}

// `first` is how the burr in the hand lay when it was taken, or when its clump last caught a loop,
// and `last` is how it lay in the latest step. A drag has no `button`.
pub data Stroke { burr: Int, first: Burr, last: Burr, button: Move? }

// The card for a burr that comes clear after this stroke. A button's move that's running by then
// has the last word. In a clump its burr may turn any way, so only a drag goes by how it moved.
pub fn Stroke.card(self, control: Control) -> Style? {
  match if control is :performing(_) { control.button() } else { @button } {
    some(:press) => none
    some(:pull) => :straight
    some(:roll) => :rolled
    none => @style_of_drag()
  }
}

fn Stroke.style_of_drag(self) -> Style {
  least_turn = min(distance(@first.position, @last.position) / travel_per_radian, rolling_turn)
  if (@last.angle - @first.angle).abs() > least_turn { :rolled } else { :straight }
}
