// What has the hand. Only one thing has it at a time.
import ./checkpoint { Checkpoint }
import ./gesture { Gesture, Move }
import ./plane { Vec, distance }

// It's a tap until the pointer strays. A tap on a burr that was still on its stalk throws it.
pub data Drag {
  pointer: Int,
  start: Vec,
  tap_radius: F64,
  was_on_stalk: Bool,
  // If the burr was on the sleeve, this becomes the last move once the pointer strays.
  checkpoint: Checkpoint?,
  is_tap: Bool = true,
}

pub fn Drag.has_strayed(self, point: Vec) -> Bool { distance(point, @start) > @tap_radius }

pub type Control = idle | dragging(Drag) | performing(Gesture)

// The button's move that's running, if any.
pub fn Control.button(self) -> Move? {
  if self is :performing(motion) { motion.move } else { none }
}

pub fn Control.is_tap(self) -> Bool { self is :dragging(drag) and drag.is_tap }

pub fn Control.is_drag_by(self, pointer: Int) -> Bool {
  self is :dragging(drag) and drag.pointer == pointer
}
