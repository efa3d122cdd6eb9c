// Five things to try. The page suggests the first that's left, but they can be done in any order.
import ./notebook { Notebook }
import ./plane { vec }
import ./world { World }

pub table Lesson | title: Str              | hint: Str {
  throw          | "Throw one."            | "Flick a burr from the hedge at the sleeve, or just tap it."
  press          | "Press it in."          | "Push a burr into the wool until it holds ten loops."
  pull           | "Pull it straight off." | "Drag a burr slowly away from the arm, and the cloth comes too."
  roll           | "Now roll one off."     | "Press another in, and then drag it sideways, lifting a little."
  clump          | "Make a clump."         | "Burrs hook each other as well. Get three to hang together."
}

// `last_off_stalk` is the burr that the player last took from the hedge.
pub fn Lesson.is_met(self, scene: World, notes: Notebook, last_off_stalk: Int?) -> Bool {
  match self {
    :throw => last_off_stalk is some(id) and scene.footing(id) is not none
    :press => is_pressed_in(scene)
    :pull => notes.latest.has(:straight)
    :roll => notes.latest.has(:rolled)
    :clump => scene.ids().any(id => scene.catches.clump_of(id).size >= 3)
  }
}

fn is_pressed_in(scene: World) -> Bool {
  fingers = scene.hand else return false
  side = scene.footing(fingers.burr) else return false
  pressure = fingers.pressure(scene.burrs[fingers.burr], vec(0.0, -side.outward))
  pressure > 0.1 and scene.catches.loops_held_by(fingers.burr) >= 10
}
