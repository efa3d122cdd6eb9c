// How things stood when a move began, which is what Put back goes back to.
import ./notebook { Notebook }
import ./walk { Walk }
import ./world { World }

pub type Checkpoint {
  // The burr that the move took.
  pub readonly burr: Int,
  pub readonly scene: World,
  pub readonly notes: Notebook,
  pub readonly walk: Walk?,
}
  claim @scene.hand is none

internal fn Checkpoint.new(burr: Int, scene: World, notes: Notebook, walk: Walk?) -> Checkpoint {
  proved require scene.hand is none

  Checkpoint { burr, scene, notes, walk }
}
