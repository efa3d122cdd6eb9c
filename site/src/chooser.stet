// The dialog that offers the three hedges.
import widgets/dialog
import ./game
import ./outcome { Stars }
import ./rules/hedges { Hedge }

pub view Chooser() {
  <dialog.Dialog aria-label="Choose a hedge" on.close={game.close_chooser()}>
    <h2>"Walk home"</h2>
    <p>
      "Clear your sleeve before you reach the door for one star. Earn another for sparing the wool, "
      "and another for using few picks. Each move or drag is a pick."
    </p>
    <div class="hedges">
      for hedge in Hedge.all {
        <button id="hedge-{hedge.name}" on.click={game.walk_home(hedge)}>
          <strong>{hedge.title}</strong>
          <span>"{hedge.throws().size} burrs in {hedge.seconds} seconds"</span>
          <span>"Allows {hedge.allowed.wool} mm of wool and {hedge.allowed.picks} picks"</span>
          <small class="best">
            if game.best_wins.on(hedge) is some(best) {
              <Stars count={best.stars()}/>
              "Best: {best.spent.wool} mm, {best.spent.picks.with_noun("pick", "picks")}"
            } else {
              "No win yet"
            }
          </small>
        </button>
      }
    </div>
    <button class="ghost" on.click={game.close_chooser()}>"Not now"</button>
  </dialog.Dialog>
}
