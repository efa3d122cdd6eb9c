// The page of a field notebook that lies beside the stage.
import ./game
import ./stage { Magnifier }

pub view Panel() {
  <aside aria-label="Field notes">
    <Magnifier/>
    <Tally/>
  </aside>
}

view Tally() {
  tally = game.tally

  <dl class="tally">
    <div>
      <dt><span class="bead"></span>"Catches on this burr"</dt>
      <dd id="catches">"{tally.catches}"</dd>
    </div>
    <div><dt>"Burrs on the sleeve"</dt><dd id="stuck">"{tally.stuck}"</dd></div>
    <div><dt>"Loops left standing"</dt><dd id="standing">"{tally.standing}"</dd></div>
  </dl>
}
