// The page of a field notebook that lies beside the stage.
import ./chart { StrainChart }
import ./game
import ./rules/stroke { Style }
import ./stage { Magnifier }

pub view Panel() {
  <aside aria-label="Field notes">
    <Magnifier/>
    <Tally/>
    <StrainChart trace={game.sitting.notes.trace.samples}/>
    <Removals/>
  </aside>
}

view Tally() {
  tally = game.tally

  <dl class="tally">
    <div>
      <dt><span class="bead"></span>"This burr’s catches"</dt>
      <dd id="catches">"{tally.catches}"</dd>
    </div>
    <div><dt>"Burrs on the sleeve"</dt><dd id="stuck">"{tally.stuck}"</dd></div>
    <div><dt>"Loops left standing"</dt><dd id="standing">"{tally.standing}"</dd></div>
  </dl>
}

// The last removal in each style, side by side.
view Removals() {
  <dl class="removals">
    for style in Style.all {
      <div id="last-{style.name}">
        <dt>{style.title}</dt>
        if game.sitting.notes.latest.get(style) is some(removal) {
          <dd class="peak">"{removal.newtons.to_fixed(2)} N"</dd>
          <dd>"freed {removal.hooks} hooks"</dd>
          <dd>"cloth lifted {removal.millimeters.to_fixed(0)} mm"</dd>
        } else {
          <dd>"Take a burr off this way to see what it costs."</dd>
        }
      </div>
    }
  </dl>
}
