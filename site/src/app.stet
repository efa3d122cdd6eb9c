import widgets/tooltips
import ./chooser { Chooser }
import ./controls { Controls }
import ./game
import ./hint { Hint }
import ./journey { Journey }
import ./outcome { Outcome }
import ./panel { Panel }
import ./sound { Speaker, WebAudio }
import ./stage { Stage }

with Speaker = WebAudio {}

view Page() {
  <main
    class="dark"
    on.pointerdown={if not event.touch { sound.wake() }}
    on.pointerup={sound.wake()}
    on.keydown={
      sound.wake()
      controls.press_key(event)
    }
  >
    <h1>"Burrs " <em>"from the hedge"</em></h1>
    <Stage/>
    if game.sitting.walk is some(trip) and trip.phase == :over { <Outcome trip={trip}/> }
    <footer>
      if game.sitting.walk is some(trip) { <Journey trip={trip}/> } else { <Hint/> }
      <Controls/>
    </footer>
    <Panel/>
    if game.is_choosing { <Chooser/> }
    <tooltips.Tooltips/>
  </main>
}
