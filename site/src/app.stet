import widgets/tooltips
import ./controls { Controls }
import ./hint { Hint }
import ./panel { Panel }
import ./sound { Speaker, WebAudio }
import ./stage { Stage }

with Speaker = WebAudio {}

view Page() {
  <main
    class="dark"
    on.pointerdown={if not event.touch { sound.wake() }}
    on.pointerup={sound.wake()}
    on.keydown={
      sound.wake()
      controls.press_key(event)
    }
  >
    <h1>"Burrs " <em>"from the hedge"</em></h1>
    <Stage/>
    <footer><Hint/><Controls/></footer>
    <Panel/>
    <tooltips.Tooltips/>
  </main>
}
