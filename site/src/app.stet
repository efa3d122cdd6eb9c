import ./panel { Panel }
import ./stage { Stage }

view Page() {
  <main class="dark">
    <h1>"Burrs " <em>"from the hedge"</em></h1>
    <Stage/>
    <Panel/>
  </main>
}
