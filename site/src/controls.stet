// The buttons under the stage, and the keys that do the same things.
import icons { Icon }
import widgets/shortcuts
import ./game
import ./rules/gesture { Move }
import ./sound

type Command = throw | perform(Move) | put_back | walk_home

const moves: List<shortcuts.Command<Command>> = [
  shortcuts.Command { id: Command.throw, label: "Throw", keys: "t" },
  shortcuts.Command { id: Command.perform(:press), label: "Press", keys: "p" },
  shortcuts.Command { id: Command.perform(:pull), label: "Pull straight", keys: "s" },
  shortcuts.Command { id: Command.perform(:roll), label: "Roll off", keys: "r" },
  shortcuts.Command { id: Command.put_back, label: "Put back", keys: "b" },
]

const walk_home = shortcuts.Command { id: Command.walk_home, label: "Walk home", keys: "w" }
const commands = moves + [walk_home]

var listener = shortcuts.Listener()

pub fn press_key(event: KeyEvent) {
  if @listener.press(event, commands) is some(command) { run(command) }
}

fn run(command: Command) {
  match command {
    :throw => game.throw_next()
    :perform(move) => game.perform(move)
    :put_back => game.put_back()
    :walk_home => game.open_chooser()
  }
}

fn is_possible(command: Command) -> Bool {
  match command {
    :throw => game.sitting.can_throw()
    :perform(_) => game.sitting.is_open() and game.tally.stuck > 0
    :put_back => game.sitting.can_put_back()
    :walk_home => true
  }
}

// A browser sends no click for a second finger, and Put back has to work while the first is
// dragging. If a click does follow, there's nothing left for it to put back.
fn lift_finger(command: Command, event: PointerEvent) {
  is_on_button = 0.0 <= event.x <= event.width and 0.0 <= event.y <= event.height
  if command == :put_back and event.touch and is_on_button { run(command) }
}

view CommandButton(command: shortcuts.Command<Command>, ...button) {
  <button
    ...
    aria-label={command.label}
    aria-keyshortcuts={command.keys}
    disabled={not is_possible(command.id)}
    on.click={run(command.id)}
    on.pointerup={lift_finger(command.id, event)}
  >
    {command.label}
    <shortcuts.KeyCaps keys={command.keys}/>
  </button>
}

pub view Controls() {
  <div class="controls">
    <div class="moves" role="group" aria-label="Moves">
      for command in moves key command.label { <CommandButton command={command}/> }
    </div>
    <div class="options">
      <CommandButton command={walk_home} class="walk-home"/>
      <button class="ghost" aria-pressed={game.is_slow} on.click={game.toggle_slow_motion()}>
        <Icon name={icons.snail}/>"Slow motion"
      </button>
      <button class="ghost" aria-pressed={sound.is_on} on.click={sound.toggle()}>
        <Icon name={if sound.is_on { icons.volume_2 } else { icons.volume_x }}/>"Sound"
      </button>
      <button class="ghost" on.click={game.start_over()}>
        <Icon name={icons.rotate_ccw}/>"Start over"
      </button>
    </div>
  </div>
}
