// The buttons under the stage, and the keys that do the same things.
import icons { Icon }
import widgets/shortcuts
import ./game
import ./rules/gesture { Move }
import ./sound

type Command = throw | perform(Move)

const commands: List<shortcuts.Command<Command>> = [
  shortcuts.Command { id: Command.throw, label: "Throw", keys: "t" },
  shortcuts.Command { id: Command.perform(:press), label: "Press", keys: "p" },
  shortcuts.Command { id: Command.perform(:pull), label: "Pull straight", keys: "s" },
  shortcuts.Command { id: Command.perform(:roll), label: "Roll off", keys: "r" },
]

var listener = shortcuts.Listener()

pub fn press_key(event: KeyEvent) {
  if @listener.press(event, commands) is some(command) { run(command) }
}

fn run(command: Command) {
  match command {
    :throw => game.throw_next()
    :perform(move) => game.perform(move)
  }
}

fn is_possible(command: Command) -> Bool {
  match command {
    :throw => game.sitting.can_throw()
    :perform(_) => game.tally.stuck > 0
  }
}

pub view Controls() {
  <div class="controls">
    <div class="moves" role="group" aria-label="Moves">
      for command in commands key command.label {
        <button
          aria-label={command.label}
          aria-keyshortcuts={command.keys}
          disabled={not is_possible(command.id)}
          on.click={run(command.id)}
        >
          {command.label}
          <shortcuts.KeyCaps keys={command.keys}/>
        </button>
      }
    </div>
    <div class="options">
      <button class="ghost" aria-pressed={game.is_slow} on.click={game.toggle_slow_motion()}>
        <Icon name={icons.snail}/>"Slow motion"
      </button>
      <button class="ghost" aria-pressed={sound.is_on} on.click={sound.toggle()}>
        <Icon name={if sound.is_on { icons.volume_2 } else { icons.volume_x }}/>"Sound"
      </button>
      <button class="ghost" on.click={game.start_over()}>
        <Icon name={icons.rotate_ccw}/>"Start over"
      </button>
    </div>
  </div>
}
