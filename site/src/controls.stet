// The keys and the buttons that work on the road.
import icons { Icon }
import widgets/shortcuts { Command, KeyCaps }
import ./art/portraits { SatchelPortrait, WatchPortrait }
import ./game
import ./move { Move }
import ./taps { RoadButton }

const commands: List<Command<Move>> = [
  Command { id: :left, label: "Left", keys: "left" },
  Command { id: :satchel, label: "Satchel", keys: "space" },
  Command { id: :satchel, label: "Satchel", keys: "down" },
  Command { id: :right, label: "Right", keys: "right" },
  Command { id: :watch, label: "Watch", keys: "up" },
  Command { id: :pause, label: "Pause", keys: "escape" },
  Command { id: :take_back, label: "Take it back", keys: "backspace" },
]

var listener = shortcuts.Listener()

// A key that's held down counts once, or it would answer signs that haven't been read.
pub fn press(event: KeyEvent) {
  if game.screen != :road { return }
  move = @listener.press(event, commands) else return
  if not event.repeat { game.make(move) }
}

pub view Controls() {
  <nav class="controls" aria-label="Controls">
    <Control move={:left}><Icon name={icons.arrow_big_left}/></Control>
    <Control move={:watch}><WatchPortrait/></Control>
    <Control move={:satchel}><SatchelPortrait/></Control>
    <Control move={:right}><Icon name={icons.arrow_big_right}/></Control>
  </nav>
}

view Control(move: Move, children: view()) {
  command = commands.first_where(command => command.id == move) else return

  <RoadButton
    move={move}
    class="control"
    class.turn={move is :left | :right}
    aria-label={command.label}
  >
    children()
    <span>{command.label}</span>
    <span class="key"><KeyCaps keys={command.keys}/></span>
  </RoadButton>
}
