// The keyboard.
import widgets/shortcuts { Command }
import ./cast
import ./deal { Seat, seat_count }
import ./game
import ./session { moves_made }

pub type Action = rope(Seat) | shake | drop_rope | pause

pub const general: List<Command<Action>> = [
  Command { id: :shake, label: "Shake on it", keys: "enter" },
  Command { id: :drop_rope, label: "Drop the rope", keys: "escape" },
  Command { id: :pause, label: "Pause, or go on", keys: "p" },
]

const unshifted = general + List.filled_by(seat_count, seat => trader_command(seat))

// A letter does the same with Shift held.
const commands = unshifted
  + unshifted.filter(it => it.keys.size == 1).map(it => Command { ..it, keys: "shift+{it.keys}" })

const paused_commands = commands.filter(it => it.id == :pause)

fn trader_command(seat: Seat) -> Command<Action> {
  Command {
    id: :rope(seat),
    label: cast.name(seat),
    keys: cast.name(seat).first_bytes(1).lower_ascii(),
  }
}

var listener = shortcuts.Listener()

pub fn press(event: KeyEvent) {
  if event.repeat { return }
  if game.phase == :paused {
    if @listener.press(event, paused_commands) is not none { game.resume() }
  } else if game.phase == :trading and @listener.press(event, commands) is some(chosen) {
    carry_out(chosen)
  }
}

fn carry_out(chosen: Action) {
  claim moves_made() <= 1

  match chosen {
    :rope(seat) => {
      game.toggle(seat)

      // Otherwise Enter might go to a button that was pressed earlier.
      Window.focus("seat-{seat}")
    }
    :shake => game.shake()
    :drop_rope => game.drop_rope()
    :pause => game.pause()
  }
}
