// The keyboard's shortcuts.
import widgets/shortcuts { Command }
import ./bench
import ./rules/stitch { column_count, row_count }
import ./rules/swatch { Move }

pub type Shortcut = make(Move) | left | right | undo

pub const named: List<Command<Shortcut>> = [
  Command { id: :left, label: "The column to the left", keys: "left" },
  Command { id: :right, label: "The column to the right", keys: "right" },
  Command { id: :make(:release), label: "Release a row", keys: "d" },
  Command { id: :make(:turn), label: "Turn the work", keys: "t" },
  Command { id: :make(:hook(:front)), label: "Hook from the front", keys: "f" },
  Command { id: :make(:hook(:rear)), label: "Hook from the rear", keys: "r" },
  Command { id: :make(:twist), label: "Twist", keys: "x" },
  Command { id: :make(:pin), label: "Pin the loop", keys: "p" },
  Command { id: :make(:needle), label: "Onto the needle", keys: "n" },
  Command { id: :undo, label: "Undo", keys: "mod+z" },
]

const commands = named + List.filled_by(row_count - 1, i => pull_command(i + 1))

// A strand is pulled by the last digit of its row's number.
fn pull_command(row: Int) -> Command<Shortcut> {
  Command { id: :make(:pull(row)), label: "Pull row {row + 1}", keys: "{(row + 1) % 10}" }
}

var listener = shortcuts.Listener()

pub fn press(event: KeyEvent) {
  if bench.is_debriefing { return }
  shortcut = @listener.press(event, commands) else return
  match shortcut {
    // A key that's held down would unravel a whole column in a moment.
    :make(move) => if not event.repeat { bench.make(move) }
    :left => step(-1)
    :right => step(1)
    :undo => bench.take_back()
  }
}

// The arrows go by the screen, on which the columns are numbered from either edge.
fn step(rightward: Int) {
  change = if bench.piece.facing == :right { -rightward } else { rightward }
  next = if bench.selected is some(at) { at + change } else { column_count / 2 }
  if 0 <= next < column_count { bench.select(next) }
}
