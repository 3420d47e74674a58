// Playing by keyboard. Tab stops at one plate, the cursor, and the arrow keys move it.
import widgets/shortcuts { Command, Listener }
import ./attention
import ./brushes { Brush }
import ./controls
import ./game
import ./herd { Herd }

pub type Action =
  | walk(down: Int, right: Int)
  | press
  | apply(Brush)
  | toggle_notes
  | hint
  | follow_hint
  | undo
  | redo
  | dismiss

// These act on the plate that has the focus.
pub const plate_commands: List<Command<Action>> = [
  Command { id: :walk(0, -1), label: "Toward the head", keys: "left" },
  Command { id: :walk(0, 1), label: "Toward the tail", keys: "right" },
  Command { id: :walk(-1, 0), label: "The animal above", keys: "up" },
  Command { id: :walk(1, 0), label: "The animal below", keys: "down" },
  Command { id: :press, label: "Press the plate", keys: "space" },
  Command { id: :apply(:paint(:red)), label: "Red", keys: "r" },
  Command { id: :apply(:paint(:gold)), label: "Gold", keys: "g" },
  Command { id: :apply(:paint(:blue)), label: "Blue", keys: "b" },
  Command { id: :apply(:erase), label: "Erase", keys: "backspace" },
]

pub const page_commands: List<Command<Action>> = [
  Command { id: :toggle_notes, label: "Notes on or off", keys: "n" },
  Command { id: :hint, label: "Hint", keys: "h" },
  Command { id: :follow_hint, label: "Follow the hint", keys: "f" },
  Command { id: :dismiss, label: "Put a hint or run away", keys: "escape" },
  Command { id: :undo, label: "Undo", keys: "mod+z" },
  Command { id: :redo, label: "Redo", keys: "mod+shift+z" },
]

var listener = Listener()
var last_focused = 0

// A newly opened herd may have fewer plates than the one before.
pub live cursor = min(@last_focused, game.herd.plate_count() - 1)

pub fn move_cursor(plate: Int) { @last_focused = plate }

pub fn hear(key: KeyEvent, commands: [Command<Action>]) {
  pressed = @listener.press(key, commands) else return

  // A held key only goes on walking, undoing or redoing. A second press would change the color.
  if key.repeat and pressed is not :walk(_, _) | :undo | :redo { return }
  match pressed {
    :walk(down, right) => Window.focus("plate-{next_plate(game.herd, @cursor, down, right)}")
    :press => controls.use_brush(controls.brush, @cursor)
    :apply(brush) => controls.use_brush(brush, @cursor)
    :toggle_notes => controls.toggle_notes()
    :hint => controls.ask_for_hint()
    :follow_hint => controls.follow_hint()
    :undo => game.undo()
    :redo => game.redo()
    :dismiss => attention.dismiss()
  }
}

// Animals differ in length, so this settles for the nearest plate on the one that's reached.
fn next_plate(herd: Herd, plate: Int, down: Int, right: Int) -> Int {
  from = herd.spots[plate]
  nearest = herd.spots
      .filter(spot => spot.animal == from.animal + down)
      .min_by(spot => (spot.column - from.column - right).abs())
    else return plate
  herd.spots.find(nearest) else panic("the spot came from this list")
}
