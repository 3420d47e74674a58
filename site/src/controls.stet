// What a press on a plate, a tag or a hint does to the game, by mouse or by keyboard.
import ./attention
import ./brushes { Brush }
import ./game
import ./hints { follow, hint_for }
import ./moves { Move }

pub var brush = Brush.cycle
pub var is_noting = false

pub fn choose_brush(chosen: Brush) { @brush = chosen }

pub fn toggle_notes() { @is_noting = not @is_noting }

pub fn use_brush(used: Brush, plate: Int) {
  game.change(it => used.press(edit it, plate, @is_noting))
}

// Returns whether that put the run down. If it only changed a note, the run stays chosen.
pub fn press_tag(move: Move) -> Bool {
  if @is_noting or game.board.notes.has(move) {
    game.change(it => it.flip(move))
    return false
  }

  game.change(it => it.make(move))
  attention.dismiss()
  true
}

pub fn ask_for_hint() { attention.show_hint(hint_for(game.board)) }

pub fn follow_hint() {
  followed = attention.hint else return
  game.change(it => follow(edit it, followed))
}
