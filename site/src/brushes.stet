// What pressing a plate does to it.
import ./board { Board }
import ./moves { Move }
import ./runs { Color }

pub type Brush = cycle | paint(Color) | erase

pub fn Brush.press(self, edit board: Board, plate: Int, is_noting: Bool) {
  require 0 <= plate < board.plates.size
  spec is_blank = old board.plates[plate] is none
  spec is_for_notes = if self is :erase { is_blank } else { is_noting }

  // A press changes colors or notes, and never both.
  claim if is_for_notes { board.plates == old board.plates } else { board.notes == old board.notes }
  claim if not is_blank { board.notes == old board.notes }

  // No note stops the player painting a plate.
  claim if not is_for_notes and not board.is_given(plate) {
    board.plates[plate] == @color_after(old board.plates[plate])
  }

  // A color's brush crosses that color out or restores it, unless it's the plate's last. The
  // cycling brush steps through one color at a time, and the eraser restores them all.
  spec crossed = (old board).crossed_colors(plate)
  claim if is_blank and is_for_notes {
    every color: Color {
      board.notes.has(:color_plate(plate, color)) == match self {
        :paint(own) => if color != own {
          crossed.has(color)
        } else {
          not crossed.has(own) and crossed.size < 2
        }
        :cycle => match color {
          :red => crossed.is_empty()
          :gold => crossed == [:red]
          :blue => crossed == [:gold]
        }
        :erase => false
      }
    }
  }

  // Whatever the press does, it's to this plate alone.
  claim every other in 0..board.plates.size {
    other == plate or board.plates[other] == old board.plates[other]
  }

  claim every note: Move {
    if not (note is :color_plate(own, _) and own == plate) {
      board.notes.has(note) == (old board.notes).has(note)
    }
  }

  is_colored = board.plates[plate] is not none
  match self {
    :erase if not is_colored => clear_notes(edit board, plate)
    :paint(color) if is_noting => if not is_colored { board.flip(:color_plate(plate, color)) }
    :cycle if is_noting => if not is_colored { cycle_notes(edit board, plate) }
    else => board.paint(plate, @color_after(board.plates[plate]))
  }
}

fn clear_notes(edit board: Board, plate: Int) {
  board.restore(:color_plate(plate, :red))
  board.restore(:color_plate(plate, :gold))
  board.restore(:color_plate(plate, :blue))
}

fn cycle_notes(edit board: Board, plate: Int) {
  crossed = board.crossed_colors(plate)
  clear_notes(edit board, plate)
  if crossed.size < 2 and next_in_cycle(crossed.first()) is some(color) {
    board.cross_out(:color_plate(plate, color))
  }
}

// Painting a plate with the color that it already has clears it, so a slip takes one press to mend.
fn Brush.color_after(self, color: Color?) -> Color? {
  match self {
    :cycle => next_in_cycle(color)
    :paint(own) => if color == own { none } else { own }
    :erase => none
  }
}

table next_in_cycle(color: Color?) -> Color? {
  none        => :red
  some(:red)  => :gold
  some(:gold) => :blue
  some(:blue) => none
}
