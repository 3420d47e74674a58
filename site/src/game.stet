// The game that's being played, and everything that the player can do to it.
import ./board { Board }
import ./brushes { Brush }
import ./generator { generate }

pub var board = Board(generate(:easy, 1))
pub var brush = Brush.cycle

pub live herd = @board.puzzle.herd
pub live is_solved = @board.is_solved()
pub live repeated_homes = @board.repeated_homes()
pub live broken_pairs = @board.broken_pairs()

pub fn choose_brush(chosen: Brush) { @brush = chosen }

// A solved herd is left alone, so that a stray tap can't spoil it.
pub fn use_brush(used: Brush, plate: Int) {
  if @is_solved { return }
  @board.paint(plate, used.recolor(@board.plates[plate]))
}
