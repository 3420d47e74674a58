// The game that's being played, and everything that the player can do to it.
import ./board { Board }
import ./brushes { Brush }
import ./generator { generate }
import ./moves { Move }
import ./runs { Run, all_runs }
import ./standings { standing_of }

pub var board = Board(generate(:easy, 1))
pub var brush = Brush.cycle

// The run that was pressed in the checklist, and the one that the mouse is over.
pub var chosen_run: Run? = none
var previewed_run: Run? = none

pub live herd = @board.puzzle.herd
pub live is_solved = @board.is_solved()
pub live repeated_homes = @board.repeated_homes()
pub live broken_pairs = @board.broken_pairs()
pub live standings = all_runs.map(run => standing_of(@board, run))
pub live placed_count = @standings.count(standing => standing.status == :placed)

// The run whose homes are pointed out on the herd.
pub live shown_standing = (@previewed_run else @chosen_run).map(run => standing_of(@board, run))

pub fn choose_brush(chosen: Brush) { @brush = chosen }

pub fn toggle_run(run: Run) {
  @chosen_run = if @chosen_run == run { none } else { run }
}

pub fn preview_run(run: Run?) { @previewed_run = run }

// A solved herd is left alone, so that a stray tap can't spoil it.
pub fn use_brush(used: Brush, plate: Int) {
  if @is_solved { return }
  @board.paint(plate, used.recolor(@board.plates[plate]))
}

pub fn make(move: Move) {
  @board.make(move)
  @chosen_run = none
}
