// The game that's being played, and everything that the player can do to it.
import ./board { Board }
import ./brushes { Brush }
import ./generator { generate }
import ./hints { Hint, follow, hint_for }
import ./moves { Move }
import ./runs { Run, all_runs }
import ./standings { standing_of }

pub var board = Board(generate(:easy, 1))
pub var brush = Brush.cycle

// The run that was pressed in the checklist, and the one that the mouse is over.
pub var chosen_run: Run? = none
var previewed_run: Run? = none

// A hint lasts until the board changes.
pub var hint: Hint? = none

pub live herd = @board.puzzle.herd
pub live is_solved = @board.is_solved()
pub live repeated_homes = @board.repeated_homes()
pub live broken_pairs = @board.broken_pairs()
pub live standings = all_runs.map(run => standing_of(@board, run))
pub live placed_count = @standings.count(standing => standing.status == :placed)

// The run whose homes are pointed out on the herd. A hint has the herd to itself.
pub live shown_standing = if @hint is none {
  (@previewed_run else @chosen_run).map(run => standing_of(@board, run))
} else {
  none
}

pub fn choose_brush(chosen: Brush) { @brush = chosen }

pub fn toggle_run(run: Run) {
  @chosen_run = if @chosen_run == run { none } else { run }
  @hint = none
}

pub fn preview_run(run: Run?) { @previewed_run = run }

pub fn ask_for_hint() {
  @hint = hint_for(@board)
  @chosen_run = none
}

pub fn follow_hint() {
  followed = @hint else return
  change(it => follow(edit it, followed))
}

pub fn use_brush(used: Brush, plate: Int) {
  change(it => it.paint(plate, used.recolor(it.plates[plate])))
}

pub fn make(move: Move) {
  change(it => it.make(move))
  @chosen_run = none
}

// A solved herd is left alone, so that a stray tap can't spoil it.
fn change(make_change: fn(edit Board)) {
  if @is_solved { return }
  var changed = @board
  make_change(edit changed)
  if changed == @board { return }
  @board = changed
  @hint = none
}
