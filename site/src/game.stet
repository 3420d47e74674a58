// The herd that's open, with its board and the steps for undo. Every change to it is saved.
import extra/undo { History }
import ./address
import ./attention
import ./board { Board }
import ./generator { generate }
import ./links { after_link }
import ./puzzle_ids { PuzzleId }
import ./runs { all_runs }
import ./saved_games { SavedGame }
import ./saves { saves }
import ./standings { standing_of }

data OpenHerd { id: PuzzleId, board: Board }

// A tab hears of no other's saves while it's busy, so a link's puzzle, which is slow to make, comes
// before `saved` reads any. With no link, this is none until the page arrives.
var current: OpenHerd? = address.named_herd().map(unplayed)
var history = History<Board>.new()
pub live saved = saves(on.outside_change: catch_up())

pub live puzzle_id = (@current else panic("the page arrives before it's drawn")).id
pub live board = (@current else panic("the page arrives before it's drawn")).board
pub live herd = @board.puzzle.herd
pub live can_undo = @history.can_undo()
pub live can_redo = @history.can_redo()
pub live can_start_over = @board != Board(@board.puzzle)
pub live is_solved = @board.is_solved()
pub live repeated_homes = @board.repeated_homes()
pub live broken_pairs = @board.broken_pairs()
pub live standings = all_runs.map(run => standing_of(@board, run))
pub live placed_count = @standings.count(standing => standing.status == :placed)

fn unplayed(id: PuzzleId) -> OpenHerd {
  OpenHerd { id, board: Board(generate(id.level, id.number)) }
}

// Puts a herd on the page as it's saved, and saves nothing.
pub fn show(id: PuzzleId) {
  if @current?.id != id { @current = unplayed(id) }
  load(saved_board())
}

// Shows a herd, and makes it the player's place.
pub fn open(id: PuzzleId) {
  show(id)
  @saved.look_for_damage(id, as_saved())
  @saved.visit(id)
}

// Another tab has saved, and it may have been playing this herd.
fn catch_up() {
  latest = saved_board()
  if latest == @board { return }
  load(latest)
  @saved.look_for_damage(@puzzle_id, as_saved())
}

fn saved_board() -> Board {
  played = @saved.game(@puzzle_id) else return Board(@board.puzzle)
  Board.resume(@board.puzzle, played.plates, played.notes)
}

fn load(take loaded: Board) {
  set_board(loaded)
  @history.clear()
}

// A solved herd is left alone, so that a stray tap can't spoil it.
pub fn change(make_change: fn(edit Board)) {
  if @is_solved { return }
  var changed = @board
  make_change(edit changed)
  take_step(changed)
}

pub fn start_over() { take_step(Board(@board.puzzle)) }

fn take_step(take changed: Board) {
  if changed == @board { return }
  @history.record(@board)
  play_on(changed)
}

pub fn undo() {
  var earlier = @board
  if @history.undo(edit earlier) { play_on(earlier) }
}

pub fn redo() {
  var later = @board
  if @history.redo(edit later) { play_on(later) }
}

// A player who changes the board has had their chance to read a warning of damage.
fn play_on(take changed: Board) {
  @saved.end_damage_warning()
  commit(changed)
}

// This leaves a warning of damage up on purpose. A link's colors can come in the same moment as the
// warning, which the player would then never see.
pub fn take_link_colors(letters: Str) {
  linked = after_link(@board, letters)
  if linked == @board { return }

  // Undo only reaches back past a link if the player had colors of their own.
  if @board.plates != @board.puzzle.givens { @history.record(@board) }
  commit(linked)
}

fn commit(take changed: Board) {
  set_board(changed)
  @saved.save_game(@puzzle_id, as_saved())
  @saved.visit(@puzzle_id)
}

fn set_board(take next: Board) {
  @current = OpenHerd { id: @puzzle_id, board: next }
  attention.drop_hint()
}

fn as_saved() -> SavedGame { SavedGame { plates: @board.plates, notes: @board.notes } }
