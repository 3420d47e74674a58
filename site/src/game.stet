// The game that's being played, and everything that the player can do to it.
import extra/undo { History }
import ./address
import ./attention
import ./board { Board }
import ./generator { generate }
import ./levels { Level }
import ./links { after_link, must_ask }
import ./puzzle_ids { PuzzleId }
import ./puzzles { Puzzle }
import ./runs { all_runs }
import ./saves { saves }
import ./standings { standing_of }
import ./saved_games { SavedGame }

// A tab hears of no other's saves while it's busy, so this slow step comes before reading any.
var linked_puzzle = address.named_herd().map(id => generate(id.level, id.number))
live saved = saves(on.outside_change: catch_up())

pub var puzzle_id = first_id()
pub var board = saved_board(@linked_puzzle else generate(@puzzle_id.level, @puzzle_id.number))
var history = History<Board>.new()

// A link's colors, while the player is being asked whether they should replace their own.
var offered_colors: Text? = none

pub live is_asking = @offered_colors is not none
pub live can_undo = @history.can_undo()
pub live can_redo = @history.can_redo()
pub live can_start_over = @board != Board(@board.puzzle)
pub live herd = @board.puzzle.herd
pub live is_solved = @board.is_solved()
pub live repeated_homes = @board.repeated_homes()
pub live broken_pairs = @board.broken_pairs()
pub live standings = all_runs.map(run => standing_of(@board, run))
pub live placed_count = @standings.count(standing => standing.status == :placed)

// A link to a puzzle takes the place of whichever the player was at.
fn first_id() -> PuzzleId { address.named_herd() else @saved.latest() }

// A browser may load a link that the player never opens, so nothing is saved until the page is
// seen. Other tabs may have played on by then.
task arrive {
  while not Window.is_visible() { await Window.wait_for(["visibilitychange"]) }

  linked_colors = address.linked_colors()
  open(first_id())
  if linked_colors is some(letters) { offer_colors(letters) }

  // Back can open this herd again without loading the page.
  loop {
    await Window.wait_for(["pageshow"])
    @saved.visit(@puzzle_id)
  }
}

fn offer_colors(letters: Str) {
  if must_ask(@board, letters) { @offered_colors = letters } else { take_colors(letters) }
}

pub fn keep_own_colors() { @offered_colors = none }

pub fn use_offered_colors() {
  if @offered_colors.take() is some(letters) { take_colors(letters) }
}

// Undo only reaches back past a link if the player had colors of their own.
fn take_colors(letters: Str) {
  linked = after_link(@board, letters)
  if linked == @board { return }
  if @board.plates != @board.puzzle.givens { @history.record(@board) }
  @board = linked
  save()
}

pub fn open_level(level: Level) {
  if level != @puzzle_id.level { open(@saved.latest_at(level)) }
}

pub fn move_on(steps: Int) {
  if @puzzle_id.moved(steps) is some(id) { open(id) }
}

fn open(id: PuzzleId) {
  puzzle = if id == @puzzle_id { @board.puzzle } else { generate(id.level, id.number) }
  @puzzle_id = id
  load(saved_board(puzzle))
  @saved.visit(id)
  address.show(id)
  @offered_colors = none
  attention.dismiss()

  // The old checklist is removed, so it won't hear the mouse leave.
  attention.preview_run(none)
}

fn saved_board(puzzle: Puzzle) -> Board {
  played = @saved.game(@puzzle_id) else return Board(puzzle)
  Board.resume(puzzle, played.plates, played.notes)
}

// Another tab has saved, and it may have been playing this puzzle.
fn catch_up() {
  latest = saved_board(@board.puzzle)
  if latest != @board { load(latest) }
}

fn load(take loaded: Board) {
  @board = loaded
  @history.clear()
  attention.drop_hint()
  @saved.look_for_damage(@puzzle_id, current_game())
}

pub fn start_over() { commit(Board(@board.puzzle)) }

pub fn undo() {
  if @history.undo(edit @board) { after_change() }
}

pub fn redo() {
  if @history.redo(edit @board) { after_change() }
}

// A solved herd is left alone, so that a stray tap can't spoil it.
pub fn change(make_change: fn(edit Board)) {
  if @is_solved { return }
  var changed = @board
  make_change(edit changed)
  commit(changed)
}

fn commit(take changed: Board) {
  if changed == @board { return }
  @history.record(replace(edit @board, changed))
  after_change()
}

fn after_change() {
  attention.drop_hint()
  @saved.end_damage_warning()
  save()
}

fn save() {
  @saved.save_game(@puzzle_id, current_game())
  @saved.visit(@puzzle_id)
}

fn current_game() -> SavedGame { SavedGame { plates: @board.plates, notes: @board.notes } }
