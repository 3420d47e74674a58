// The game that's being played, and everything that the player can do to it.
import extra/undo { History }
import ./address
import ./board { Board }
import ./brushes { Brush }
import ./generator { generate }
import ./hints { Hint, follow, hint_for }
import ./levels { Level }
import ./links { after_link, must_ask }
import ./moves { Move }
import ./puzzle_ids { PuzzleId }
import ./puzzles { Puzzle }
import ./runs { Run, all_runs }
import ./saves { saves }
import ./standings { standing_of }
import ./saved_games { SavedGame }

// A tab hears of no other's saves while it's busy, so this slow step comes before reading any.
var linked_puzzle = address.named_herd().map(id => generate(id.level, id.number))
live saved = saves(on.outside_change: catch_up())

pub var puzzle_id = first_id()
pub var board = saved_board(@linked_puzzle else generate(@puzzle_id.level, @puzzle_id.number))
var history = History<Board>.new()
pub var brush = Brush.cycle
pub var is_noting = false

// The run that was pressed in the checklist, and the one that the mouse is over.
pub var chosen_run: Run? = none
var previewed_run: Run? = none

// A hint lasts until the board changes.
pub var hint: Hint? = none

// A link's colors, while the player is being asked whether they should replace their own.
var offered_colors: Text? = none

pub live is_asking = @offered_colors is not none
pub live can_undo = @history.can_undo()
pub live can_redo = @history.can_redo()
pub live can_start_over = @board != Board(@board.puzzle)
pub live herd = @board.puzzle.herd
pub live is_solved = @board.is_solved()
pub live repeated_homes = @board.repeated_homes()
pub live broken_pairs = @board.broken_pairs()
pub live standings = all_runs.map(run => standing_of(@board, run))
pub live placed_count = @standings.count(standing => standing.status == :placed)

// The run whose homes are pointed out on the herd. While the card is about a hint or a chosen run,
// that has the herd to itself, wherever the mouse lies.
pub live shown_standing = if @hint is none {
  (@chosen_run else @previewed_run).map(run => standing_of(@board, run))
} else {
  none
}

// A link to a puzzle takes the place of whichever the player was at.
fn first_id() -> PuzzleId { address.named_herd() else @saved.latest() }

// A browser may load a link that the player never opens, so nothing is saved until the page is
// seen. Other tabs may have played on by then.
task arrive {
  while not Window.is_visible() { await Window.wait_for(["visibilitychange"]) }

  linked_colors = address.linked_colors()
  open(first_id())
  if linked_colors is some(letters) { offer_colors(letters) }

  // Back can open this herd again without loading the page.
  loop {
    await Window.wait_for(["pageshow"])
    @saved.visit(@puzzle_id)
  }
}

fn offer_colors(letters: Str) {
  if must_ask(@board, letters) { @offered_colors = letters } else { take_colors(letters) }
}

pub fn keep_own_colors() { @offered_colors = none }

pub fn use_offered_colors() {
  if @offered_colors.take() is some(letters) { take_colors(letters) }
}

// Undo only reaches back past a link if the player had colors of their own.
fn take_colors(letters: Str) {
  linked = after_link(@board, letters)
  if linked == @board { return }
  if @board.plates != @board.puzzle.givens { @history.record(@board) }
  @board = linked
  save()
}

pub fn open_level(level: Level) {
  if level != @puzzle_id.level { open(@saved.latest_at(level)) }
}

pub fn move_on(steps: Int) {
  if @puzzle_id.moved(steps) is some(id) { open(id) }
}

fn open(id: PuzzleId) {
  puzzle = if id == @puzzle_id { @board.puzzle } else { generate(id.level, id.number) }
  @puzzle_id = id
  load(saved_board(puzzle))
  @saved.visit(id)
  address.show(id)
  @offered_colors = none
  @chosen_run = none

  // The old checklist is removed, so it won't hear the mouse leave.
  @previewed_run = none
}

fn saved_board(puzzle: Puzzle) -> Board {
  played = @saved.game(@puzzle_id) else return Board(puzzle)
  Board.resume(puzzle, played.plates, played.notes)
}

// Another tab has saved, and it may have been playing this puzzle.
fn catch_up() {
  latest = saved_board(@board.puzzle)
  if latest != @board { load(latest) }
}

fn load(take loaded: Board) {
  @board = loaded
  @history.clear()
  @hint = none
  @saved.look_for_damage(@puzzle_id, current_game())
}

pub fn choose_brush(chosen: Brush) { @brush = chosen }

pub fn toggle_notes() { @is_noting = not @is_noting }

pub fn toggle_run(run: Run) {
  @chosen_run = if @chosen_run == run { none } else { run }
  @hint = none
}

pub fn preview_run(run: Run?) { @previewed_run = run }

pub fn ask_for_hint() {
  @hint = hint_for(@board)
  @chosen_run = none
}

pub fn dismiss() {
  @hint = none
  @chosen_run = none
}

pub fn follow_hint() {
  followed = @hint else return
  change(it => follow(edit it, followed))
}

pub fn use_brush(used: Brush, plate: Int) { change(it => used.press(edit it, plate, @is_noting)) }

// Returns whether that put the run down. If it only changed a note, the run stays chosen.
pub fn press_tag(move: Move) -> Bool {
  if @is_noting or @board.notes.has(move) {
    change(it => it.flip(move))
    return false
  }

  change(it => it.make(move))
  @chosen_run = none
  true
}

pub fn start_over() { commit(Board(@board.puzzle)) }

pub fn undo() {
  if @history.undo(edit @board) { after_change() }
}

pub fn redo() {
  if @history.redo(edit @board) { after_change() }
}

// A solved herd is left alone, so that a stray tap can't spoil it.
fn change(make_change: fn(edit Board)) {
  if @is_solved { return }
  var changed = @board
  make_change(edit changed)
  commit(changed)
}

fn commit(take changed: Board) {
  if changed == @board { return }
  @history.record(replace(edit @board, changed))
  after_change()
}

fn after_change() {
  @hint = none
  @saved.end_damage_warning()
  save()
}

fn save() {
  @saved.save_game(@puzzle_id, current_game())
  @saved.visit(@puzzle_id)
}

fn current_game() -> SavedGame { SavedGame { plates: @board.plates, notes: @board.notes } }
