// A puzzle, and the colors and notes that the player has put on it.
import ./herd { Pair }
import ./moves { Move, after_move, check_keeps, is_allowed, is_made, keeps }
import ./notes { check_fit, check_waking, fit, is_waking }
import ./puzzles { Puzzle }
import ./rules { is_broken, is_repeat }
import ./runs { Color }

pub type Board {
  pub readonly puzzle: Puzzle,
  pub readonly plates: List<Color?>,
  pub readonly notes: Set<Move> = Set(),
}
  // Nothing that the player does can change a given plate.
  claim keeps(@puzzle.givens, @plates)
  // Nor can it swap the puzzle for another.
  claim every method { @puzzle == old @puzzle }
  // No note is off the herd or on a given, and no plate has all of its colors crossed out.
  claim fit(@puzzle, @notes)

// A waking note is wrong if it crosses out what the answer has there.
pub spec fn is_wrong_note(board: Board, note: Move) -> Bool {
  board.notes.has(note)
    and is_waking(board.puzzle.herd, board.plates, note)
    and is_made(note, board.puzzle.answer)
}

pub spec fn has_no_mistake(board: Board) -> Bool {
  keeps(board.plates, board.puzzle.answer)
    and every note in board.notes { not is_wrong_note(board, note) }
}

pub fn Board.new(puzzle: Puzzle) -> Board {
  claim result.puzzle == puzzle and result.plates == puzzle.givens and result.notes.is_empty()

  Board { puzzle, plates: puzzle.givens }
}

// Picks up a saved game. One that doesn't belong to this puzzle is ignored, but notes that don't
// belong cost it none of its colors.
pub fn Board.resume(puzzle: Puzzle, saved: [Color?], notes: Set<Move>) -> Board {
  claim result.puzzle == puzzle
  claim result.plates == if keeps(puzzle.givens, saved) { saved } else { puzzle.givens }
  claim if keeps(puzzle.givens, saved) and fit(puzzle, notes) {
    result.notes == notes
  } else {
    result.notes.is_empty()
  }

  if not check_keeps(puzzle.givens, saved) { return Board(puzzle) }
  if not check_fit(puzzle, notes) { return Board { puzzle, plates: saved } }
  Board { puzzle, plates: saved, notes }
}

// Colors that don't belong to this puzzle are ignored, and cost the player none of their own.
pub fn Board.replace_colors(edit self, plates: [Color?]) {
  claim @plates == if keeps(@puzzle.givens, plates) { plates } else { old @plates }
  claim identical(@notes, old @notes)

  if check_keeps(@puzzle.givens, plates) { @plates = plates }
}

pub fn Board.is_given(self, plate: Int) -> Bool { @puzzle.givens[plate] is not none }

pub fn Board.paint(edit self, plate: Int, color: Color?) {
  require 0 <= plate < @plates.size
  claim @plates[plate] == (@puzzle.givens[plate] else color)
  claim every other in 0..@plates.size { other == plate or @plates[other] == old @plates[other] }
  claim identical(@notes, old @notes)

  if not @is_given(plate) { @plates[plate] = color }
}

pub fn Board.make(edit self, move: Move) {
  claim @plates == after_move(move, old @plates)
  claim keeps(old @plates, @plates)
  claim identical(@notes, old @notes)

  // Any move that has a tag gets made in full.
  claim if is_allowed(@puzzle.herd, old @plates, move) { is_made(move, @plates) }

  @plates = move.applied_to(@plates)
}

// The colors that are shown crossed out on a plate. Sleeping notes aren't among them.
pub fn Board.crossed_colors(self, plate: Int) -> List<Color> {
  require 0 <= plate < @plates.size
  claim every color: Color {
    result.has(color) == (@plates[plate] is none and @notes.has(:color_plate(plate, color)))
  }

  Color.all.filter(color => @plates[plate] is none and @notes.has(:color_plate(plate, color)))
}

// This does nothing to a colored plate, a plate's last color, or a run that's on the herd.
pub fn Board.cross_out(edit self, note: Move) {
  require note.is_within(@plates.size)
  spec is_possible = match note {
    :color_plate(plate, color) => any other: Color {
      other != color and not (old @notes).has(:color_plate(plate, other))
    }
    :place_run(home, _) => (old @puzzle).herd.homes.has(home)
  }

  claim @plates == old @plates
  claim every move: Move {
    @notes.has(move)
      == ((old @notes).has(move)
        or (move == note and is_possible and is_waking(@puzzle.herd, @plates, note)))
  }

  var added = copy @notes
  added.add(note)
  if check_waking(@puzzle.herd, @plates, note) and check_fit(@puzzle, added) { @notes = added }
}

pub fn Board.restore(edit self, note: Move) {
  claim @plates == old @plates
  claim every move: Move {
    @notes.has(move) == ((old @notes).has(move) and move != note)
  }

  @notes.swap_remove(note)
}

pub fn Board.flip(edit self, note: Move) {
  require note.is_within(@plates.size)
  claim @plates == old @plates

  if @notes.has(note) { @restore(note) } else { @cross_out(note) }
}

pub fn Board.is_solved(self) -> Bool {
  claim result == (@plates == @puzzle.answer)

  rules.is_solved(@puzzle.herd, @plates)
}

pub fn Board.repeated_homes(self) -> List<Int> {
  claim every home: Int {
    result.has(home) == (@puzzle.herd.homes.has(home) and is_repeat(@puzzle.herd, @plates, home))
  }

  // A player who has made no mistake is never told of a repeat.
  claim if keeps(@plates, @puzzle.answer) { result.is_empty() }

  rules.repeated_homes(@puzzle.herd, @plates)
}

pub fn Board.broken_pairs(self) -> List<Pair> {
  claim every pair: Pair {
    result.has(pair) == (@puzzle.herd.pairs.has(pair) and is_broken(pair, @plates))
  }

  claim if keeps(@plates, @puzzle.answer) { result.is_empty() }

  @puzzle.herd.pairs.filter(pair => rules.check_broken(pair, @plates))
}
