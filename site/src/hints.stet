import ./board { Board, has_no_mistake, is_wrong_note }
import ./deductions { Deduction, simplest_deduction }
import ./herd { is_ascending }
import ./moves { Move, after_move, is_made, keeps }
import ./notes { check_waking }
import ./steps { is_simplest, is_well_explained }

// Reasoning from a wrong plate could lead anywhere, so mistakes are pointed out first.
pub type Hint = mistakes(plates: List<Int>) | wrong_notes(notes: List<Move>) | next_step(Deduction)

// The hint points out just the wrong plates, or failing those just the wrong notes, or if there are
// none, colors a blank plate correctly.
pub spec fn is_helpful(board: Board, hint: Hint) -> Bool {
  answer = board.puzzle.answer
  match hint {
    :mistakes(wrong) => not wrong.is_empty()
      and every plate: Int { wrong.has(plate) == is_wrong(board, plate) }
    :wrong_notes(wrong) => keeps(board.plates, answer)
      and not wrong.is_empty()
      and every note: Move { wrong.has(note) == is_wrong_note(board, note) }
    :next_step(deduction) => has_no_mistake(board)
      and is_made(deduction.move, answer)
      and not is_made(deduction.move, board.plates)
  }
}

spec fn is_wrong(board: Board, plate: Int) -> Bool {
  0 <= plate < board.plates.size
    and board.plates[plate] is not none
    and board.plates[plate] != board.puzzle.answer[plate]
}

pub fn hint_for(board: Board) -> Hint? {
  // There's always a hint until the herd is solved.
  claim (result is none) == (board.plates == board.puzzle.answer)
  claim terminates
  claim never panics except ["deep recursion"]

  claim if result is some(hint) { is_helpful(board, hint) }
  claim if result is some(:next_step(deduction)) {
    is_well_explained(board.puzzle.herd, board.plates, deduction)
      and is_simplest(board.puzzle.herd, board.plates, deduction)
  }

  claim (result is some(:mistakes(_))) == not keeps(board.plates, board.puzzle.answer)
  claim if result is some(:mistakes(plates)) { is_ascending(plates) }

  // Unless one is wrong, notes have no say in the hint, and a careful player is accused of nothing.
  claim if has_no_mistake(board) {
    result == simplest_deduction(board.puzzle.herd, board.plates).map(it => Hint.next_step(it))
  }

  wrong = mistakes_on(board)
  if not wrong.is_empty() { return :mistakes(wrong) }
  wrong_notes = wrong_notes_on(board)
  if not wrong_notes.is_empty() { return :wrong_notes(wrong_notes) }
  :next_step(try simplest_deduction(board.puzzle.herd, board.plates))
}

fn mistakes_on(board: Board) -> List<Int> {
  claim every plate: Int { result.has(plate) == is_wrong(board, plate) }
  claim is_ascending(result)

  var wrong = List<Int>()
  for plate, color in board.plates {
    if color is not none and color != board.puzzle.answer[plate] { wrong.push(plate) }
  }

  wrong
}

fn wrong_notes_on(board: Board) -> List<Move> {
  claim every note: Move { result.has(note) == is_wrong_note(board, note) }

  (herd, answer) = (board.puzzle.herd, board.puzzle.answer)
  board.notes.keys()
    .filter(note => check_waking(herd, board.plates, note) and note.is_made_on(answer))
}

pub fn follow(edit board: Board, hint: Hint) {
  claim board.puzzle == old board.puzzle
  claim match hint {
    :mistakes(plates) => every plate in 0..board.plates.size {
      board.plates[plate]
        == if plates.has(plate) { board.puzzle.givens[plate] } else { old board.plates[plate] }
    }
    :wrong_notes(_) => board.plates == old board.plates
    :next_step(deduction) => board.plates == after_move(deduction.move, old board.plates)
  }

  // It removes just the notes that the hint points out.
  claim every note: Move {
    board.notes.has(note)
      == ((old board.notes).has(note) and not (hint is :wrong_notes(wrong) and wrong.has(note)))
  }

  // Following a hint always changes something, leaves no plate wrong, and loses none that was
  // right.
  claim if is_helpful(old board, hint) {
    (if hint is :wrong_notes(_) {
      board.notes != old board.notes and has_no_mistake(board)
    } else {
      board.plates != old board.plates
    })
      and keeps(board.plates, board.puzzle.answer)
      and every plate, color in old board.plates {
        if color == board.puzzle.answer[plate] { board.plates[plate] == color }
      }
  }

  match hint {
    :mistakes(plates) => for plate in plates { board.paint(plate, none) }
    :wrong_notes(notes) => for note in notes { board.restore(note) }
    :next_step(deduction) => board.make(deduction.move)
  }
}
