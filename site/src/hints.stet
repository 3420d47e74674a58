import ./board { Board }
import ./deductions { Deduction, simplest_deduction }
import ./herd { is_ascending }
import ./moves { after_move, is_made, keeps }
import ./steps { is_simplest, is_well_explained }

// Reasoning from a wrong plate could lead anywhere, so mistakes are pointed out first.
pub type Hint = mistakes(plates: List<Int>) | next_step(Deduction)

// The hint points out just the wrong plates, or if there are none, colors a blank one correctly.
pub spec fn is_helpful(board: Board, hint: Hint) -> Bool {
  answer = board.puzzle.answer
  match hint {
    :mistakes(wrong) => not wrong.is_empty()
      and every plate: Int { wrong.has(plate) == is_wrong(board, plate) }
    :next_step(deduction) => keeps(board.plates, answer)
      and is_made(deduction.move, answer)
      and not is_made(deduction.move, board.plates)
  }
}

spec fn is_wrong(board: Board, plate: Int) -> Bool {
  0 <= plate < board.plates.size
    and board.plates[plate] is not none
    and board.plates[plate] != board.puzzle.answer[plate]
}

pub fn hint_for(board: Board) -> Hint? {
  // There's always a hint until the herd is solved.
  claim (result is none) == (board.plates == board.puzzle.answer)
  claim terminates
  claim never panics except ["deep recursion"]

  claim if result is some(hint) { is_helpful(board, hint) }
  claim if result is some(:next_step(deduction)) {
    is_well_explained(board.puzzle.herd, board.plates, deduction)
      and is_simplest(board.puzzle.herd, board.plates, deduction)
  }

  claim (result is some(:mistakes(_))) == not keeps(board.plates, board.puzzle.answer)
  claim if result is some(:mistakes(plates)) { is_ascending(plates) }

  wrong = mistakes_on(board)
  if not wrong.is_empty() { return :mistakes(wrong) }
  :next_step(try simplest_deduction(board.puzzle.herd, board.plates))
}

fn mistakes_on(board: Board) -> List<Int> {
  claim every plate: Int { result.has(plate) == is_wrong(board, plate) }
  claim is_ascending(result)

  var wrong = List<Int>()
  for plate, color in board.plates {
    if color is not none and color != board.puzzle.answer[plate] { wrong.push(plate) }
  }

  wrong
}

pub fn follow(edit board: Board, hint: Hint) {
  claim board.puzzle == old board.puzzle
  claim match hint {
    :mistakes(plates) => every plate in 0..board.plates.size {
      board.plates[plate]
        == if plates.has(plate) { board.puzzle.givens[plate] } else { old board.plates[plate] }
    }
    :next_step(deduction) => board.plates == after_move(deduction.move, old board.plates)
  }

  // Following a hint always changes something, leaves no plate wrong, and loses none that was
  // right.
  claim if is_helpful(old board, hint) {
    board.plates != old board.plates
      and keeps(board.plates, board.puzzle.answer)
      and every plate, color in old board.plates {
        if color == board.puzzle.answer[plate] { board.plates[plate] == color }
      }
  }

  match hint {
    :mistakes(plates) => for plate in plates { board.paint(plate, none) }
    :next_step(deduction) => board.make(deduction.move)
  }
}
