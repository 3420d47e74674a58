import ./board { Board }
import ./deductions { Deduction, is_simplest, is_well_explained, simplest_deduction }
import ./moves { after_move, is_made, keeps }

// Reasoning from a wrong plate could lead anywhere, so mistakes are pointed out first.
pub type Hint = mistakes(plates: List<Int>) | next_step(Deduction)

pub fn hint_for(board: Board) -> Hint? {
  // There's always a hint until the herd is solved.
  claim (result is none) == (board.plates == board.puzzle.answer)

  // Following a hint never takes the player away from the answer.
  claim if result is some(:next_step(deduction)) { is_made(deduction.move, board.puzzle.answer) }
  claim if result is some(:next_step(deduction)) {
    is_well_explained(board.puzzle.herd, board.plates, deduction)
      and is_simplest(board.puzzle.herd, board.plates, deduction)
  }

  claim (result is some(:mistakes(_))) == not keeps(board.plates, board.puzzle.answer)
  claim if result is some(:mistakes(plates)) { plates == mistakes_on(board) }

  wrong = mistakes_on(board)
  if not wrong.is_empty() { return :mistakes(wrong) }
  :next_step(try simplest_deduction(board.puzzle.herd, board.plates))
}

fn mistakes_on(board: Board) -> List<Int> {
  claim every plate in 0..board.plates.size {
    result.has(plate)
      == (board.plates[plate] is not none and board.plates[plate] != board.puzzle.answer[plate])
  }

  var wrong = List<Int>()
  for plate, color in board.plates {
    if color is not none and color != board.puzzle.answer[plate] { wrong.push(plate) }
  }

  wrong
}

pub fn follow(edit board: Board, hint: Hint) {
  claim board.puzzle == old board.puzzle
  claim match hint {
    :mistakes(plates) => every plate in 0..board.plates.size {
      board.plates[plate]
        == if plates.has(plate) { board.puzzle.givens[plate] } else { old board.plates[plate] }
    }
    :next_step(deduction) => board.plates == after_move(deduction.move, old board.plates)
  }

  match hint {
    :mistakes(plates) => for plate in plates { board.paint(plate, none) }
    :next_step(deduction) => board.make(deduction.move)
  }
}
