// What the checklist says about each run.
import ./board { Board }
import ./moves { keeps, open_homes }
import ./rules { holds, homes_of }
import ./runs { Run }

// `homes` has the places where the run appears, or if it's unused, those where it could still go.
pub data Standing { key run: Run, status: Status, homes: List<Int> }

pub type Status = unused | stranded | placed | repeated

pub fn standing_of(board: Board, run: Run) -> Standing {
  // A player who has made no mistake is always shown the home that the run has in the answer.
  claim if keeps(board.plates, board.puzzle.answer) {
    every home in board.puzzle.herd.homes {
      if holds(board.puzzle.answer, home, run) { result.homes.has(home) }
    }
  }

  claim (result.status is :placed | :repeated)
    == rules.is_used(board.puzzle.herd, board.plates, run)

  found = homes_of(board.puzzle.herd, board.plates, run)
  if not found.is_empty() {
    return Standing { run, status: if found.size == 1 { :placed } else { :repeated }, homes: found }
  }

  open = open_homes(board.puzzle.herd, board.plates, run)
  Standing { run, status: if open.is_empty() { :stranded } else { :unused }, homes: open }
}
