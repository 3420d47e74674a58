// What the checklist says about each run.
import ./board { Board }
import ./herd { is_ascending }
import ./moves { is_allowed, keeps, open_homes }
import ./rules { holds, homes_of, is_repeat }
import ./runs { Run }

// `homes` has the places where the run appears, or if it's unused, those where it could still go.
pub data Standing { key run: Run, status: Status, homes: List<Int> }

pub type Status = unused | stranded | placed | repeated

pub fn standing_of(board: Board, run: Run) -> Standing {
  // A player who has made no mistake is always shown the home that the run has in the answer.
  claim if keeps(board.plates, board.puzzle.answer) {
    every home in board.puzzle.herd.homes {
      if holds(board.puzzle.answer, home, run) { result.homes.has(home) }
    }
  }

  spec herd = board.puzzle.herd
  spec is_used = any home in herd.homes { holds(board.plates, home, run) }
  spec is_repeated = any home in herd.homes {
    holds(board.plates, home, run) and is_repeat(herd, board.plates, home)
  }

  spec could_go = any home in herd.homes { is_allowed(herd, board.plates, :place_run(home, run)) }

  claim never panics
  claim result.run == run
  claim match result.status {
    :unused => not is_used and could_go
    :stranded => not is_used and not could_go
    :placed => is_used and not is_repeated
    :repeated => is_repeated
  }

  claim every home: Int {
    result.homes.has(home)
      == (herd.homes.has(home)
        and if is_used {
          holds(board.plates, home, run)
        } else {
          is_allowed(herd, board.plates, :place_run(home, run))
        })
  }

  // The count that's shown is the number of these homes, since none is listed twice.
  claim is_ascending(result.homes)

  // A player who has made no mistake is never told that a run is repeated, or has nowhere to go.
  claim if keeps(board.plates, board.puzzle.answer) { result.status is :unused | :placed }

  found = homes_of(board.puzzle.herd, board.plates, run)
  if not found.is_empty() {
    return Standing { run, status: if found.size == 1 { :placed } else { :repeated }, homes: found }
  }

  open = open_homes(board.puzzle.herd, board.plates, run)
  Standing { run, status: if open.is_empty() { :stranded } else { :unused }, homes: open }
}
