// What the checklist says about each run.
import ./board { Board, has_no_mistake }
import ./herd { is_ascending }
import ./moves { is_allowed, keeps, open_homes }
import ./rules { holds, homes_of, is_repeat }
import ./runs { Color, Run }

// `homes` has the places where the run appears, or if it's unused, those where it could still go.
// `tags` has those of an unused run, along with the ones that only its own notes have taken away.
pub data Standing { key run: Run, status: Status, homes: List<Int>, tags: List<Int> = [] }

// A run that has nowhere to go is stranded by the plates, or else crossed out by notes.
pub type Status = unused | stranded | crossed_out | placed | repeated

// One of the home's plates is blank, and has the color that the run would give it crossed out.
spec fn needs_crossed_color(board: Board, home: Int, run: Run) -> Bool {
  is_crossed(board, home, run.first)
    or is_crossed(board, home + 1, run.second)
    or is_crossed(board, home + 2, run.third)
}

spec fn is_crossed(board: Board, plate: Int, color: Color) -> Bool {
  board.plates[plate] is none and board.notes.has(:color_plate(plate, color))
}

spec fn has_tag(board: Board, home: Int, run: Run) -> Bool {
  board.puzzle.herd.homes.has(home)
    and is_allowed(board.puzzle.herd, board.plates, :place_run(home, run))
    and not needs_crossed_color(board, home, run)
}

// The checklist counts this home, since it has a tag that isn't crossed out.
spec fn is_listed(board: Board, home: Int, run: Run) -> Bool {
  has_tag(board, home, run) and not board.notes.has(:place_run(home, run))
}

pub fn standing_of(board: Board, run: Run) -> Standing {
  // A player who has made no mistake is always shown the home that the run has in the answer.
  claim if has_no_mistake(board) {
    every home in board.puzzle.herd.homes {
      if holds(board.puzzle.answer, home, run) { result.homes.has(home) }
    }
  }

  spec herd = board.puzzle.herd
  spec is_used = any home in herd.homes { holds(board.plates, home, run) }
  spec is_repeated = any home in herd.homes {
    holds(board.plates, home, run) and is_repeat(herd, board.plates, home)
  }

  spec could_go = any home in herd.homes { is_allowed(herd, board.plates, :place_run(home, run)) }
  spec has_listed_home = any home in herd.homes { is_listed(board, home, run) }

  claim never panics
  claim result.run == run
  claim match result.status {
    :unused => not is_used and has_listed_home
    :crossed_out => not is_used and could_go and not has_listed_home
    :stranded => not is_used and not could_go
    :placed => is_used and not is_repeated
    :repeated => is_repeated
  }

  claim every home: Int {
    result.homes.has(home)
      == (herd.homes.has(home)
        and if is_used { holds(board.plates, home, run) } else { is_listed(board, home, run) })
  }

  claim every home: Int {
    result.tags.has(home) == (not is_used and has_tag(board, home, run))
  }

  // The count that's shown is the number of these homes, since none is listed twice.
  claim is_ascending(result.homes) and is_ascending(result.tags)

  // A player who has made no mistake is never told that a run is repeated, or has nowhere to go.
  claim if has_no_mistake(board) { result.status is :unused | :placed }

  // Whatever the notes say, plates that are right are never blamed.
  claim if keeps(board.plates, board.puzzle.answer) { result.status is not :stranded | :repeated }

  found = homes_of(board.puzzle.herd, board.plates, run)
  if not found.is_empty() {
    prove if keeps(board.plates, board.puzzle.answer) { holds(board.puzzle.answer, found[0], run) }
    return Standing { run, status: if found.size == 1 { :placed } else { :repeated }, homes: found }
  }

  open = open_homes(board.puzzle.herd, board.plates, run)
  if open.is_empty() { return Standing { run, status: :stranded, homes: [] } }

  prove is_allowed(herd, board.plates, :place_run(open[0], run)) and herd.homes.has(open[0])
  tags = with_colors_left(board, run, open)
  homes = not_crossed_out(board, run, tags)
  prove if homes.first() is some(home) { is_listed(board, home, run) }
  Standing { run, status: if homes.is_empty() { :crossed_out } else { :unused }, homes, tags }
}

fn with_colors_left(board: Board, run: Run, homes: [Int]) -> List<Int> {
  proved require is_ascending(homes) and every home in homes { board.puzzle.herd.homes.has(home) }
  claim is_ascending(result)
  claim every home: Int {
    result.has(home) == (homes.has(home) and not needs_crossed_color(board, home, run))
  }

  claim if has_no_mistake(board) {
    every home in homes {
      if holds(board.puzzle.answer, home, run) { result.has(home) }
    }
  }

  homes.filter(home => has_colors_left(board, home, run))
}

fn not_crossed_out(board: Board, run: Run, homes: [Int]) -> List<Int> {
  proved require is_ascending(homes)
  claim is_ascending(result)
  claim every home: Int {
    result.has(home) == (homes.has(home) and not board.notes.has(:place_run(home, run)))
  }

  claim if has_no_mistake(board) and not rules.is_used(board.puzzle.herd, board.plates, run) {
    every home in homes {
      if holds(board.puzzle.answer, home, run) { result.has(home) }
    }
  }

  homes.filter(home => not board.notes.has(:place_run(home, run)))
}

fn has_colors_left(board: Board, home: Int, run: Run) -> Bool {
  require 0 <= home < board.plates.size - 2
  claim result == not needs_crossed_color(board, home, run)

  not board.crossed_colors(home).has(run.first)
    and not board.crossed_colors(home + 1).has(run.second)
    and not board.crossed_colors(home + 2).has(run.third)
}
