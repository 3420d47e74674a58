// What the player has ruled out. A note is the move that it crosses out, which is a color for a
// plate or a home for a run.
import ./herd { Herd }
import ./moves { Move }
import ./puzzles { Puzzle }
import ./rules { holds, is_used }
import ./runs { Color }

// A plate's notes sleep while it's colored, and a run's while it appears on the herd.
pub spec fn is_waking(herd: Herd, plates: [Color?], note: Move) -> Bool {
  match note {
    :color_plate(plate, _) => 0 <= plate < plates.size and plates[plate] is none
    :place_run(_, run) => not any home in herd.homes { holds(plates, home, run) }
  }
}

pub fn check_waking(herd: Herd, plates: [Color?], note: Move) -> Bool {
  require plates.size == herd.spots.size and note.is_within(plates.size)
  claim result == is_waking(herd, plates, note)

  match note {
    :color_plate(plate, _) => plates[plate] is none
    :place_run(_, run) => not is_used(herd, plates, run)
  }
}

// Each note is on a home, or on a plate that isn't given and has some color left.
pub spec fn fit(puzzle: Puzzle, notes: Set<Move>) -> Bool {
  every note in notes {
    match note {
      :color_plate(plate, _) => 0 <= plate < puzzle.givens.size
        and puzzle.givens[plate] is none
        and any color: Color { not notes.has(:color_plate(plate, color)) }
      :place_run(home, _) => puzzle.herd.homes.has(home)
    }
  }
}

pub fn check_fit(puzzle: Puzzle, notes: Set<Move>) -> Bool {
  claim result == fit(puzzle, notes)

  notes.all(note => match note {
    :color_plate(plate, _) => note.is_within(puzzle.givens.size)
      and puzzle.givens[plate] is none
      and not Color.all.all(color => notes.has(:color_plate(plate, color)))
    :place_run(home, _) => puzzle.herd.homes.has(home)
  })
}
