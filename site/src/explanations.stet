// Puts a deduction into words, with one sentence for each of its reasons.
import ./board { Board }
import ./deductions { Deduction, Reason }
import ./herd { Pair }
import ./moves { Move }
import ./wording { capitalized, home_name, plate_name }

pub fn headline(deduction: Deduction) -> Text {
  match deduction.move {
    :color_plate(_, color) => "This plate can only be {color.name}"
    :place_run(_, run) => "{capitalized(run.name())} has only one home"
  }
}

pub fn whereabouts(board: Board, move: Move) -> Text {
  match move {
    :color_plate(plate, _) => "Look at {plate_name(board.puzzle.herd, plate)}."
    :place_run(home, _) => "It has to go at {home_name(board.puzzle.herd, home)}."
  }
}

pub fn sentences(board: Board, deduction: Deduction) -> List<Text> {
  deduction.reasons.map(reason => match reason.ruled_out[0] {
    :color_plate(_, color) => against_color(board, reason, color.name)
    :place_run(_, _) => against_homes(board, reason)
  })
}

fn against_color(board: Board, reason: Reason, color: Str) -> Text {
  match reason.obstacle {
    :breaks(pair) if pair.is_marked => "A mark joins it to {neighbor(board, pair)}."
    :breaks(pair) => "It isn't {color}, since no mark joins it to {neighbor(board, pair)}."
    :repeats(run) => "It isn't {color}, since {run.name()} would appear twice."
    :other_color => panic("only a blank plate is deduced")
  }
}

fn against_homes(board: Board, reason: Reason) -> Text {
  match reason.obstacle {
    :breaks(pair) if pair.is_marked =>
      "Here it wouldn't match {neighbor(board, pair)}, despite the mark."
    :breaks(pair) => "Here it would match {neighbor(board, pair)}, with no mark."
    :repeats(run) => "Here it would make {run.name()} appear twice."
    :other_color => "Every other home has a plate of the wrong color."
  }
}

// The plate of a pair that already has its color, as seen from the one that's still blank.
fn neighbor(board: Board, pair: Pair) -> Text {
  if board.plates[pair.upper] is some(color) { return "the {color.name} plate above" }
  color = board.plates[pair.lower] else panic("a move only breaks a pair that has a colored plate")
  "the {color.name} plate below"
}
