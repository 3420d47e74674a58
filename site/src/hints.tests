// Compares what hints say with a plain model. That follows the rules in README.md, and shares no
// code with the deductions or their wording.
import ./deductions { deduce }
import ./explanations { sentences }
import ./helpers { states_of_play }
import ./herd { Herd, Pair }
import ./moves { Move }
import ./runs { Color, Run }

// Two pairs can be put in the same words, and still take a sentence each.
data Sentence { words: Text, pair: Pair? = none }

// All that could truly be said against a move. It's empty if the move breaks no rule.
fn true_sentences(board: Board, move: Move) -> List<Sentence> {
  (start, colors): (Int, List<Color>) = match move {
    :color_plate(plate, color) => (plate, [color])
    :place_run(home, run) => (home, [run.first, run.second, run.third])
  }

  var after = copy board.plates
  for step, color in colors {
    if (after[start + step] else color) != color {
      return [Sentence { words: "Every other home has a plate of the wrong color." }]
    }

    after[start + step] = color
  }

  herd = board.puzzle.herd
  var found = List<Sentence>()
  for pair in herd.pairs {
    (some(upper), some(lower)) = (after[pair.upper], after[pair.lower]) else continue
    if pair.is_marked == (upper == lower) { continue }
    neighbor = if board.plates[pair.upper] is none {
      "the {lower.name} plate below"
    } else {
      "the {upper.name} plate above"
    }

    words = match (move, pair.is_marked) {
      (:color_plate(_, _), true) => "A mark joins it to {neighbor}."
      (:color_plate(_, color), false) =>
        "It isn't {color.name}, since no mark joins it to {neighbor}."
      (:place_run(_, _), true) => "Here it wouldn't match {neighbor}, despite the mark."
      (:place_run(_, _), false) => "Here it would match {neighbor}, with no mark."
    }

    found.push(Sentence { words, pair })
  }

  runs = runs_on(herd, after)
  for run in Set.of(runs) {
    if runs.count(other => other == run) < 2 { continue }
    found.push(Sentence {
      words: match move {
        :color_plate(_, color) => "It isn't {color.name}, since {run.name()} would appear twice."
        :place_run(_, _) => "Here it would make {run.name()} appear twice."
      },
    })
  }

  found
}

fn runs_on(herd: Herd, plates: [Color?]) -> List<Run> {
  herd.homes.filter_map(home => some(Run {
    first: try plates[home],
    second: try plates[home + 1],
    third: try plates[home + 2],
  }))
}

test "a plate's sentences are true, and rule out both of its other colors" (
  number: u16,
  seed: Int,
) {
  for board in states_of_play(number, seed) {
    for plate, answer in board.puzzle.answer {
      deduction = deduce(board.puzzle.herd, board.plates, :color_of(plate)) else continue
      said = sentences(board, deduction)
      against = Color.all
        .filter(color => color != answer)
        .map(color => true_sentences(board, :color_plate(plate, color)).map(it => it.words))
      expect against.all(truths => said.any(words => truths.has(words)))
      expect said.all(words => against.any(truths => truths.has(words)))
    }
  }
}
