// Compares what hints say with a plain model. That follows the rules in README.md, and shares no
// code with the deductions or their wording.
import ./deductions { all_questions, deduce }
import ./explanations { sentences }
import ./generator { generate }
import ./helpers { states_of_play }
import ./herd { Herd, Pair }
import ./levels { Level }
import ./moves { Move }
import ./puzzle_ids { HerdNumber }
import ./runs { Color, Run, all_runs }

const wrong_color = "Every other home has a plate of the wrong color."

// Two pairs can be put in the same words, and still take a sentence each.
data Sentence { words: Text, pair: Pair? = none }

// All that could truly be said against a move. It's empty if the move breaks no rule.
fn true_sentences(board: Board, move: Move) -> List<Sentence> {
  (start, colors): (Int, List<Color>) = match move {
    :color_plate(plate, color) => (plate, [color])
    :place_run(home, run) => (home, [run.first, run.second, run.third])
  }

  var after = copy board.plates
  for step, color in colors {
    if (after[start + step] else color) != color { return [Sentence { words: wrong_color }] }

    after[start + step] = color
  }

  herd = board.puzzle.herd
  var found = List<Sentence>()
  for pair in herd.pairs {
    (some(upper), some(lower)) = (after[pair.upper], after[pair.lower]) else continue
    if pair.is_marked == (upper == lower) { continue }
    neighbor = if board.plates[pair.upper] is none {
      "the {lower.name} plate below"
    } else {
      "the {upper.name} plate above"
    }

    words = match (move, pair.is_marked) {
      (:color_plate(_, _), true) => "A mark joins it to {neighbor}."
      (:color_plate(_, color), false) =>
        "It isn't {color.name}, since no mark joins it to {neighbor}."
      (:place_run(_, _), true) => "Here it wouldn't match {neighbor}, despite the mark."
      (:place_run(_, _), false) => "Here it would match {neighbor}, with no mark."
    }

    found.push(Sentence { words, pair })
  }

  runs = runs_on(herd, after)
  for run in Set.of(runs) {
    if runs.count(other => other == run) < 2 { continue }
    found.push(Sentence {
      words: match move {
        :color_plate(_, color) => "It isn't {color.name}, since {run.name()} would appear twice."
        :place_run(_, _) => "Here it would make {run.name()} appear twice."
      },
    })
  }

  found
}

fn runs_on(herd: Herd, plates: [Color?]) -> List<Run> {
  herd.homes.filter_map(home => some(Run {
    first: try plates[home],
    second: try plates[home + 1],
    third: try plates[home + 2],
  }))
}

// Every step that's forced, with the number of sentences that it needs, in the order that breaks
// ties.
fn plain_steps(board: Board) -> List<(Move, Int)> {
  herd = board.puzzle.herd
  var choices = List<List<Move>>()
  for plate, color in board.plates {
    if color is none {
      choices.push(Color.all.map(it => Move.color_plate(plate, it)))
    }
  }

  used = runs_on(herd, board.plates)
  for run in all_runs {
    if not used.has(run) {
      choices.push(herd.homes.map(home => Move.place_run(home, run)))
    }
  }

  choices.filter_map(options => {
    against = options.map(option => true_sentences(board, option))
    if against.count(truths => truths.is_empty()) != 1 { return none }
    move = options[try against.find_where(truths => truths.is_empty())]
    some((move, fewest_sentences(against.filter(truths => not truths.is_empty()))))
  })
}

// Tries every single sentence, then every two, and so on, until no option is left standing.
fn fewest_sentences(against: [List<Sentence>]) -> Int {
  candidates = Set.of(against.flat_map(truths => truths))
  var outcomes = Set.of([List.filled_by(against.size, option => option)]), count = 0
  while not outcomes.has([]) {
    var next = Set<List<Int>>()
    for standing in outcomes {
      for sentence in candidates {
        next.add(standing.filter(option => not against[option].has(sentence)))
      }
    }

    outcomes = next
    count += 1
  }

  count
}

test "a plate's sentences are true, and rule out both of its other colors" (
  number: u16,
  seed: Int,
) {
  for board in states_of_play(number, seed) {
    for plate, answer in board.puzzle.answer {
      deduction = deduce(board.puzzle.herd, board.plates, :color_of(plate)) else continue
      said = sentences(board, deduction)
      against = Color.all
        .filter(color => color != answer)
        .map(color => true_sentences(board, :color_plate(plate, color)).map(it => it.words))
      expect against.all(truths => said.any(words => truths.has(words)))
      expect said.all(words => against.any(truths => truths.has(words)))
    }
  }
}

test "each of a run's other homes is under one sentence, the first that's true of it" (
  number: u16,
  seed: Int,
) {
  for board in states_of_play(number, seed) {
    herd = board.puzzle.herd
    for run in all_runs {
      deduction = deduce(herd, board.plates, :home_of(run)) else continue
      said = sentences(board, deduction)
      expect not said[..said.size - 1].has(wrong_color)
      for home in herd.homes {
        option = Move.place_run(home, run)
        if option == deduction.move { continue }
        expect deduction.reasons.count(reason => reason.ruled_out.has(option)) == 1
        truths = true_sentences(board, option)
        for index, reason in deduction.reasons {
          pair = if reason.obstacle is :breaks(cited) { some(cited) } else { none }
          is_true = truths.has(Sentence { words: said[index], pair })
          expect is_true == reason.ruled_out.has(option)
          if is_true { break }
        }
      }
    }
  }
}

test "every step takes the fewest sentences, and the hint is the first of the shortest" (
  number: u16,
  seed: Int,
) {
  set_time_limit(120s)
  for board in states_of_play(number, seed) {
    herd = board.puzzle.herd
    steps = plain_steps(board)
    found = all_questions(herd).filter_map(question => deduce(herd, board.plates, question))
    expect found.map(deduction => (deduction.move, sentences(board, deduction).size)) == steps

    some(:next_step(hinted)) = hint_for(board) else panic("there's no step to hint")
    shortest = steps.map(step => step.1).min()
    expect steps.first_where(step => step.1 == shortest) == (hinted.move, hinted.reasons.size)
  }
}

// It's proved that some steps this short solve each herd, and these are the ones that Hint gives.
// slow/every_herd.stet does the same for all herds.
test "hints solve a herd within its level's two, four or seven sentences" (number: HerdNumber) {
  set_time_limit(120s)
  for (level, most_sentences) in [(Level.easy, 2), (Level.medium, 4), (Level.hard, 7)] {
    var board = Board(generate(level, number))
    while hint_for(board) is some(:next_step(deduction)) {
      expect sentences(board, deduction).size <= most_sentences
      board.make(deduction.move)
    }

    expect board.is_solved()
  }
}
