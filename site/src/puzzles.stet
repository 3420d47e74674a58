// A puzzle is only made by deducing its answer from its givens, so it can't have two answers or
// none.
import ./deductions { deduce_all }
import ./herd { Herd }
import ./moves { completes, keeps }
import ./rules { is_solved }
import ./runs { Color }
import ./steps { has_step, is_reachable }

pub type Puzzle {
  pub readonly herd: Herd,
  pub readonly givens: List<Color?>,
  pub readonly answer: List<Color?>,
}
  claim completes(@herd, @givens, @answer)
  claim every other: List<Color?> {
    if completes(@herd, @givens, other) { other == @answer }
  }
  // Nobody has to guess. Whichever plates have been colored correctly, there's a step to take.
  claim every plates: List<Color?> {
    if keeps(@givens, plates) and keeps(plates, @answer) and plates != @answer {
      has_step(@herd, plates)
    }
  }

// The puzzle can be solved by steps that each take no more than this many sentences to explain.
pub spec fn takes_at_most(puzzle: Puzzle, sentences: Int) -> Bool {
  is_reachable(puzzle.herd, puzzle.givens, puzzle.answer, sentences)
}

// This is none unless the givens lead to the answer in steps no harder than `max_difficulty`.
pub fn Puzzle.of(herd: Herd, givens: [Color?], max_difficulty: Int) -> Puzzle? {
  require givens.size == herd.spots.size
  claim if result is some(puzzle) { puzzle.herd == herd and puzzle.givens == givens }
  claim if result is some(puzzle) { takes_at_most(puzzle, max(2, max_difficulty)) }

  answer = deduce_all(herd, givens, max_difficulty)
  if not is_solved(herd, answer) { return none }
  Puzzle { herd, givens, answer }
}

pub fn Puzzle.given_count(self) -> Int { @givens.count(color => color is not none) }
