// Checks that every herd opens, with the givens and marks that links and saved games rely on, and
// that hints solve it within its level's sentences. It takes a few minutes.
import crc { crc32 }
import parallel
import /site/src/board { Board }
import /site/src/explanations { sentences }
import /site/src/generator { generate }
import /site/src/hints { hint_for }
import /site/src/levels { Level }
import /site/src/puzzle_ids { last_number }
import /site/src/puzzles { Puzzle }

table pinned_checksum(level: Level) -> u32 {
  :easy   => 3311307237
  :medium => 3192580752
  :hard   => 1787676718
}

table most_sentences(level: Level) -> Int {
  :easy   => 2
  :medium => 4
  :hard   => 7
}

fn is_solved_by_hints(puzzle: Puzzle, level: Level) -> Bool {
  var board = Board(puzzle)
  while hint_for(board) is some(:next_step(deduction)) {
    if sentences(board, deduction).size > most_sentences(level) { return false }
    board.make(deduction.move)
  }

  board.is_solved()
}

fn clues(puzzle: Puzzle) -> Text {
  givens = puzzle.givens.map(color => Text(color.map(it => it.name[..1]) else "."))
  marks = puzzle.herd.pairs.map(pair => if pair.is_marked { "=" } else { "-" })
  givens.join("") + marks.join("")
}

fn main() -> u8 {
  numbers = List.filled_by(last_number, index => index + 1)
  for level in Level.all {
    herds = parallel.map(numbers, number => generate(level, number))
    if crc32(0, herds.map(clues).join("")) != pinned_checksum(level) {
      Log.line("Some {level.name} herds have changed.")
      return 1
    }

    if parallel.map(herds, puzzle => is_solved_by_hints(puzzle, level)).find(false) is some(index) {
      Log.line(
        "Hints of {most_sentences(level)} sentences don't solve {level.name} {numbers[index]}."
      )
      return 1
    }

    Console.print("All {herds.size} {level.name} herds open as ever, and short hints solve them.")
  }

  0
}
