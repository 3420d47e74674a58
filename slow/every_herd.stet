// Checks that every herd opens, with the givens and marks that links and saved games rely on. It
// takes a few minutes.
import crc { crc32 }
import parallel
import /site/src/generator { generate }
import /site/src/levels { Level }
import /site/src/progress { last_number }
import /site/src/puzzles { Puzzle }

table pinned_checksum(level: Level) -> u32 {
  :easy   => 3311307237
  :medium => 3192580752
  :hard   => 1787676718
}

fn clues(puzzle: Puzzle) -> Text {
  givens = puzzle.givens.map(color => Text(color.map(it => it.name[..1]) else "."))
  marks = puzzle.herd.pairs.map(pair => if pair.is_marked { "=" } else { "-" })
  givens.join("") + marks.join("")
}

fn main() -> u8 {
  numbers = List.filled_by(last_number, index => index + 1)
  for level in Level.all {
    herds = parallel.map(numbers, number => clues(generate(level, number)))
    if crc32(0, herds.join("")) != pinned_checksum(level) {
      Log.line("Some {level.name} herds have changed.")
      return 1
    }

    Console.print("All {herds.size} {level.name} herds open, and none has changed.")
  }

  0
}
