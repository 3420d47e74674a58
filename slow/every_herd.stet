// Makes every herd that the page can open, which takes a few minutes.
import parallel
import /site/src/generator { generate }
import /site/src/levels { Level }
import /site/src/progress { last_number }

fn main() {
  numbers = List.filled_by(last_number, index => index + 1)
  for level in Level.all {
    puzzles = parallel.map(numbers, number => generate(level, number))
    Console.print("All {puzzles.size} {level.name} herds open.")
  }
}
