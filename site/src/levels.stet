import json { Json }
import ./herd { Animal }

// A harder level allows more difficult steps. It also drafts more puzzles, to keep one that has few
// givens and needs such steps.
pub table Level | title: Str | max_difficulty: Int | drafts: Int {
  easy          | "Easy"     | 2                   | 1
  medium        | "Medium"   | 4                   | 4
  hard          | "Hard"     | 7                   | 8
}

Level is Json

// An animal has two fewer homes than plates, and each of these herds has twenty-seven homes.
pub fn Level.animals(self) -> List<Animal> {
  columns_and_sizes: List<(Int, Size)> = match self {
    :easy => [(0, 7), (0, 8), (1, 7), (0, 8), (0, 7)]
    :medium => [(0, 9), (1, 8), (0, 9), (0, 9)]
    :hard => [(0, 11), (0, 11), (0, 11)]
  }

  columns_and_sizes.map(((column, plate_count)) => Animal { column, plate_count })
}
