// Which herd is which. A puzzle is made again from its level and number each time that it's opened.
import json { Json }
import ./levels { Level }

pub const last_number = 9999

pub type HerdNumber = Int where 1 <= it <= last_number
pub data PuzzleId { level: Level = :easy, number: HerdNumber = 1 }

PuzzleId is Json

// Reads a level and a number, such as "hard" and "12".
pub fn PuzzleId.parse(level: Str?, number: Str?) -> PuzzleId? {
  PuzzleId {
    level: try Level.from_name(try level),
    number: try HerdNumber.of(try (try number).to_int()),
  }
}

// A link that has a herd's level and number opens that herd.
pub proof fn link_reads_back(id: PuzzleId) {
  claim PuzzleId.parse(id.level.name, "{id.number}") == id
}

// The herd that's `steps` further on at the same level, if there is one.
pub fn PuzzleId.moved(self, steps: Int) -> PuzzleId? {
  PuzzleId { level: @level, number: try HerdNumber.of(@number + steps) }
}

pub fn PuzzleId.name(self) -> Text { "{@level.name}-{@number}" }
