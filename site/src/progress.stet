// What's saved between visits. A puzzle is made again from its id, so only the colors are kept.
import json { Json }
import ./levels { Level }
import ./runs { Color }

pub const last_number = 9999

pub type HerdNumber = Int where 1 <= it <= last_number
pub data PuzzleId { level: Level = :easy, number: HerdNumber = 1 }

pub data Progress {
  // The herd that was last open at each level, with the latest of them at the end.
  recent: List<PuzzleId> = [],
  plates: Map<Text, List<Color?>> = Map(),
}

PuzzleId is Json
Progress is Json

// Reads the two parts of a link such as "?level=hard&herd=12".
pub fn PuzzleId.parse(level: Str?, number: Str?) -> PuzzleId? {
  PuzzleId {
    level: try Level.from_name(try level),
    number: try HerdNumber.of(try (try number).to_int()),
  }
}

// The herd that's `steps` further on at the same level, if there is one.
pub fn PuzzleId.moved(self, steps: Int) -> PuzzleId? {
  PuzzleId { level: @level, number: try HerdNumber.of(@number + steps) }
}

pub fn PuzzleId.name(self) -> Text { "{@level.name}-{@number}" }

pub fn Progress.latest(self) -> PuzzleId { @recent.last() else PuzzleId {} }

pub fn Progress.latest_at(self, level: Level) -> PuzzleId {
  @recent.last_where(id => id.level == level) else PuzzleId { level }
}

pub fn Progress.visit(edit self, id: PuzzleId) {
  @recent.retain(other => other.level != id.level)
  @recent.push(id)
}
