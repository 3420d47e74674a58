// What's saved between visits. A puzzle is made again from its id, so only the colors and
// notes are kept.
import json { Json }
import ./levels { Level }
import ./moves { Move }
import ./runs { Color }

pub const last_number = 9999

pub type HerdNumber = Int where 1 <= it <= last_number
pub data PuzzleId { level: Level = :easy, number: HerdNumber = 1 }

pub data Game { plates: List<Color?>, notes: Set<Move> }

pub type Key =
  | game(PuzzleId)
  | place(Level)  // The number of the player's herd at that level.
  | latest_level
  | older_save
  | warned_of(name: Text)  // A checksum of the damaged text that's under that name.

// Older versions of the page saved everything as one of these.
pub data Progress {
  // The herd that was last open at each level, with the latest of them at the end.
  recent: List<PuzzleId> = [],
  plates: Map<Text, List<Color?>> = Map(),
  notes: Map<Text, Set<Move>> = Map(),
}

PuzzleId is Json
Game is Json { is_saved = true }
Progress is Json { is_saved = true }

// Reads the two parts of a link such as "?level=hard&herd=12".
pub fn PuzzleId.parse(level: Str?, number: Str?) -> PuzzleId? {
  PuzzleId {
    level: try Level.from_name(try level),
    number: try HerdNumber.of(try (try number).to_int()),
  }
}

// A link that has a herd's level and number opens that herd.
pub proof fn link_reads_back(id: PuzzleId) {
  claim PuzzleId.parse(id.level.name, "{id.number}") == id
}

// The herd that's `steps` further on at the same level, if there is one.
pub fn PuzzleId.moved(self, steps: Int) -> PuzzleId? {
  PuzzleId { level: @level, number: try HerdNumber.of(@number + steps) }
}

pub fn PuzzleId.name(self) -> Text { "{@level.name}-{@number}" }

// Saved games go by these names, so no herd can overwrite another's.
pub proof fn names_differ(one: PuzzleId, other: PuzzleId) {
  claim if one != other { one.name() != other.name() }
}

pub fn Key.name(self) -> Text {
  match self {
    :game(id) => "game/{id.name()}"
    :place(level) => "place/{level.name}"
    :latest_level => "level"
    :older_save => "progress"
    :warned_of(name) => "warned/{name}"
  }
}

// Nor can a place overwrite a game, or the place at another level.
pub proof fn keys_differ(one: Key, other: Key) {
  claim if one != other { one.name() != other.name() }
}

pub fn Progress.latest(self) -> PuzzleId { @recent.last() else PuzzleId {} }

pub fn Progress.latest_at(self, level: Level) -> PuzzleId {
  @recent.last_where(id => id.level == level) else PuzzleId { level }
}

pub fn Progress.game(self, id: PuzzleId) -> Game? {
  Game { plates: try @plates.get(id.name()), notes: @notes.get(id.name()) else Set() }
}
