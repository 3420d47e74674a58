// The keys under which the browser keeps the page's texts.
import ./levels { Level }
import ./puzzle_ids { PuzzleId }

pub type Key =
  | game(PuzzleId)
  | place(Level)  // The number of the player's herd at that level.
  | latest_level
  | older_save
  | warned_of(name: Text)  // A checksum of the damaged text that's under that name.

pub const game_prefix = "game/"
pub const older_name = "progress"

pub fn Key.name(self) -> Text {
  match self {
    :game(id) => "{game_prefix}{id.name()}"
    :place(level) => "place/{level.name}"
    :latest_level => "level"
    :older_save => older_name
    :warned_of(name) => "warned/{name}"
  }
}

// No herd's game can overwrite another's, and no place can overwrite a game or another place.
pub proof fn keys_differ(one: Key, other: Key) {
  claim if one != other { one.name() != other.name() }
}
