// Reads what older versions of the page saved, which is one text for all of the herds.
import json { Json }
import ./levels { Level }
import ./moves { Move }
import ./puzzle_ids { PuzzleId }
import ./runs { Color }
import ./saved_games { SavedGame }

// The older save as it was written. Nothing writes one any more.
pub data Progress {
  // The herd that was last open at each level, with the latest of them at the end.
  recent: List<PuzzleId> = [],
  plates: Map<Text, List<Color?>> = Map(),
  notes: Map<Text, Set<Move>> = Map(),
}

Progress is Json { is_saved = true }

pub fn Progress.latest(self) -> PuzzleId { @recent.last() else PuzzleId {} }

pub fn Progress.latest_at(self, level: Level) -> PuzzleId {
  @recent.last_where(id => id.level == level) else PuzzleId { level }
}

pub fn Progress.game(self, id: PuzzleId) -> SavedGame? {
  SavedGame { plates: try @plates.get(id.name()), notes: @notes.get(id.name()) else Set() }
}

const member_names: List<Text> = [
  "recent", "level", "number", "plates", "notes", "color_plate", "place_run", "first", "second",
  "third",
]

pub data OlderSave { progress: Progress = Progress {}, is_damaged: Bool = false }

pub fn OlderSave.from_text(text: Str) -> OlderSave {
  if has_known_names(text) and json.try_decode<Progress>(text) is some(progress) {
    // Notes were never saved without their herd's colors.
    has_stray_notes = progress.notes.any((name, _) => not progress.plates.has(name))
    return OlderSave { progress, is_damaged: has_stray_notes }
  }

  OlderSave { progress: salvage(text), is_damaged: true }
}

// A name can be damaged and still be JSON. json.decode_saved would notice that too, but it makes
// the page a fifth larger.
fn has_known_names(text: Str) -> Bool {
  pieces = text.split_text("\":").list()
  pieces[..pieces.size - 1].all(piece => {
    name = piece.cut_last('"').1 else return false
    (level, number) = name.cut('-')
    member_names.has(name) or PuzzleId.parse(level, number)?.name() == name
  })
}

// Each list is found by the name in front of it and read by itself, so damage anywhere else can't
// spoil it.
fn salvage(text: Str) -> Progress {
  var progress = Progress {}
  for piece in text.split_text("\"recent\"") {
    if leading_list<PuzzleId>(piece) is some(recent) { progress.recent = recent }
  }

  for level in Level.all {
    for piece in text.split_text("\"{level.name}-") {
      (number, some(rest)) = piece.cut('"') else continue
      id = PuzzleId.parse(level.name, number) else continue
      if leading_list<Move>(rest) is some(notes) {
        progress.notes[id.name()] = Set.of(notes)
      } else if leading_list<Color?>(rest) is some(plates) {
        progress.plates[id.name()] = plates
      }
    }
  }

  progress
}

// Reads the list at the start of a text such as `: [1, 2], "next": …`.
fn leading_list<T: Json>(text: Str) -> List<T>? {
  value = try text.trim().strip_prefix(":")
  var depth = 0
  for at, byte in value.bytes {
    if byte == '[' { depth += 1 }
    if byte == ']' {
      depth -= 1
      if depth <= 0 { return json.try_decode<List<T>>(value[..at + 1]) }
    }
  }

  none
}
