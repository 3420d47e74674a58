// Reads what older versions of the page saved, which is one text for all of the herds.
import json { Json }
import ./levels { Level }
import ./moves { Move }
import ./progress { Progress, PuzzleId }
import ./runs { Color }

pub data OlderSave { progress: Progress = Progress {}, is_damaged: Bool = false }

pub fn OlderSave.from_text(text: Str) -> OlderSave {
  progress = json.decode_saved<Progress>(text) catch _ {
    return OlderSave { progress: salvage(text), is_damaged: true }
  }

  // A herd's name can be damaged and still be JSON.
  is_damaged = progress.plates.any((name, _) => not is_herd_name(name))
    or progress.notes.any((name, _) => not progress.plates.has(name))
  OlderSave { progress, is_damaged }
}

fn is_herd_name(name: Str) -> Bool {
  (level, number) = name.cut('-')
  PuzzleId.parse(level, number)?.name() == name
}

// Each list is found by the name in front of it and read by itself, so damage anywhere else can't
// spoil it.
fn salvage(text: Str) -> Progress {
  var progress = Progress {}
  for piece in text.split_text("\"recent\"") {
    if leading_list<PuzzleId>(piece) is some(recent) { progress.recent = recent }
  }

  for level in Level.all {
    for piece in text.split_text("\"{level.name}-") {
      (number, some(rest)) = piece.cut('"') else continue
      id = PuzzleId.parse(level.name, number) else continue
      if leading_list<Move>(rest) is some(notes) {
        progress.notes[id.name()] = Set.of(notes)
      } else if leading_list<Color?>(rest) is some(plates) {
        progress.plates[id.name()] = plates
      }
    }
  }

  progress
}

// Reads the list at the start of a text such as `: [1, 2], "next": …`.
fn leading_list<T: Json>(text: Str) -> List<T>? {
  value = try text.trim().strip_prefix(":")
  var depth = 0
  for at, byte in value.bytes {
    if byte == '[' { depth += 1 }
    if byte == ']' {
      depth -= 1
      if depth <= 0 { return json.try_decode<List<T>>(value[..at + 1]) }
    }
  }

  none
}
