// The player's place at each level, and which of those is the latest. Where this version of the
// page has saved none that can be read, the older save's stands in.
import json { Json }
import ./damage { save_over }
import ./levels { Level }
import ./older_saves { Progress }
import ./puzzle_ids { HerdNumber, PuzzleId }
import ./save_keys { Key }
import ./stored_texts { StoredTexts }

// In these claims, a Map from keys to texts stands for all that's saved.
spec fn is_place(saved: Map<Key, Text>, older: Progress, id: PuzzleId) -> Bool {
  stands_for(saved.get(:place(id.level)), id.number, older.latest_at(id.level).number)
}

spec fn is_latest(saved: Map<Key, Text>, older: Progress, id: PuzzleId) -> Bool {
  stands_for(saved.get(:latest_level), id.level, older.latest().level)
    and is_place(saved, older, id)
}

// The text means this value, or else it means none and this is the fallback.
spec fn stands_for<T: Json + Equal>(saved: Text?, value: T, fallback: T) -> Bool {
  text = saved else return value == fallback
  json.means(text, value) or (value == fallback and not any other: T { json.means(text, other) })
}

// `id` is now the latest herd and so its level's place, and the other levels have kept theirs.
spec fn is_moved_to(before: Map<Key, Text>, after: Map<Key, Text>, id: PuzzleId) -> Bool {
  every older: Progress {
    is_latest(after, older, id) and every other: PuzzleId {
      other.level == id.level or is_place(after, older, other) == is_place(before, older, other)
    }
  }
}

// Each text that the function has read is the one in `saved`.
spec fn reads(saved: Map<Key, Text>) -> Bool {
  every StoredTexts.get(_, key) returned text { text == saved.get(key) }
}

// `after` has each text that the function has written, and is otherwise like `before`.
spec fn writes(before: Map<Key, Text>, after: Map<Key, Text>) -> Bool {
  (every StoredTexts.set(_, key, text) returned _ { after.get(key) == text }) and every key: Key {
    StoredTexts.set(key: key) called or after.get(key) == before.get(key)
  }
}

pub fn latest(texts: StoredTexts, older: Progress) -> PuzzleId {
  claim every saved: Map<Key, Text> {
    if reads(saved) {
      every id: PuzzleId { (result == id) == is_latest(saved, older, id) }
    }
  }

  latest_at(texts, older, read_value<Level>(texts, :latest_level) else older.latest().level)
}

pub fn latest_at(texts: StoredTexts, older: Progress, level: Level) -> PuzzleId {
  claim every saved: Map<Key, Text> {
    if reads(saved) {
      every id: PuzzleId {
        (result == id) == (id.level == level and is_place(saved, older, id))
      }
    }
  }

  number = read_value<HerdNumber>(texts, :place(level))
  PuzzleId { level, number: number else older.latest_at(level).number }
}

pub fn visit(edit texts: StoredTexts, id: PuzzleId) {
  claim every before: Map<Key, Text> {
    every after: Map<Key, Text> {
      if writes(before, after) { is_moved_to(before, after, id) }
    }
  }

  // It changes no game, and no other level's place. Nor does it write a key twice, which would
  // leave no `after` for the claim above to be about.
  claim before StoredTexts.set(_, key, _) {
    (key == :place(id.level) or key == :latest_level) and not StoredTexts.set(key: key) called
  }

  claim before stored_texts.remove(key) { key is :warned_of(_) }
  claim never uses Storage.set except [StoredTexts.set, stored_texts.remove]

  save_over(edit texts, :place(id.level), json.encode(id.number))
  save_over(edit texts, :latest_level, json.encode(id.level))
}

// The keys whose texts can't be read as places.
pub fn damaged_keys(texts: StoredTexts) -> List<Key> {
  var keys = List<Key>()
  if is_unreadable<Level>(texts, :latest_level) { keys.push(:latest_level) }
  for level in Level.all {
    if is_unreadable<HerdNumber>(texts, :place(level)) { keys.push(:place(level)) }
  }

  keys
}

fn is_unreadable<T: Json>(texts: StoredTexts, key: Key) -> Bool {
  texts.get(key) is some(text) and json.try_decode<T>(text) is none
}

fn read_value<T: Json + Owned>(texts: StoredTexts, key: Key) -> T? {
  json.try_decode<T>(try texts.get(key))
}
