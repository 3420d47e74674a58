// Which damaged texts the player is to be warned of. Once they've been warned, a text's checksum is
// saved beside it, so that no tab warns of the same damage again.
import fnv
import ./save_keys { Key }
import ./stored_texts { StoredTexts }

// The checksum of each text that the warning is about, by its key's name.
pub type Damage { checksums: Map<Text, Text> = Map() }

pub fn Damage.new() -> Damage { Damage {} }

pub fn Damage.needs_warning(self) -> Bool { not @checksums.is_empty() }

pub fn Damage.report(edit self, texts: StoredTexts, key: Key, text: Str) {
  checksum = "{fnv.hash_32(text)}"
  if texts.get(:warned_of(key.name())) != checksum { @checksums[key.name()] = checksum }
}

// The damaged texts stay where they are, since another tab may be saving over them.
pub fn Damage.end_warning(edit self, edit texts: StoredTexts) {
  for name, checksum in replace(edit @checksums, Map()) { texts.set(:warned_of(name), checksum) }
}

// Saving over a key ends any damage there. Its checksum goes too, or else the player wouldn't be
// told if the same damage cost them their new work.
pub fn save_over(edit texts: StoredTexts, key: Key, text: Str) {
  stored_texts.remove(:warned_of(key.name()))
  texts.set(key, text)
}
